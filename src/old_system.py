"""The Python side of old_system.stet. It only translates, and leaves every rule to the old module."""

import monthly_benefits
from stet import Benefit, OldPayment, time_YearMonth

CODES = {
    Benefit.sickness: "SP",
    Benefit.parental: "FP",
    Benefit.unemployment: "DP",
    Benefit.work_assessment: "AAP",
    Benefit.disability: "UT",
}
BENEFITS = {code: benefit for benefit, code in CODES.items()}


def old_award(award):
    return monthly_benefits.Award(CODES[award.benefit], award.from_, award.to, award.yearly_income, award.degree)


def daily_rates(award):
    old = old_award(award)
    return [monthly_benefits.daily_rate(old, day) for day in monthly_benefits.days_of(old)]


def monthly_payments(awards):
    payments = monthly_benefits.monthly_payments([old_award(award) for award in awards])
    return [
        OldPayment(time_YearMonth(year, month), BENEFITS[code], amount)
        for (year, month, code), amount in payments.items()
    ]
