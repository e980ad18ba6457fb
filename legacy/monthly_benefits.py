"""The older benefit calculation: daily rates, and offsets by whole months.

Every rule and figure here is invented. Amounts are whole kroner, and every calendar day is paid.
"""

from collections import namedtuple
from datetime import date, timedelta

# `first` and `last` are both paid. `degree` is a percentage.
Award = namedtuple("Award", "code first last yearly_income degree")

# A benefit is reduced by all of those before it: sykepenger, foreldrepenger, dagpenger,
# arbeidsavklaringspenger and uføretrygd.
OFFSET_ORDER = ["SP", "FP", "DP", "AAP", "UT"]

# The base amount (grunnbeløp, or G), from the day that each takes effect.
BASE_AMOUNTS = [
    (date(2024, 1, 1), 120_000),
    (date(2024, 5, 1), 124_000),
    (date(2025, 5, 1), 130_000),
    (date(2026, 5, 1), 136_000),
]

# The percentage of the income that each benefit replaces, from the day that each takes effect.
COVERAGE = {
    "SP": [(date(2024, 1, 1), 100)],
    "FP": [(date(2024, 1, 1), 80)],
    "DP": [(date(2024, 1, 1), 62), (date(2026, 9, 15), 65)],
    "AAP": [(date(2024, 1, 1), 66)],
    "UT": [(date(2024, 1, 1), 66)],
}

LONG_TERM = ("AAP", "UT")


def _in_force(history, day):
    for start, value in reversed(history):
        if start <= day:
            return value
    raise ValueError(f"there are no rates for {day}, as they begin on {history[0][0]}")


def days_of(award):
    for offset in range((award.last - award.first).days + 1):
        yield award.first + timedelta(days=offset)


def daily_rate(award, day):
    """Income above 6 G is ignored, and a long-term benefit is at least 2 G a year at full degree."""
    base = _in_force(BASE_AMOUNTS, day)
    yearly = min(award.yearly_income, 6 * base) * _in_force(COVERAGE[award.code], day) // 100
    if award.code in LONG_TERM:
        yearly = max(yearly, 2 * base)
    return yearly * award.degree // (100 * 365)


def monthly_payments(awards):
    """Returns {(year, month, code): kroner} for each month in which a benefit has a day.

    The shortcut: a benefit that has any day in a month counts as income for all of that month, at
    the rate of its first day there.
    """
    months = {}
    for award in sorted(awards, key=lambda award: award.first):
        for day in days_of(award):
            rates_by_code = months.setdefault((day.year, day.month), {})
            rates_by_code.setdefault(award.code, []).append(daily_rate(award, day))

    payments = {}
    for (year, month), rates_by_code in months.items():
        daily_income = 0
        for code in OFFSET_ORDER:
            if code not in rates_by_code:
                continue
            rates = rates_by_code[code]
            offset = daily_income * len(rates)
            # The kind of forgotten exception that a comparison is meant to find.
            if month == 12:
                offset //= 2
            payments[year, month, code] = max(sum(rates) - offset, 0)
            daily_income += rates[0]
    return payments
