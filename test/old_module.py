#!/usr/bin/env python3
"""Pins down what the older Python module does, with figures that were worked out by hand."""

import sys
import unittest
from datetime import date
from pathlib import Path

sys.dont_write_bytecode = True
sys.path.insert(0, str(Path(__file__).resolve().parent.parent / "legacy"))

from monthly_benefits import Award, daily_rate, monthly_payments


def award(code, first, last, yearly_income=365_000, degree=100):
    return Award(code, date.fromisoformat(first), date.fromisoformat(last), yearly_income, degree)


def rate(code, day, **terms):
    return daily_rate(award(code, day, day, **terms), date.fromisoformat(day))


class DailyRates(unittest.TestCase):
    def test_each_benefit_covers_its_share_of_the_income(self):
        rates = [rate(code, "2026-03-01", yearly_income=730_000) for code in ["SP", "FP", "DP", "AAP", "UT"]]
        self.assertEqual(rates, [2000, 1600, 1240, 1320, 1320])

    def test_the_degree_scales_the_rate(self):
        self.assertEqual(rate("SP", "2026-03-01", degree=40), 400)

    def test_the_ceiling_follows_the_base_amount(self):
        self.assertEqual(rate("SP", "2026-04-30", yearly_income=2_000_000), 2136)
        self.assertEqual(rate("SP", "2026-05-01", yearly_income=2_000_000), 2235)

    def test_only_long_term_benefits_are_paid_without_an_income(self):
        self.assertEqual(rate("AAP", "2026-03-01", yearly_income=0), 712)
        self.assertEqual(rate("DP", "2026-03-01", yearly_income=0), 0)

    def test_a_rate_can_change_partway_through_a_month(self):
        self.assertEqual([rate("DP", "2026-09-14"), rate("DP", "2026-09-15")], [620, 650])

    def test_there_are_no_rates_before_2024(self):
        self.assertRaises(ValueError, rate, "SP", "2023-12-31")


class MonthlyOffsets(unittest.TestCase):
    def test_one_day_offsets_the_whole_month(self):
        payments = monthly_payments(
            [award("DP", "2026-03-01", "2026-04-30"), award("SP", "2026-03-31", "2026-03-31", degree=50)]
        )
        self.assertEqual(payments, {(2026, 3, "SP"): 500, (2026, 3, "DP"): 31 * 120, (2026, 4, "DP"): 30 * 620})

    def test_the_first_rate_of_the_month_counts_in_any_order(self):
        payments = monthly_payments(
            [
                award("SP", "2026-06-16", "2026-06-30", degree=50),
                award("SP", "2026-06-01", "2026-06-15", degree=20),
                award("DP", "2026-06-01", "2026-06-30"),
            ]
        )
        self.assertEqual(payments[2026, 6, "DP"], 30 * 420)

    def test_the_same_income_reduces_two_benefits_and_can_leave_nothing(self):
        payments = monthly_payments(
            [award(code, "2026-03-01", "2026-03-01", degree=50 if code == "SP" else 100) for code in ["SP", "FP", "DP"]]
        )
        self.assertEqual(payments, {(2026, 3, "SP"): 500, (2026, 3, "FP"): 300, (2026, 3, "DP"): 0})

    def test_december_has_half_the_offset(self):
        payments = monthly_payments(
            [award("SP", "2026-12-01", "2026-12-31", degree=50), award("DP", "2026-12-01", "2026-12-31")]
        )
        self.assertEqual(payments[2026, 12, "DP"], 31 * 400)


unittest.main()
