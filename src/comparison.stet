// Runs a case through both calculations, and compares them for each benefit in each month.
import time { YearMonth }
import ./approvals { Approval }
import ./calendar { Calendar }
import ./cases { Benefit, Case, Kroner }
import ./changes
import ./difference { Difference }
import ./old_system { MonthlyPayments }
import ./rules { Rules }
import ./timeline { Segment }

pub data Row { month: YearMonth, benefit: Benefit, difference: Difference }
pub data Outcome { name: Text, segments: List<Segment>, rows: List<Row> }

pub fn examine(one: Case, new_rules: Rules, listed: [Approval]) -> Outcome {
  days = Calendar.of(one.awards)
  segments = timeline.segments(days, new_rules)
  old_payments = old_system.monthly_payments(one.awards)
  rows = compare(old_payments, timeline.monthly_payments(segments), days, new_rules, listed)
  Outcome { name: one.name, segments, rows }
}

// A side that doesn't list a payment pays nothing.
fn amount_in(payments: MonthlyPayments, month: YearMonth, benefit: Benefit) -> Kroner {
  payments.get((month, benefit)) else 0
}

fn compare(
  old_payments: MonthlyPayments,
  new_payments: MonthlyPayments,
  days: Calendar,
  new_rules: Rules,
  listed: [Approval],
) -> List<Row> {
  // No payment on either side is skipped, and each is compared at its real amount.
  claim every key, _ in old_payments {
    any row in result { (row.month, row.benefit) == key }
  }

  claim every key, _ in new_payments {
    any row in result { (row.month, row.benefit) == key }
  }

  claim every row in result {
    row.difference.old_amount == (old_payments.get((row.month, row.benefit)) else 0)
      and row.difference.new_amount == (new_payments.get((row.month, row.benefit)) else 0)
  }

  keys = old_payments.keys() + new_payments.keys().filter(key => not old_payments.has(key))
  keys.sorted_by(((month, benefit)) => (month, Int(benefit))).map(((month, benefit)) => Row {
    month,
    benefit,
    difference: Difference(
      benefit,
      amount_in(old_payments, month, benefit),
      amount_in(new_payments, month, benefit),
      changes.stages(days.days_in(month), benefit, new_rules),
      listed,
    ),
  })
}

pub fn passes(outcomes: [Outcome]) -> Bool {
  claim result == every outcome in outcomes {
    every row in outcome.rows { row.difference.verdict() != :failed }
  }

  not outcomes.any(outcome => outcome.rows.any(row => row.difference.verdict() == :failed))
}
