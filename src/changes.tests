import ./calendar { Calendar }
import ./cases { Awards }
import ./helpers { DrawnAward, DrawnRules, award, drawn_awards, month, sample_rules }
import ./old_system
import ./timeline

fn stages_in_june(awards: Awards, benefit: Benefit) -> Stages {
  stages(Calendar.of(awards).days_in(month("2026-06")), benefit, sample_rules())
}

test "dating an offset gives back the days that don't overlap" {
  awards = [
    award(:parental, "2026-06-01", "2026-06-30"),
    award(:sickness, "2026-06-21", "2026-06-30", degree: 50),
  ]

  expect stages_in_june(awards, :parental) == Stages { shortcut: 30 * 300, after: [19_000; 4] }
}

test "each change has an effect of its own" {
  // The rates are 500, 400, 620 and 745.
  awards = [
    award(:sickness, "2026-06-01", "2026-06-01", degree: 50),
    award(:parental, "2026-06-01", "2026-06-01", degree: 50),
    award(:unemployment, "2026-06-01", "2026-06-02"),
    award(:work_assessment, "2026-06-01", "2026-06-02"),
  ]

  expect stages_in_june(awards, :unemployment) == Stages { shortcut: 0, after: [620, 0, 0, 350] }
  expect stages_in_june(awards, :work_assessment)
    == Stages { shortcut: 0, after: [125, 745, 1390, 1390] }
}

// The three spans have the rise in the base amount, the rise in unemployment and a leap day. None
// reaches December, where the old module does something that the model doesn't describe.
test "the model begins at Python's payments, and ends at the timeline's" (
  first: DrawnAward,
  more: List<DrawnAward>,
  drawn: DrawnRules,
) {
  awards = drawn_awards(each("2026-04-01", "2026-08-15", "2028-02-01"), first, more)
  days = Calendar.of(awards)
  old_payments = old_system.monthly_payments(awards)
  new_payments = timeline.monthly_payments(timeline.segments(days, drawn.rules()))
  expect old_payments.size == new_payments.size
  for (in_month, benefit), old_amount in old_payments {
    model = stages(days.days_in(in_month), benefit, drawn.rules())
    expect model.shortcut == old_amount
    expect new_payments.get((in_month, benefit)) == model.after[Int(Change.protected_minimums)]
  }
}
