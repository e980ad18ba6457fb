import time { Date }
import ./cases { Award, Awards }
import ./helpers {
  DrawnAmendment, DrawnAward, DrawnRules, award, drawn_amendments, drawn_awards, month,
  sample_rules, schedule_of,
}
import ./old_system { OldSystem }
import ./timeline
import ./totals

fn stages_in_june(awards: Awards, benefit: Benefit) -> Stages {
  stages(schedule_of(awards, sample_rules()).days_in(month("2026-06")), benefit)
}

test "dating an offset gives back the days that don't overlap" {
  awards = [
    award(:parental, "2026-06-01", "2026-06-30"),
    award(:sickness, "2026-06-21", "2026-06-30", degree: 50),
  ]

  expect stages_in_june(awards, :parental) == Stages { shortcut: 30 * 300, after: [19_000; 4] }
}

test "each change has an effect of its own" {
  // The rates are 500, 400, 620 and 745.
  awards = [
    award(:sickness, "2026-06-01", "2026-06-01", degree: 50),
    award(:parental, "2026-06-01", "2026-06-01", degree: 50),
    award(:unemployment, "2026-06-01", "2026-06-02"),
    award(:work_assessment, "2026-06-01", "2026-06-02"),
  ]

  expect stages_in_june(awards, :unemployment) == Stages { shortcut: 0, after: [620, 0, 0, 350] }
  expect stages_in_june(awards, :work_assessment)
    == Stages { shortcut: 0, after: [125, 745, 1390, 1390] }
}

// The three spans have the rise in the base amount, the rise in unemployment and a leap day. None
// reaches December, where the old module does something that the model doesn't describe.
test "the model begins at Python's payments, and ends at the timeline's" (
  first: DrawnAward,
  more: List<DrawnAward>,
  drawn: DrawnRules,
  later: List<DrawnAmendment>,
) {
  earliest = each("2026-04-01", "2026-08-15", "2028-02-01")
  awards = drawn_awards(earliest, first, more)
  plan = schedule_of(awards, drawn.rules(), drawn_amendments(earliest, later))
  old_payments = old_system.monthly_payments(awards)
  new_payments = totals.monthly_payments(timeline.segments(plan))
  expect old_payments.size == new_payments.size
  for (in_month, benefit), old_amount in old_payments {
    model = stages(plan.days_in(in_month), benefit)
    expect model.shortcut == old_amount
    expect new_payments.get((in_month, benefit)) == model.after[Int(Change.protected_minimums)]
  }
}

// The next three tests check the middle steps against code that the model doesn't share.
test "dated offsets pay what Python does when it's given one day at a time" (
  first: DrawnAward,
  more: List<DrawnAward>,
  drawn: DrawnRules,
) {
  awards = drawn_awards("2026-08-15", first, more)
  plan = schedule_of(awards, drawn.rules())
  days = plan.calendar
  var expected = old_system.MonthlyPayments()
  for day in Date.from_day_number(days.first).through(Date.from_day_number(days.last)) {
    for_one_day = awards
      .filter(one => one.from <= day <= one.to)
      .map(one => Award { ..one, from: day, to: day })
    for key, amount in old_system.monthly_payments(for_one_day) {
      expected.get_or_insert(key, 0) += amount
    }
  }

  for (in_month, benefit), amount in expected {
    model = stages(plan.days_in(in_month), benefit)
    expect model.after[Int(Change.dated_offsets)] == amount
  }
}

test "the new precedence pays what the old one would if the benefits swapped names" (
  first: DrawnAward,
  more: List<DrawnAward>,
  drawn: DrawnRules,
) {
  awards = drawn_awards("2026-06-01", first, more)
  new_rules = drawn.rules()
  plan = schedule_of(awards, new_rules)

  // The awards keep their rates under their new names.
  for rates in awards.map(one => old_system.daily_rates(one)) {
    OldSystem.daily_rates.answer_next(:ok(rates))
  }

  new_names = Map.of(Benefit.all, name => (new_rules.precedence[Int(name)].benefit, name))
  renamed =
    schedule_of(awards.map(one => Award { ..one, benefit: new_names[one.benefit] }), new_rules)
  june = month("2026-06")
  for benefit, new_name in new_names {
    expect stages(plan.days_in(june), benefit).after[Int(Change.new_precedence)]
      == stages(renamed.days_in(june), new_name).after[Int(Change.dated_offsets)]
  }
}

fn without_minimums(drawn: DrawnRules) -> DrawnRules { DrawnRules { ..drawn, minimums: [0; 5] } }

test "deducting once pays what the timeline does when there are no minimums" (
  first: DrawnAward,
  more: List<DrawnAward>,
  drawn: DrawnRules,
  later: List<DrawnAmendment>,
) {
  awards = drawn_awards("2026-08-15", first, more)
  plan = schedule_of(awards, drawn.rules(), drawn_amendments("2026-08-15", later))
  later_unprotected = later.map(one => DrawnAmendment { ..one, drawn: without_minimums(one.drawn) })
  unprotected = schedule_of(
    awards,
    without_minimums(drawn).rules(),
    drawn_amendments("2026-08-15", later_unprotected),
  )
  for (in_month, benefit), amount in totals.monthly_payments(timeline.segments(unprotected)) {
    model = stages(plan.days_in(in_month), benefit)
    expect model.after[Int(Change.deduct_once)] == amount
  }
}
