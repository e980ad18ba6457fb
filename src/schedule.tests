import ./amendments { Amendment }
import ./helpers { award, date, month, sample_rules, schedule_of }

test "months are cut to the case, and know about leap years" {
  plan = schedule_of([award(:sickness, "2027-12-30", "2028-03-01")], sample_rules())
  months = month("2027-11").through(month("2028-04"))
  expect months.map(one => plan.days_in(one).size) == [0, 2, 31, 29, 1, 0]
}

test "the last possible day has a month" {
  plan = schedule_of([award(:sickness, "9999-12-31", "9999-12-31")], sample_rules())
  expect plan.days_in(calendar.month_of(plan.calendar.last)).size == 1
}

test "each day has the rules that are in force on it" {
  original = sample_rules().precedence
  reversed = original.reversed()
  plan = schedule_of([award(:sickness, "2026-06-01", "2026-06-04")], sample_rules(), [
    Amendment { from: date("2026-06-04"), precedence: original },
    Amendment { from: date("2026-06-05"), precedence: reversed },
    Amendment { from: date("2026-06-02"), precedence: reversed },
  ])

  expect plan.terms.map(terms => terms.amended_on?.day) == [none, 2, 2, 4]
  expect plan.days_in(month("2026-06")).map(day => day.rules.precedence)
    == [original, reversed, reversed, original]
}
