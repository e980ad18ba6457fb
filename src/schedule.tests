import ./amendments { Amendment }
import ./cases { Award, Awards, Kroner }
import ./helpers { award, date, month, sample_rules, schedule_of }

test "months are cut to the case, and know about leap years" {
  plan = schedule_of([award(:sickness, "2027-12-30", "2028-03-01")], sample_rules())
  asked = month("2027-11").through(month("2028-04"))
  expect asked.map(one => plan.days_in(one).size) == [0, 2, 31, 29, 1, 0]
}

test "the last possible day has a month" {
  plan = schedule_of([award(:sickness, "9999-12-31", "9999-12-31")], sample_rules())
  expect plan.days_in(months.month_of(plan.calendar.last)).size == 1
}

test "each day has the rules that are in force on it" {
  original = sample_rules()
  reversed = Rules { precedence: original.precedence.reversed() }
  plan = schedule_of([award(:sickness, "2026-06-01", "2026-06-04")], sample_rules(), [
    Amendment { from: date("2026-06-04"), rules: original },
    Amendment { from: date("2026-06-05"), rules: reversed },
    Amendment { from: date("2026-06-02"), rules: reversed },
  ])

  expect plan.terms.map(terms => terms.amended_on?.day) == [none, 2, 2, 4]
  expect plan.days_in(month("2026-06")).map(day => day.rules.precedence)
    == [original, reversed, reversed, original].map(one => one.precedence)
}

// The sample rules, in which disability's minimum is 300, with another minimum from a day in June.
fn june_amendment(day: Int, minimum: Kroner, protects_running: Bool = true) -> Amendment {
  precedence = sample_rules().precedence.map(rule => {
    if rule.benefit == :disability { Rule { ..rule, daily_minimum: minimum } } else { rule }
  })

  Amendment { from: date("2026-06-0{day}"), rules: Rules { precedence }, protects_running }
}

fn disability(from: Int, to: Int) -> Award {
  award(:disability, "2026-06-0{from}", "2026-06-0{to}")
}

// Disability's minimum on each day, with a star if it's a kept one.
fn minimums(awards: Awards, listed: [Amendment]) -> Text {
  schedule_of(awards, sample_rules(), listed).terms
    .map(terms => {
      star = if terms.kept.has(:disability) { "*" } else { "" }
      "{terms.rules.minimum_of(:disability)}{star}"
    })
    .join(" ")
}

test "only a higher minimum is kept, and only if the amendment protects it" {
  expect minimums([disability(1, 3)], [june_amendment(2, 299)]) == "300 300* 300*"
  expect minimums([disability(1, 3)], [june_amendment(2, 300)]) == "300 300 300"
  expect minimums([disability(1, 3)], [june_amendment(2, 301)]) == "300 301 301"
  expect minimums([disability(1, 3)], [june_amendment(2, 299, protects_running: false)])
    == "300 299 299"
}

test "a benefit has to be awarded both on the amendment's day and on the day before" {
  sick = award(:sickness, "2026-06-01", "2026-06-03")
  expect minimums([disability(2, 3)], [june_amendment(2, 100)]) == "100 100"
  expect minimums([sick, disability(2, 3)], [june_amendment(2, 100)]) == "300 100 100"
  expect minimums([disability(1, 1), disability(3, 3)], [june_amendment(2, 100)]) == "300 100 100"
}

test "a renewal at any rate is no break, but one day without the benefit is" {
  renewal = Award { ..disability(3, 3), degree: 1 }
  expect minimums([disability(1, 2), renewal, disability(5, 6)], [june_amendment(2, 100)])
    == "300 300* 300* 100 100 100"
}

test "an award with a rate of 0 keeps a benefit running" {
  unpaid = Award { ..award(:unemployment, "2026-06-01", "2026-06-02"), yearly_income: 0 }
  precedence = Benefit.all.map(benefit => Rule { benefit, daily_minimum: 0 })
  amendment = Amendment { ..june_amendment(2, 0), rules: Rules { precedence } }
  plan = schedule_of([unpaid], sample_rules(), [amendment])
  expect plan.calendar.days.map(day => day.get(:unemployment)) == [0, 0]
  expect plan.terms[1].kept == [:unemployment]
}

test "a kept minimum is carried on until an amendment matches it or doesn't protect it" {
  awards: Awards = [disability(1, 5)]
  expect minimums(awards, [
    june_amendment(2, 100),
    june_amendment(3, 200),
    june_amendment(4, 300),
    june_amendment(5, 50),
  ]) == "300 300* 300* 300 300*"
  expect minimums(awards, [
    june_amendment(2, 100),
    june_amendment(3, 200, false),
    june_amendment(4, 50),
  ]) == "300 300* 200 200* 200*"
}

test "one benefit's break doesn't end another's kept minimum, and the order is never kept" {
  precedence = Benefit.all.reversed().map(benefit => Rule { benefit, daily_minimum: 0 })
  awards: Awards = [disability(1, 3), award(:unemployment, "2026-06-01", "2026-06-02")]
  amendment = Amendment { ..june_amendment(2, 0), rules: Rules { precedence } }
  plan = schedule_of(awards, sample_rules(), [amendment])
  expect plan.terms.map(terms => terms.kept) == [[], [:unemployment, :disability], [:disability]]
  expect plan.terms[2].rules.precedence
    == [Rule { benefit: :disability, daily_minimum: 300 }] + precedence[1..]
}
