import sim
import ./helpers { award, month }

fn rates_refusal(award: Award) -> Text {
  _ = daily_rates(award) catch e { return e.message }
  ""
}

test "Python gives a rate for each day" {
  expect daily_rates(award(:unemployment, "2026-09-13", "2026-09-16")) == [620, 620, 650, 650]
  expect Benefit.all.map(benefit => daily_rates(award(benefit, "2026-03-01", "2026-03-01"))[0])
    == [1000, 800, 620, 712, 712]
}

test "Python offsets a whole month" {
  payments = monthly_payments([
    award(:unemployment, "2026-03-01", "2026-03-31"),
    award(:sickness, "2026-03-31", "2026-03-31", degree: 50),
  ])

  march = month("2026-03")
  expect payments == Map.of_pairs([((march, :sickness), 500), ((march, :unemployment), 3720)])
}

test "an exception in Python is passed on" {
  expect rates_refusal(award(:sickness, "2023-12-31", "2024-01-01"))
    .contains("there are no rates for 2023-12-31")
}

test "too few rates, too many or a broken answer are refused" {
  OldSystem.daily_rates.answer_next(each(:ok([1]), :ok([1, 1, 1]), :malformed))
  expect daily_rates(award(:sickness, "2026-03-01", "2026-03-02")) fails OldSystemError { .. }
}

test "two payments for one month are refused" {
  payment = OldPayment { month: month("2026-03"), benefit: :sickness, amount: 1 }
  OldSystem.monthly_payments.answer_next(:ok([payment, payment]))
  expect monthly_payments([]) fails OldSystemError { .. }
}

test "a payment is needed for an award's first day and its last, but not for a gap" {
  awards = [
    award(:sickness, "9999-08-31", "9999-09-01"),
    award(:sickness, "9999-11-30", "9999-12-31"),
  ]
  needed: List<Text> = ["9999-08", "9999-09", "9999-11", "9999-12"]
  whole = needed.map(one => OldPayment { month: month(one), benefit: :sickness, amount: 0 })
  OldSystem.monthly_payments.answer_next(:ok(whole))
  expect monthly_payments(awards).size == 4

  for left_out in whole {
    OldSystem.monthly_payments.answer_next(:ok(whole.filter(one => one != left_out)))
    message = "it listed no payment for {left_out.month} sickness"
    expect monthly_payments(awards) fails OldSystemError { message }
  }
}

test "a broken answer isn't taken for a case with no payments" {
  OldSystem.monthly_payments.answer_next(each(:malformed, :timed_out, :canceled))
  expect monthly_payments([]) fails OldSystemError { .. }
}

test "an exception while Python works out the payments is passed on" {
  expect monthly_payments([award(:sickness, "2023-12-31", "2024-01-01")]) fails OldSystemError {
    ..,
  }
}

// A call of foreign code panics if its process dies, or if its answer has the wrong type.
type DyingPython {}

DyingPython is OldSystem {
  fn daily_rates(self, _award: Award) -> OldSystem.daily_rates { panic("Python died") }
  fn monthly_payments(self, _awards: [Award]) -> OldSystem.monthly_payments { panic("Python died") }
}

test "if Python dies in either call, that's the old module's failure"
    with OldSystem = DyingPython {} {
  sim.allow_panics(2)
  one = award(:sickness, "2026-03-01", "2026-03-02")
  expect daily_rates(one) fails OldSystemError { .. }
  expect monthly_payments([one]) fails OldSystemError { .. }
}

type SlowPython {}

SlowPython is OldSystem {
  fn daily_rates(self, _award: Award) -> OldSystem.daily_rates {
    if tasks.sleep(1000h) == :woke { :ok([1]) } else { :timed_out }
  }

  fn monthly_payments(self, _awards: [Award]) -> OldSystem.monthly_payments {
    payment = OldPayment { month: month("2026-03"), benefit: :sickness, amount: 1 }
    if tasks.sleep(1000h) == :woke { :ok([payment]) } else { :timed_out }
  }
}

test "Python has no time limit" with OldSystem = SlowPython {} {
  one = award(:sickness, "2026-03-01", "2026-03-01")
  expect daily_rates(one) == [1]
  expect monthly_payments([one]).values() == [1]
}
