// Calls the older Python module, legacy/monthly_benefits.py, and checks its answers.
// old_system.py answers the port.
import glue
import tasks
import time { DayNumber, YearMonth }
import ./cases { Award, Benefit, Kroner }
import ./months

// Far above any real rate. An answer outside this range is refused.
pub type DailyRate = Int where 0 <= it <= 1_000_000

pub data OldPayment { month: YearMonth, benefit: Benefit, amount: Kroner }

// What each benefit pays in each month in which it has a day.
pub type MonthlyPayments = Map<(YearMonth, Benefit), Kroner>

pub port OldSystem {
  daily_rates(award: Award) readonly within forever
    -> ok(List<DailyRate>) | failed(glue.LibraryError)

  monthly_payments(awards: [Award]) readonly within forever
    -> ok(List<OldPayment>) | failed(glue.LibraryError)
}

pub data OldSystemError { message: Text }

// The failure for a call that didn't answer, with Python's exception if it raised one. Each
// operation's reply has a type of its own, so its caller has to take that apart.
fn unanswered(raised: glue.LibraryError? = none) -> OldSystemError {
  OldSystemError { message: raised?.message else "it gave no usable answer" }
}

// A call panics if Python's process dies, or if its answer has the wrong type. This turns that into
// a failure. The runtime has logged the reason by then.
fn contained<R: Copy + Owned>(call: concurrent fn() -> R) -> R {
  tasks.isolated(call) catch _ { fail unanswered() }
}

// Python was asked about this award, and this was its answer.
pub spec fn gave_rates(award: Award, rates: [DailyRate]) -> Bool {
  any OldSystem.daily_rates(asked) returned :ok(answer) { asked == award and answer == rates }
}

// Returns the rate for each day of the award, in order.
pub fn daily_rates(award: Award) -> List<DailyRate> {
  claim if succeeds { result.size == award.day_count() }
  claim if succeeds { gave_rates(award, result) }

  reply = contained(() => OldSystem.daily_rates(award))
  if reply is :failed(raised) { fail unanswered(raised) }
  :ok(rates) = take reply else fail unanswered()
  if rates.size != award.day_count() {
    fail OldSystemError { message: "it didn't give one rate for each day" }
  }

  rates
}

// Python was asked about these awards, and these are the payments that it listed.
pub spec fn gave_payments(awards: [Award], by_month: MonthlyPayments) -> Bool {
  any OldSystem.monthly_payments(asked) returned :ok(answer) {
    asked == awards and lists_just(by_month, answer)
  }
}

spec fn lists_just(by_month: MonthlyPayments, payments: [OldPayment]) -> Bool {
  (every one in payments { by_month.get((one.month, one.benefit)) == one.amount })
    and every key, _ in by_month {
      any one in payments { (one.month, one.benefit) == key }
    }
}

// There's a payment of the award's benefit in each month in which the award has a day.
spec fn pays_each_month(payments: MonthlyPayments, award: Award) -> Bool {
  every month: YearMonth {
    every day: DayNumber {
      if award.has_day(day) and months.is_in(month, day) { payments.has((month, award.benefit)) }
    }
  }
}

pub spec fn has_every_payment(payments: MonthlyPayments, awards: [Award]) -> Bool {
  every award in awards { pays_each_month(payments, award) }
}

// Python was asked about these awards, and left none of their payments out.
pub spec fn answered_in_full(awards: [Award]) -> Bool {
  any monthly_payments(_) returned payments {
    gave_payments(awards, payments) and has_every_payment(payments, awards)
  }
}

pub fn monthly_payments(awards: [Award]) -> MonthlyPayments {
  claim if succeeds { gave_payments(awards, result) }
  claim if succeeds { has_every_payment(result, awards) }
  claim if first_missing returned none { succeeds }

  reply = contained(() => OldSystem.monthly_payments(awards))
  if reply is :failed(raised) { fail unanswered(raised) }
  :ok(payments) = take reply else fail unanswered()
  by_month = Map.of(payments, payment => ((payment.month, payment.benefit), payment.amount))
  if by_month.size != payments.size {
    fail OldSystemError { message: "it paid a benefit twice in one month" }
  }

  if first_missing(by_month, awards) is some((month, benefit)) {
    fail OldSystemError { message: "it listed no payment for {month} {benefit.name}" }
  }

  by_month
}

// Of the payments that are awarded and aren't listed, returns the one that would be compared first.
fn first_missing(payments: MonthlyPayments, awards: [Award]) -> (YearMonth, Benefit)? {
  claim (result is none) == has_every_payment(payments, awards)

  awards
    .filter_map(award => (try first_unlisted_month(payments, award), award.benefit))
    .min_by(((month, benefit)) => (month, Int(benefit)))
}

fn first_unlisted_month(payments: MonthlyPayments, award: Award) -> YearMonth? {
  claim (result is none) == pays_each_month(payments, award)

  var from: Int = award.from.day_number()
  while from <= award.to.day_number() {
    invariant award.from.day_number() <= from
    invariant every done: YearMonth {
      every day: DayNumber {
        if award.has_day(day) and day < from and months.is_in(done, day) {
          payments.has((done, award.benefit))
        }
      }
    }

    month = months.month_of(from)
    if not payments.has((month, award.benefit)) { return month }
    from = month.last_day().day_number() + 1
  }

  none
}
