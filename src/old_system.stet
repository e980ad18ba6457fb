// Calls the older Python module, legacy/monthly_benefits.py, and checks the shape of its answers.
// old_system.py answers the port.
import glue
import tasks
import time { YearMonth }
import ./cases { Award, Benefit, Kroner }

// Far above any real rate. An answer outside this range is refused.
pub type DailyRate = Int where 0 <= it <= 1_000_000

pub data OldPayment { month: YearMonth, benefit: Benefit, amount: Kroner }

// What each benefit pays in each month in which it has a day.
pub type MonthlyPayments = Map<(YearMonth, Benefit), Kroner>

pub port OldSystem {
  daily_rates(award: Award) readonly within forever
    -> ok(List<DailyRate>) | failed(glue.LibraryError)

  monthly_payments(awards: [Award]) readonly within forever
    -> ok(List<OldPayment>) | failed(glue.LibraryError)
}

pub data OldSystemError { message: Text }

const no_answer = "it gave no usable answer"

// A call panics if Python's process dies, or if its answer has the wrong type. This turns that into
// a failure. The runtime has logged the reason by then.
fn contained<R: Copy + Owned>(call: concurrent fn() -> R) -> R {
  tasks.isolated(call) catch _ { fail OldSystemError { message: no_answer } }
}

// Python was asked about this award, and this was its answer.
pub spec fn gave_rates(award: Award, rates: [DailyRate]) -> Bool {
  any OldSystem.daily_rates(asked) returned :ok(answer) { asked == award and answer == rates }
}

// Returns the rate for each day of the award, in order.
pub fn daily_rates(award: Award) -> List<DailyRate> {
  claim if succeeds { result.size == award.day_count() }
  claim if succeeds { gave_rates(award, result) }

  rates = match contained(() => OldSystem.daily_rates(award)) {
    :ok(answer) => answer
    :failed(error) => fail OldSystemError { message: error.message }
    :timed_out | :canceled | :malformed => fail OldSystemError { message: no_answer }
  }

  if rates.size != award.day_count() {
    fail OldSystemError { message: "it didn't give one rate for each day" }
  }

  rates
}

// Python was asked about these awards, and these are the payments that it listed.
pub spec fn gave_payments(awards: [Award], by_month: MonthlyPayments) -> Bool {
  any OldSystem.monthly_payments(asked) returned :ok(answer) {
    asked == awards and lists_just(by_month, answer)
  }
}

spec fn lists_just(by_month: MonthlyPayments, payments: [OldPayment]) -> Bool {
  (every one in payments { by_month.get((one.month, one.benefit)) == one.amount })
    and every key, _ in by_month {
      any one in payments { (one.month, one.benefit) == key }
    }
}

pub fn monthly_payments(awards: [Award]) -> MonthlyPayments {
  claim if succeeds { gave_payments(awards, result) }

  payments = match contained(() => OldSystem.monthly_payments(awards)) {
    :ok(answer) => answer
    :failed(error) => fail OldSystemError { message: error.message }
    :timed_out | :canceled | :malformed => fail OldSystemError { message: no_answer }
  }

  by_month = Map.of(payments, payment => ((payment.month, payment.benefit), payment.amount))
  if by_month.size != payments.size {
    fail OldSystemError { message: "it paid a benefit twice in one month" }
  }

  by_month
}
