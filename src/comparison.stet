// Runs a case through both calculations, and compares them for each benefit in each month.
import time { DayNumber, YearMonth }
import ./amendments { History }
import ./approvals { Approval }
import ./calendar { Calendar }
import ./cases { Award, Benefit, Case, Name }
import ./changes { Stages }
import ./difference { Difference }
import ./excerpt
import ./months
import ./old_system { MonthlyPayments }
import ./schedule { Schedule }
import ./timeline { Segment }
import ./totals

pub data Row { month: YearMonth, benefit: Benefit, difference: Difference }
pub data Outcome { name: Name, segments: List<Segment>, rows: List<Row> }

// The row is judged by its own benefit, its own month and that month's days, and this list of
// approvals.
spec fn Row.is_judged(self, plan: Schedule, listed: [Approval]) -> Bool {
  any model: Stages {
    model.are_as_described(plan.days_in(@month), @benefit)
      and @difference.follows(@month, @benefit, model, listed)
  }
}

spec fn has_row(rows: [Row], month: YearMonth, benefit: Benefit) -> Bool {
  any row in rows { row.month == month and row.benefit == benefit }
}

// Each new payment is what the timeline pays in its month, and the timeline pays nothing else. This
// doesn't mention Python's answer, so it can be asked of an outcome after that answer is gone.
pub spec fn Outcome.adds_up(self) -> Bool {
  (every row in @rows {
    row.difference.new_amount == totals.paid_in(@segments, row.month, row.benefit)
  })
    and every month: YearMonth {
      every benefit: Benefit {
        has_row(@rows, month, benefit) or not totals.is_listed(@segments, month, benefit)
      }
    }
}

// There's one row for each payment that Python lists, at that amount, and no other row.
spec fn has_old_payments(rows: [Row], old_payments: MonthlyPayments) -> Bool {
  (every month: YearMonth {
    every benefit: Benefit {
      has_row(rows, month, benefit) == old_payments.has((month, benefit))
    }
  })
    and rows.all_distinct(row => (row.month, row.benefit))
    and every row in rows {
      row.difference.old_amount == old_payments.get((row.month, row.benefit))
    }
}

pub fn examine(one: Case, history: History, listed: [Approval]) -> Outcome {
  claim if succeeds { result.name == one.name }
  claim if succeeds { result.adds_up() }
  claim if succeeds { old_system.answered_in_full(one.awards) }

  // The timeline and the rows come from one calendar, which has this case's awards at the old
  // rates, and from one schedule of the rules on its days.
  claim if succeeds {
    any Calendar.of(_) returned days {
      days.spans(one.awards)
        and days.has_benefits_of(one.awards)
        and (every award in one.awards { days.has_old_rates(award) })
        and any Schedule.of(_, _) returned plan {
          plan.calendar == days
            and plan.follows(history)
            and timeline.is_timeline_of(result.segments, plan)
            and every row in result.rows { row.is_judged(plan, listed) }
        }
    }
  }

  claim if succeeds {
    any old_system.monthly_payments(_) returned old_payments {
      old_system.gave_payments(one.awards, old_payments)
        and has_old_payments(result.rows, old_payments)
    }
  }

  plan = Schedule.of(Calendar.of(one.awards), history)
  segments = timeline.segments(plan)
  old_payments = old_system.monthly_payments(one.awards)
  proof no_payment_is_missed(one.awards, plan, segments, old_payments)
  rows = compare(old_payments, totals.monthly_payments(segments), plan, listed)
  Outcome { name: one.name, segments, rows }
}

// The timeline lists just what's awarded, so payments cover it exactly if they cover the awards.
proof fn no_payment_is_missed(
  awards: [Award],
  plan: Schedule,
  segments: [Segment],
  payments: MonthlyPayments,
) {
  require plan.calendar.spans(awards), plan.calendar.has_benefits_of(awards)
  require timeline.is_timeline_of(segments, plan)
  claim old_system.has_every_payment(payments, awards) == every month: YearMonth {
    every benefit: Benefit {
      if totals.is_listed(segments, month, benefit) { payments.has((month, benefit)) }
    }
  }

  prove every benefit: Benefit {
    every month: YearMonth {
      every day: DayNumber {
        if plan.calendar.awards(benefit, day) and months.is_in(month, day) {
          totals.is_listed(segments, month, benefit)
        }
      }
    }
  } by {
    totals.lists_what_is_awarded(segments, plan, benefit, month, day)
  }

  prove every benefit: Benefit {
    every month: YearMonth {
      if totals.is_listed(segments, month, benefit) {
        any day: DayNumber {
          plan.calendar.awards(benefit, day) and months.is_in(month, day)
        }
      }
    }
  } by {
    totals.lists_only_what_is_awarded(segments, plan, benefit, month)
  }
}

// For a payment that only the old module lists, the new amount is 0.
fn compare(
  old_payments: MonthlyPayments,
  new_payments: MonthlyPayments,
  plan: Schedule,
  listed: [Approval],
) -> List<Row> {
  // No payment on either side is skipped, made up or repeated, and each has its real amount.
  proved require every key, _ in new_payments { old_payments.has(key) }
  claim has_old_payments(result, old_payments)
  claim every row in result {
    row.difference.new_amount == (new_payments.get((row.month, row.benefit)) else 0)
  }

  claim every row in result { row.is_judged(plan, listed) }

  in_order = old_payments.keys().sorted_by(((month, benefit)) => (month, Int(benefit)))
  prove in_order.all_distinct(key => key)
  var rows = List<Row>()
  for at, (month, benefit) in in_order {
    invariant rows.size == at
    invariant every done in 0..at { (rows[done].month, rows[done].benefit) == in_order[done] }
    invariant every row in rows {
      row.difference.old_amount == old_payments.get((row.month, row.benefit))
        and row.difference.new_amount == (new_payments.get((row.month, row.benefit)) else 0)
    }

    old_amount = old_payments[(month, benefit)]
    new_amount = new_payments.get((month, benefit)) else 0
    model = changes.stages(plan.days_in(month), benefit)
    rows.push(Row {
      month,
      benefit,
      difference: Difference(month, benefit, old_amount, new_amount, model, listed),
    })
  }

  rows
}

// A payment of 0 counts too.
pub fn Outcome.has_payment_in(self, month: YearMonth) -> Bool {
  claim result == any benefit: Benefit { has_row(@rows, month, benefit) }

  @rows.any(row => row.month == month)
}

// Returns just the month's days and payments. They're cut from the whole case, and not worked out
// again, since a kept minimum depends on earlier months.
pub fn Outcome.in_month(self, month: YearMonth) -> Outcome {
  proved require @adds_up()
  claim result.name == @name
  claim excerpt.is_month_of(result.segments, @segments, month)

  // A row holds its amounts and reasons, and its verdict comes from those alone.
  claim result.rows == @rows.filter(row => row.month == month)

  // The totals that are shown add up to the new payments, and no benefit is paid without one.
  claim every row in result.rows {
    excerpt.total_paid(result.segments, row.benefit) == row.difference.new_amount
  }

  claim every benefit: Benefit {
    has_row(result.rows, month, benefit) or excerpt.total_paid(result.segments, benefit) == 0
  }

  prove every benefit: Benefit {
    has_row(@rows, month, benefit) or totals.paid_in(@segments, month, benefit) == 0
  }

  Outcome {
    name: @name,
    segments: excerpt.cut_to(@segments, month),
    rows: @rows.filter(row => row.month == month),
  }
}

pub spec fn Outcome.has_passed(self) -> Bool {
  every row in @rows { row.difference.verdict() != :failed }
}

pub fn passes(outcomes: [Outcome]) -> Bool {
  claim result == every outcome in outcomes { outcome.has_passed() }

  not outcomes.any(outcome => outcome.rows.any(row => row.difference.verdict() == :failed))
}
