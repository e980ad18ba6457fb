// Adds up a timeline by calendar month, which is how the old module pays.
import time { DayNumber, YearMonth }
import ./cases { Benefit }
import ./months
import ./offsets { Settlement }
import ./old_system { MonthlyPayments }
import ./schedule { Schedule }
import ./timeline { Segment, is_timeline_of }

// What the timeline pays a benefit on the days that are in a month.
pub spec fn paid_in(timeline: [Segment], month: YearMonth, benefit: Benefit) -> Int {
  timeline.sum(segment => day_count_in(month, segment) * segment.daily.paid_to(benefit))
}

// The timeline lists the benefit on a day in the month, even if it pays nothing.
pub spec fn is_listed(timeline: [Segment], month: YearMonth, benefit: Benefit) -> Bool {
  any segment in timeline {
    day_count_in(month, segment) > 0 and segment.daily.lists(benefit)
  }
}

// A benefit is listed in the month of each day on which it's awarded.
pub proof fn lists_what_is_awarded(
  timeline: [Segment],
  plan: Schedule,
  benefit: Benefit,
  month: YearMonth,
  day: Int,
) {
  require is_timeline_of(timeline, plan), plan.calendar.awards(benefit, day)
  require months.is_in(month, day)
  claim is_listed(timeline, month, benefit)

  prove timeline.count(segment => segment.from <= day <= segment.to) == 1

  at = timeline.find_where(segment => segment.from <= day <= segment.to) else return
  segment = timeline[at]
  months.dates_are_a_range(month, segment.from, segment.to)
  prove segment.daily.entitlements == plan.on(day).rules.entitlements(plan.calendar.on(day))
}

// It isn't listed in any other month.
pub proof fn lists_only_what_is_awarded(
  timeline: [Segment],
  plan: Schedule,
  benefit: Benefit,
  month: YearMonth,
) {
  require is_timeline_of(timeline, plan), is_listed(timeline, month, benefit)
  claim any day: DayNumber {
    plan.calendar.awards(benefit, day) and months.is_in(month, day)
  }

  at = timeline.find_where(one => day_count_in(month, one) > 0 and one.daily.lists(benefit))
    else return
  segment = timeline[at]
  months.dates_are_a_range(month, segment.from, segment.to)
  first = max(month.first_day().day_number(), segment.from)
  prove segment.daily.entitlements == plan.on(first).rules.entitlements(plan.calendar.on(first))
}

spec fn day_count_in(month: YearMonth, segment: Segment) -> Int {
  months.dates_in(month, segment.from, segment.to + 1).size
}

pub fn monthly_payments(timeline: [Segment]) -> MonthlyPayments {
  claim every month: YearMonth {
    every benefit: Benefit {
      (result.get((month, benefit)) else 0) == paid_in(timeline, month, benefit)
        and result.has((month, benefit)) == is_listed(timeline, month, benefit)
    }
  }

  var payments = MonthlyPayments()
  for at, segment in timeline {
    invariant every month: YearMonth {
      every benefit: Benefit {
        (payments.get((month, benefit)) else 0) == paid_in(timeline[..at], month, benefit)
          and payments.has((month, benefit)) == is_listed(timeline[..at], month, benefit)
      }
    }

    add_segment(edit payments, segment)
  }

  payments
}

// `after` is `before` with the segment's days before `until` added to their months.
spec fn has_added(
  before: MonthlyPayments,
  after: MonthlyPayments,
  segment: Segment,
  until: Int,
) -> Bool {
  every month: YearMonth {
    every benefit: Benefit {
      day_count = months.dates_in(month, segment.from, until).size
      (after.get((month, benefit)) else 0)
          == (before.get((month, benefit)) else 0) + day_count * segment.daily.paid_to(benefit)
        and after.has((month, benefit))
          == (before.has((month, benefit)) or day_count > 0 and segment.daily.lists(benefit))
    }
  }
}

fn add_segment(edit payments: MonthlyPayments, segment: Segment) {
  claim has_added(old payments, payments, segment, segment.to + 1)
  claim terminates

  var from: Int = segment.from
  while from <= segment.to {
    invariant has_added(old payments, payments, segment, from)
    decreases segment.to + 1 - from

    month = months.month_of(from)
    until = min(month.last_day().day_number(), segment.to) + 1
    proof months.month_is_a_range(month, from)
    prove every other: YearMonth {
      months.dates_in(other, segment.from, until).size
        == months.dates_in(other, segment.from, from).size
          + if other == month { until - from } else { 0 }
    } by {
      months.days_of_one_month(other, month, segment.from, from, until)
    }

    add_days(edit payments, month, until - from, segment.daily)
    from = until
  }
}

fn add_days(edit payments: MonthlyPayments, month: YearMonth, day_count: Size, daily: Settlement) {
  claim every other: YearMonth {
    every benefit: Benefit {
      key = (other, benefit)
      added = if other == month { day_count * daily.paid_to(benefit) } else { 0 }
      is_added = other == month and daily.lists(benefit)
      (payments.get(key) else 0) == ((old payments).get(key) else 0) + added
        and payments.has(key) == ((old payments).has(key) or is_added)
    }
  }

  for at, entitlement in daily.entitlements {
    invariant every other: YearMonth {
      every benefit: Benefit {
        key = (other, benefit)
        added = if other == month { day_count * daily.paid_among(at, benefit) } else { 0 }
        is_added = other == month and any one in daily.entitlements[..at] { one.benefit == benefit }
        (payments.get(key) else 0) == ((old payments).get(key) else 0) + added
          and payments.has(key) == ((old payments).has(key) or is_added)
      }
    }

    payments.get_or_insert((month, entitlement.benefit), 0) += day_count * daily.paid[at]
  }
}
