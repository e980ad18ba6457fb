// The new calculation: a case is cut into dated segments, in each of which every day pays the same.
import time { DayNumber, YearMonth }
import ./amendments { History }
import ./cases { Benefit }
import ./months
import ./offsets { Settlement }
import ./old_system { MonthlyPayments }
import ./schedule { Schedule, Terms }

// Both `from` and `to` are in the segment. A gap between awards is a segment that pays nothing.
pub data Segment { from: DayNumber, to: DayNumber, terms: Frozen<Terms>, daily: Settlement }
  where from <= to

pub fn Segment.day_count(self) -> Int { @to - @from + 1 }

pub spec fn is_timeline_of(timeline: [Segment], plan: Schedule) -> Bool {
  days = plan.calendar

  // Each day of the case belongs to exactly one segment, and no other day belongs to any.
  has_each_day_once = every day: Int {
    timeline.count(segment => segment.from <= day <= segment.to)
      == if days.first <= day <= days.last { 1 } else { 0 }
  }

  // A segment's payments are right for each of its days, and not just for its first.
  has_each_day_once and every segment in timeline { is_right_for_each_day(segment, plan) }
}

pub fn segments(plan: Schedule) -> List<Segment> {
  claim is_timeline_of(result, plan)

  days = plan.calendar
  var timeline = List<Segment>(), from: Int = days.first
  for day in days.first..days.last + 1 {
    invariant days.first <= from <= day and (day <= days.last or from == day)
    invariant every since in from..day {
      days.on(since) == days.on(day) and plan.on(since) == plan.on(day)
    }

    invariant every other: Int {
      timeline.count(segment => segment.from <= other <= segment.to)
        == if days.first <= other < from { 1 } else { 0 }
    }

    rates = days.on(day)
    terms = plan.on(day)
    if day < days.last and days.on(day + 1) == rates and plan.on(day + 1) == terms { continue }
    daily = offsets.settle(terms.rules.entitlements(rates))
    timeline.push(Segment { from, to: day, terms, daily })
    from = day + 1
  }

  timeline
}

spec fn is_right_for_each_day(segment: Segment, plan: Schedule) -> Bool {
  plan.calendar.first <= segment.from
    and segment.to <= plan.calendar.last
    and segment.daily == offsets.settle(segment.daily.entitlements)
    and every day in segment.from..=segment.to {
      segment.terms == plan.on(day)
        and segment.daily.entitlements == plan.on(day).rules.entitlements(plan.calendar.on(day))
    }
}

// An amendment never changes what's paid for a day before it begins.
pub proof fn later_amendments_change_no_payment(
  plan: Schedule,
  history: History,
  other_plan: Schedule,
  other_history: History,
  day: Int,
) {
  require plan.follows(history), other_plan.follows(other_history)
  require plan.calendar == other_plan.calendar, plan.calendar.first <= day <= plan.calendar.last
  require history.agrees_until(other_history, day)
  claim every one in segments(plan) {
    every other in segments(other_plan) {
      if one.from <= day <= one.to and other.from <= day <= other.to { one.daily == other.daily }
    }
  }

  schedule.later_amendments_change_no_rules(plan, history, other_plan, other_history, day)
}

// What the timeline pays a benefit on the days that are in a month.
pub spec fn paid_in(timeline: [Segment], month: YearMonth, benefit: Benefit) -> Int {
  timeline.sum(segment => segment.days_in(month) * segment.daily.paid_to(benefit))
}

// The timeline lists the benefit on a day in the month, even if it pays nothing.
pub spec fn is_listed(timeline: [Segment], month: YearMonth, benefit: Benefit) -> Bool {
  any segment in timeline { segment.days_in(month) > 0 and segment.daily.lists(benefit) }
}

// A benefit is listed in the month of each day on which it's awarded.
pub proof fn lists_what_is_awarded(
  timeline: [Segment],
  plan: Schedule,
  benefit: Benefit,
  month: YearMonth,
  day: Int,
) {
  require is_timeline_of(timeline, plan), plan.calendar.awards(benefit, day)
  require months.is_in(month, day)
  claim is_listed(timeline, month, benefit)

  prove timeline.count(segment => segment.from <= day <= segment.to) == 1

  at = timeline.find_where(segment => segment.from <= day <= segment.to) else return
  segment = timeline[at]
  months.dates_are_a_range(month, segment.from, segment.to)
  prove segment.daily.entitlements == plan.on(day).rules.entitlements(plan.calendar.on(day))
}

spec fn Segment.days_in(self, month: YearMonth) -> Int {
  months.dates_in(month, @from, @to + 1).size
}

// Adds up the segments by calendar month, which is how the old module pays.
pub fn monthly_payments(timeline: [Segment]) -> MonthlyPayments {
  claim every month: YearMonth {
    every benefit: Benefit {
      (result.get((month, benefit)) else 0) == paid_in(timeline, month, benefit)
        and result.has((month, benefit)) == is_listed(timeline, month, benefit)
    }
  }

  var payments = MonthlyPayments()
  for at, segment in timeline {
    invariant every month: YearMonth {
      every benefit: Benefit {
        (payments.get((month, benefit)) else 0) == paid_in(timeline[..at], month, benefit)
          and payments.has((month, benefit)) == is_listed(timeline[..at], month, benefit)
      }
    }

    add_segment(edit payments, segment)
  }

  payments
}

// `after` is `before` with the segment's days before `until` added to their months.
spec fn has_added(
  before: MonthlyPayments,
  after: MonthlyPayments,
  segment: Segment,
  until: Int,
) -> Bool {
  every month: YearMonth {
    every benefit: Benefit {
      day_count = months.dates_in(month, segment.from, until).size
      (after.get((month, benefit)) else 0)
          == (before.get((month, benefit)) else 0) + day_count * segment.daily.paid_to(benefit)
        and after.has((month, benefit))
          == (before.has((month, benefit)) or day_count > 0 and segment.daily.lists(benefit))
    }
  }
}

fn add_segment(edit payments: MonthlyPayments, segment: Segment) {
  claim has_added(old payments, payments, segment, segment.to + 1)
  claim terminates

  var from: Int = segment.from
  while from <= segment.to {
    invariant has_added(old payments, payments, segment, from)
    decreases segment.to + 1 - from

    month = months.month_of(from)
    until = min(month.last_day().day_number(), segment.to) + 1
    proof months.month_is_a_range(month, from)
    prove every other: YearMonth {
      months.dates_in(other, segment.from, until).size
        == months.dates_in(other, segment.from, from).size
          + if other == month { until - from } else { 0 }
    } by {
      months.days_of_one_month(other, month, segment.from, from, until)
    }

    add_days(edit payments, month, until - from, segment.daily)
    from = until
  }
}

fn add_days(edit payments: MonthlyPayments, month: YearMonth, day_count: Size, daily: Settlement) {
  claim every other: YearMonth {
    every benefit: Benefit {
      key = (other, benefit)
      added = if other == month { day_count * daily.paid_to(benefit) } else { 0 }
      is_added = other == month and daily.lists(benefit)
      (payments.get(key) else 0) == ((old payments).get(key) else 0) + added
        and payments.has(key) == ((old payments).has(key) or is_added)
    }
  }

  for at, entitlement in daily.entitlements {
    invariant every other: YearMonth {
      every benefit: Benefit {
        key = (other, benefit)
        added = if other == month { day_count * daily.paid_among(at, benefit) } else { 0 }
        is_added = other == month and any one in daily.entitlements[..at] { one.benefit == benefit }
        (payments.get(key) else 0) == ((old payments).get(key) else 0) + added
          and payments.has(key) == ((old payments).has(key) or is_added)
      }
    }

    payments.get_or_insert((month, entitlement.benefit), 0) += day_count * daily.paid[at]
  }
}

// `shown` has just those days of `whole` that are in the month, with their rules and payments.
pub spec fn is_month_of(shown: [Segment], whole: [Segment], month: YearMonth) -> Bool {
  has_the_days = every day: DayNumber {
    shown.count(part => part.from <= day <= part.to)
      == if months.is_in(month, day) {
        whole.count(segment => segment.from <= day <= segment.to)
      } else {
        0
      }
  }

  has_the_days and every part in shown {
    any segment in whole {
      segment.from <= part.from
        and part.to <= segment.to
        and part.terms == segment.terms
        and part.daily == segment.daily
    }
  }
}

// The sum of a benefit's totals, over all of each segment's days.
pub spec fn total_paid(timeline: [Segment], benefit: Benefit) -> Int {
  timeline.sum(segment => (segment.to - segment.from + 1) * segment.daily.paid_to(benefit))
}

// Returns the part of the timeline that's in the month.
pub fn cut_to(timeline: [Segment], month: YearMonth) -> List<Segment> {
  claim is_month_of(result, timeline, month)
  claim every benefit: Benefit {
    total_paid(result, benefit) == paid_in(timeline, month, benefit)
  }

  first = month.first_day().day_number()
  last = month.last_day().day_number()
  var shown = List<Segment>()
  for at, segment in timeline {
    invariant is_month_of(shown, timeline[..at], month)
    invariant every benefit: Benefit {
      total_paid(shown, benefit) == paid_in(timeline[..at], month, benefit)
    }

    proof months.dates_are_a_range(month, segment.from, segment.to)
    prove every day: DayNumber { months.is_in(month, day) == (first <= day <= last) } by {
      months.month_is_a_range(month, day)
    }

    from = max(segment.from, first)
    to = min(segment.to, last)
    if from <= to { shown.push(Segment { ..segment, from, to }) }
  }

  shown
}
