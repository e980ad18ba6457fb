// The new calculation: a case is cut into dated segments, in each of which every day pays the same.
import time { DayNumber }
import ./amendments { History }
import ./offsets { Settlement }
import ./schedule { Schedule, Terms }

// Both `from` and `to` are in the segment. A gap between awards is a segment that pays nothing.
pub data Segment { from: DayNumber, to: DayNumber, terms: Frozen<Terms>, daily: Settlement }
  where from <= to

pub fn Segment.day_count(self) -> Int { @to - @from + 1 }

pub spec fn is_timeline_of(timeline: [Segment], plan: Schedule) -> Bool {
  days = plan.calendar

  // Each day of the case belongs to exactly one segment, and no other day belongs to any.
  has_each_day_once = every day: Int {
    timeline.count(segment => segment.from <= day <= segment.to)
      == if days.first <= day <= days.last { 1 } else { 0 }
  }

  // A segment's payments are right for each of its days, and not just for its first.
  has_each_day_once and every segment in timeline { is_right_for_each_day(segment, plan) }
}

pub fn segments(plan: Schedule) -> List<Segment> {
  claim is_timeline_of(result, plan)

  days = plan.calendar
  var timeline = List<Segment>(), from: Int = days.first
  for day in days.first..days.last + 1 {
    invariant days.first <= from <= day and (day <= days.last or from == day)
    invariant every since in from..day {
      days.on(since) == days.on(day) and plan.on(since) == plan.on(day)
    }

    invariant every other: Int {
      timeline.count(segment => segment.from <= other <= segment.to)
        == if days.first <= other < from { 1 } else { 0 }
    }

    rates = days.on(day)
    terms = plan.on(day)
    if day < days.last and days.on(day + 1) == rates and plan.on(day + 1) == terms { continue }
    daily = offsets.settle(terms.rules.entitlements(rates))
    timeline.push(Segment { from, to: day, terms, daily })
    from = day + 1
  }

  timeline
}

spec fn is_right_for_each_day(segment: Segment, plan: Schedule) -> Bool {
  plan.calendar.first <= segment.from
    and segment.to <= plan.calendar.last
    and segment.daily == offsets.settle(segment.daily.entitlements)
    and every day in segment.from..=segment.to {
      segment.terms == plan.on(day)
        and segment.daily.entitlements == plan.on(day).rules.entitlements(plan.calendar.on(day))
    }
}

// An amendment never changes what's paid for a day before it begins.
pub proof fn later_amendments_change_no_payment(
  plan: Schedule,
  history: History,
  other_plan: Schedule,
  other_history: History,
  day: Int,
) {
  require plan.follows(history), other_plan.follows(other_history)
  require plan.calendar == other_plan.calendar, plan.calendar.first <= day <= plan.calendar.last
  require history.agrees_until(other_history, day)
  claim every one in segments(plan) {
    every other in segments(other_plan) {
      if one.from <= day <= one.to and other.from <= day <= other.to { one.daily == other.daily }
    }
  }

  schedule.later_amendments_change_no_rules(plan, history, other_plan, other_history, day)
}
