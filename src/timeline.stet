// The new calculation: a case is cut into dated segments, in each of which every day pays the same.
import time { DayNumber }
import ./calendar { Calendar, Rates }
import ./cases { Kroner }
import ./offsets { Settlement }
import ./old_system { MonthlyPayments }
import ./rules { Rules }

// Both `from` and `to` are in the segment. A gap between awards is a segment that pays nothing.
pub data Segment { from: DayNumber, to: DayNumber, daily: Settlement } where from <= to

pub fn Segment.day_count(self) -> Int { @to - @from + 1 }

pub fn segments(days: Calendar, rules: Rules) -> List<Segment> {
  // Each day of the case belongs to exactly one segment, and no other day belongs to any.
  claim every day: Int {
    result.count(segment => segment.from <= day <= segment.to)
      == if days.first <= day <= days.last { 1 } else { 0 }
  }

  // A segment's payments are right for each of its days, and not just for its first.
  claim every segment in result { is_right_for_each_day(segment, days, rules) }

  var timeline = List<Segment>(), from: Int = days.first
  for day in days.first..days.last + 1 {
    invariant days.first <= from <= day and (day <= days.last or from == day)
    invariant every since in from..day { days.on(since) == days.on(day) }
    invariant every other: Int {
      timeline.count(segment => segment.from <= other <= segment.to)
        == if days.first <= other < from { 1 } else { 0 }
    }

    rates = days.on(day)
    if day < days.last and days.on(day + 1) == rates { continue }
    timeline.push(Segment { from, to: day, daily: offsets.settle(rules.entitlements(rates)) })
    from = day + 1
  }

  timeline
}

spec fn is_right_for_each_day(segment: Segment, days: Calendar, rules: Rules) -> Bool {
  days.first <= segment.from
    and segment.to <= days.last
    and every day in segment.from..=segment.to {
      segment.daily.entitlements == rules.entitlements(days.on(day))
    }
}

// Adds up the segments by calendar month, which is how the old module pays.
pub fn monthly_payments(timeline: [Segment]) -> MonthlyPayments {
  var payments = MonthlyPayments()
  for segment in timeline {
    for month in calendar.month_of(segment.from).through(calendar.month_of(segment.to)) {
      from = max(month.first_day().day_number(), segment.from)
      to = min(month.last_day().day_number(), segment.to)
      for at, entitlement in segment.daily.entitlements {
        payments.get_or_insert((month, entitlement.benefit), 0) += (to - from + 1)
          * segment.daily.paid[at]
      }
    }
  }

  payments
}
