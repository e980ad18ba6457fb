// Cuts a timeline down to one month, for --month.
import time { DayNumber, YearMonth }
import ./cases { Benefit }
import ./months
import ./timeline { Segment }
import ./totals { paid_in }

// `shown` has just those days of `whole` that are in the month, with their rules and payments.
pub spec fn is_month_of(shown: [Segment], whole: [Segment], month: YearMonth) -> Bool {
  has_the_days = every day: DayNumber {
    shown.count(part => part.from <= day <= part.to)
      == if months.is_in(month, day) {
        whole.count(segment => segment.from <= day <= segment.to)
      } else {
        0
      }
  }

  has_the_days and every part in shown {
    any segment in whole {
      segment.from <= part.from
        and part.to <= segment.to
        and part.terms == segment.terms
        and part.daily == segment.daily
    }
  }
}

// The sum of a benefit's totals, over all of each segment's days.
pub spec fn total_paid(timeline: [Segment], benefit: Benefit) -> Int {
  timeline.sum(segment => (segment.to - segment.from + 1) * segment.daily.paid_to(benefit))
}

// Returns the part of the timeline that's in the month.
pub fn cut_to(timeline: [Segment], month: YearMonth) -> List<Segment> {
  claim is_month_of(result, timeline, month)
  claim every benefit: Benefit {
    total_paid(result, benefit) == paid_in(timeline, month, benefit)
  }

  first = month.first_day().day_number()
  last = month.last_day().day_number()
  var shown = List<Segment>()
  for at, segment in timeline {
    invariant is_month_of(shown, timeline[..at], month)
    invariant every benefit: Benefit {
      total_paid(shown, benefit) == paid_in(timeline[..at], month, benefit)
    }

    proof months.dates_are_a_range(month, segment.from, segment.to)
    prove every day: DayNumber { months.is_in(month, day) == (first <= day <= last) } by {
      months.month_is_a_range(month, day)
    }

    from = max(segment.from, first)
    to = min(segment.to, last)
    if from <= to { shown.push(Segment { ..segment, from, to }) }
  }

  shown
}
