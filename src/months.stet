// Which days are in a month, and the facts about that which proofs need.
import time { Date, DayNumber, YearMonth }

pub fn month_of(day: DayNumber) -> YearMonth { Date.from_day_number(day).year_month() }

pub spec fn is_in(month: YearMonth, day: Int) -> Bool {
  date = time.date_of_epoch_day(day)
  date.year == month.year and date.month == month.month
}

// A month's days are those from its first to its last.
pub proof fn month_is_a_range(month: YearMonth, day: DayNumber) {
  claim is_in(month, day)
    == (month.first_day().day_number() <= day <= month.last_day().day_number())
}

// The days in `from..until` that are in the month.
pub spec fn dates_in(month: YearMonth, from: Int, until: Int) -> List<Int> {
  range_list(from, until).filter(day => is_in(month, day))
}

pub proof fn dates_are_a_range(month: YearMonth, from: DayNumber, to: DayNumber) {
  decreases to - from
  claim dates_in(month, from, to + 1) == range_list(
    max(month.first_day().day_number(), from),
    min(month.last_day().day_number(), to) + 1,
  )

  month_is_a_range(month, to)
  if from < to { dates_are_a_range(month, from, to - 1) }
}

pub proof fn days_of_one_month(
  other: YearMonth,
  month: YearMonth,
  start: DayNumber,
  from: DayNumber,
  until: Int,
) {
  require start <= from <= until
  require month.first_day().day_number() <= from, until <= month.last_day().day_number() + 1
  decreases until - from
  claim dates_in(other, start, until).size
    == dates_in(other, start, from).size + if other == month { until - from } else { 0 }

  if from < until { days_of_one_month(other, month, start, from, until - 1) }
}
