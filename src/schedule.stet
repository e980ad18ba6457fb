// Says which rules each day of a case is paid by.
import time { Date, YearMonth }
import ./amendments { History }
import ./calendar { Calendar, Rates }
import ./rules { Rules }

// `amended_on` is the day that the amendment in force began, or none under the original rules.
pub data Terms { amended_on: Date?, rules: Rules }

// There are terms for each of the calendar's days. Days that follow each other share theirs.
pub data Schedule { calendar: Calendar, terms: List<Frozen<Terms>> }
  where terms.size == calendar.days.size

pub fn Schedule.on(self, day: Int) -> read Frozen<Terms> {
  require @calendar.first <= day <= @calendar.last

  @terms[day - @calendar.first]
}

pub spec fn Schedule.follows(self, history: History) -> Bool {
  every day in @calendar.first..=@calendar.last {
    @on(day).amended_on == history.in_force(day)?.from
      and @on(day).rules.precedence == history.precedence_on(day)
  }
}

pub fn Schedule.of(take days: Calendar, history: History) -> Schedule {
  claim result.calendar == days and result.follows(history)

  var terms = List<Frozen<Terms>>(), current = Frozen.of(terms_on(days.first, history))
  for day in days.first..days.last + 1 {
    if history.in_force(day)?.from != current.amended_on {
      current = Frozen.of(terms_on(day, history))
    }

    terms.push(current)
  }

  Schedule { calendar: days, terms }
}

fn terms_on(day: Int, history: History) -> Terms {
  Terms {
    amended_on: history.in_force(day)?.from,
    rules: Rules { precedence: history.precedence_on(day) },
  }
}

// All that a day's payments depend on.
pub data Day { rates: Rates, rules: read Rules }

pub fn Schedule.day(self, day: Int) -> Day {
  require @calendar.first <= day <= @calendar.last

  Day { rates: @calendar.on(day), rules: @on(day).rules }
}

pub fn Schedule.days_in(self, month: YearMonth) -> List<Day> {
  claim result
    == calendar.dates_in(month, @calendar.first, @calendar.last + 1).map(day => @day(day))

  proof calendar.dates_are_a_range(month, @calendar.first, @calendar.last)
  from = max(month.first_day().day_number(), @calendar.first)
  to = min(month.last_day().day_number(), @calendar.last)
  if from > to { return [] }
  List.filled_by(to - from + 1, at => @day(from + at))
}
