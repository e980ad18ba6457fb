// Says which rules each day of a case is paid by.
import time { Date, YearMonth }
import ./amendments { History }
import ./calendar { Calendar, Rates }
import ./cases { Benefit }
import ./rules { Rule, Rules, minimum_in }

pub data Terms {
  amended_on: Date?,    // when the amendment in force began, or none under the original rules
  rules: Rules,         // those in force, but with any kept minimums
  kept: List<Benefit>,  // the benefits whose minimums are higher than the rules in force give
}

// There are terms for each of the calendar's days. A run of days with the same terms shares them.
pub data Schedule { calendar: Calendar, terms: List<Frozen<Terms>> }
  where terms.size == calendar.days.size

pub fn Schedule.on(self, day: Int) -> read Frozen<Terms> {
  require @calendar.first <= day <= @calendar.last

  @terms[day - @calendar.first]
}

// A benefit's minimum on a day, in README.md's words. The code below mustn't share this.
spec fn due_minimum(days: Calendar, history: History, benefit: Benefit, day: Int) -> Int {
  decreases day - days.first

  stated = minimum_in(history.precedence_on(day), benefit)
  if not days.is_running(benefit, day) { return stated }
  before = due_minimum(days, history, benefit, day - 1)
  if history.in_force(day) is some(amendment) and amendment.first_day() == day {
    return if amendment.protects_running and before > stated { before } else { stated }
  }

  before
}

// The order is the one in force, and the minimums are those that are due.
spec fn Terms.are_due(self, days: Calendar, history: History, day: Int) -> Bool {
  stated = history.precedence_on(day)
  @amended_on == history.in_force(day)?.from
    and @rules.precedence.map(rule => rule.benefit) == stated.map(rule => rule.benefit)
    and (every rule in @rules.precedence {
      rule.daily_minimum == due_minimum(days, history, rule.benefit, day)
    })
    and every benefit: Benefit {
      @kept.has(benefit) == (due_minimum(days, history, benefit, day) > minimum_in(stated, benefit))
    }
}

pub spec fn Schedule.follows(self, history: History) -> Bool {
  every day in @calendar.first..=@calendar.last { @on(day).are_due(@calendar, history, day) }
}

pub fn Schedule.of(take days: Calendar, history: History) -> Schedule {
  claim result.calendar == days and result.follows(history)

  var terms = List<Frozen<Terms>>(), current = Frozen.of(stated_terms(history, days.first))
  for day in days.first..days.last + 1 {
    has_break = current.kept.any(benefit => days.on(day).get(benefit) is none)
    if has_break or history.in_force(day)?.from != current.amended_on {
      current = Frozen.of(next_terms(current, days, history, day))
    }

    terms.push(current)
  }

  Schedule { calendar: days, terms }
}

// A day's terms if no benefit keeps a minimum.
fn stated_terms(history: History, day: Int) -> Terms {
  Terms {
    amended_on: history.in_force(day)?.from,
    rules: Rules { precedence: history.precedence_on(day) },
    kept: [],
  }
}

// `before` is the terms of the day before.
fn next_terms(before: Terms, days: Calendar, history: History, day: Int) -> Terms {
  stated = stated_terms(history, day)
  if history.in_force(day)?.protects_running != true { return stated }
  kept = Benefit.all.filter(
    benefit => days.is_running(benefit, day)
      and minimum_in(before.rules.precedence, benefit)
        > minimum_in(stated.rules.precedence, benefit)
  )
  precedence = stated.rules.precedence.map(rule => if kept.has(rule.benefit) {
    Rule { ..rule, daily_minimum: minimum_in(before.rules.precedence, rule.benefit) }
  } else {
    rule
  })

  Terms { amended_on: stated.amended_on, rules: Rules { precedence }, kept }
}

// All that a day's payments depend on.
pub data Day { rates: Rates, rules: read Rules }

pub fn Schedule.day(self, day: Int) -> Day {
  require @calendar.first <= day <= @calendar.last

  Day { rates: @calendar.on(day), rules: @on(day).rules }
}

pub fn Schedule.days_in(self, month: YearMonth) -> List<Day> {
  claim result
    == calendar.dates_in(month, @calendar.first, @calendar.last + 1).map(day => @day(day))

  proof calendar.dates_are_a_range(month, @calendar.first, @calendar.last)
  from = max(month.first_day().day_number(), @calendar.first)
  to = min(month.last_day().day_number(), @calendar.last)
  if from > to { return [] }
  List.filled_by(to - from + 1, at => @day(from + at))
}
