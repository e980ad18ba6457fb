// Says which rules each day of a case is paid by.
import time { Date, DayNumber, YearMonth }
import ./amendments { History }
import ./calendar { Calendar, Rates }
import ./cases { Benefit }
import ./months
import ./rules { Rule, Rules, listed_minimum }

pub data Terms {
  amended_on: Date?,    // when the amendment in force began, or none under the original rules
  rules: Rules,         // those in force, but with any kept minimums
  kept: List<Benefit>,  // the benefits whose minimums are higher than the rules in force give
}

// There are terms for each of the calendar's days. A run of days with the same terms shares them.
pub data Schedule { calendar: Calendar, terms: List<Frozen<Terms>> }
  where terms.size == calendar.days.size

pub fn Schedule.on(self, day: Int) -> read Frozen<Terms> {
  require @calendar.first <= day <= @calendar.last

  @terms[day - @calendar.first]
}

// A benefit's minimum on a day, in README.md's words. The code below mustn't share this.
spec fn due_minimum(days: Calendar, history: History, benefit: Benefit, day: Int) -> Int {
  decreases day - days.first

  stated = listed_minimum(history.rules_on(day).precedence, benefit)
  if not days.is_running(benefit, day) { return stated }
  before = due_minimum(days, history, benefit, day - 1)
  if history.in_force(day) is some(amendment) and amendment.first_day() == day {
    return if amendment.protects_running and before > stated { before } else { stated }
  }

  before
}

// The order is the one in force, and the minimums are those that are due.
spec fn Terms.are_due(self, days: Calendar, history: History, day: Int) -> Bool {
  stated = history.rules_on(day).precedence
  @amended_on == history.in_force(day)?.from
    and @rules.precedence.map(rule => rule.benefit) == stated.map(rule => rule.benefit)
    and (every rule in @rules.precedence {
      rule.daily_minimum == due_minimum(days, history, rule.benefit, day)
    })
    and every benefit: Benefit {
      @kept.has(benefit)
        == (due_minimum(days, history, benefit, day) > listed_minimum(stated, benefit))
    }
}

pub spec fn Schedule.follows(self, history: History) -> Bool {
  every day in @calendar.first..=@calendar.last { @on(day).are_due(@calendar, history, day) }
}

pub fn Schedule.of(take days: Calendar, history: History) -> Schedule {
  claim result.calendar == days and result.follows(history)

  proof rules.each_rule_gives_its_minimum(history.rules_on(days.first))
  var terms = List<Frozen<Terms>>(), current = Frozen.of(stated_terms(history, days.first))
  for day in days.first..days.last + 1 {
    invariant terms.size == day - days.first

    // Each day so far has the terms that are due, and `current` has those of the last of them.
    invariant every done in days.first..day {
      terms[done - days.first].are_due(days, history, done)
    }

    invariant current.are_due(days, history, max(day - 1, days.first))

    has_break = current.kept.any(benefit => days.on(day).get(benefit) is none)
    if has_break or history.in_force(day)?.from != current.amended_on {
      current = Frozen.of(next_terms(current, days, history, day))
    } else if day > days.first {
      proof terms_last(current, days, history, day)
    }

    terms.push(current)
  }

  Schedule { calendar: days, terms }
}

// A day's terms if no benefit keeps a minimum.
fn stated_terms(history: History, day: Int) -> Terms {
  Terms { amended_on: history.in_force(day)?.from, rules: history.rules_on(day), kept: [] }
}

// `before` is the terms of the day before.
fn next_terms(before: Terms, days: Calendar, history: History, day: Int) -> Terms {
  proved require days.first < day <= days.last, before.are_due(days, history, day - 1)
  claim result.are_due(days, history, day)

  proof rules.each_rule_gives_its_minimum(history.rules_on(day))
  proof rules.each_rule_gives_its_minimum(before.rules)
  proof minimum_follows_the_day_before(days, history, day)
  prove every benefit: Benefit {
    listed_minimum(before.rules.precedence, benefit) == due_minimum(days, history, benefit, day - 1)
  }

  stated = stated_terms(history, day)
  if history.in_force(day)?.protects_running != true { return stated }
  kept = Benefit.all.filter(
    benefit => days.is_running(benefit, day)
      and before.rules.minimum_of(benefit) > stated.rules.minimum_of(benefit)
  )
  precedence = stated.rules.precedence.map(rule => if kept.has(rule.benefit) {
    Rule { ..rule, daily_minimum: before.rules.minimum_of(rule.benefit) }
  } else {
    rule
  })

  Terms { amended_on: stated.amended_on, rules: Rules { precedence }, kept }
}

// All that a day's payments depend on.
pub data Day { rates: Rates, rules: read Rules }

pub fn Schedule.day(self, day: Int) -> Day {
  require @calendar.first <= day <= @calendar.last
  claim result.rates == @calendar.on(day) and result.rules == @on(day).rules

  Day { rates: @calendar.on(day), rules: @on(day).rules }
}

pub fn Schedule.days_in(self, month: YearMonth) -> List<Day> {
  claim result == months.dates_in(month, @calendar.first, @calendar.last + 1).map(day => @day(day))

  proof months.dates_are_a_range(month, @calendar.first, @calendar.last)
  from = max(month.first_day().day_number(), @calendar.first)
  to = min(month.last_day().day_number(), @calendar.last)
  if from > to { return [] }
  List.filled_by(to - from + 1, at => @day(from + at))
}

// This holds on every day of an amendment, and not just on its first.
proof fn minimum_follows_the_day_before(days: Calendar, history: History, day: DayNumber) {
  decreases day - days.first
  claim every benefit: Benefit {
    stated = listed_minimum(history.rules_on(day).precedence, benefit)
    due_minimum(days, history, benefit, day)
      == if days.is_running(benefit, day) and history.in_force(day)?.protects_running == true {
        max(stated, due_minimum(days, history, benefit, day - 1))
      } else {
        stated
      }
  }

  if day > days.first { minimum_follows_the_day_before(days, history, day - 1) }
}

// A day has the terms of the day before, unless an amendment begins or a kept minimum ends.
proof fn terms_last(terms: Terms, days: Calendar, history: History, day: Int) {
  require days.first < day <= days.last, terms.are_due(days, history, day - 1)
  require history.in_force(day)?.from == terms.amended_on
  require every benefit in terms.kept { days.on(day).get(benefit) is not none }
  claim terms.are_due(days, history, day)

  prove history.in_force(day) == history.in_force(day - 1)

  minimum_follows_the_day_before(days, history, day - 1)
}

// A protecting amendment never lowers a running benefit's minimum, on its first day or later.
pub proof fn protected_minimums_never_fall(
  plan: Schedule,
  history: History,
  benefit: Benefit,
  day: Int,
) {
  require plan.follows(history), plan.calendar.is_running(benefit, day)
  require history.in_force(day) is some(amendment) and amendment.protects_running
  claim listed_minimum(plan.on(day).rules.precedence, benefit)
    >= listed_minimum(plan.on(day - 1).rules.precedence, benefit)

  minimum_follows_the_day_before(plan.calendar, history, day)
  rules.each_rule_gives_its_minimum(plan.on(day).rules)
}

// A day's order and minimums don't depend on any amendment that begins after it.
pub proof fn later_amendments_change_no_rules(
  plan: Schedule,
  history: History,
  other_plan: Schedule,
  other_history: History,
  day: Int,
) {
  require plan.follows(history), other_plan.follows(other_history)
  require plan.calendar == other_plan.calendar, plan.calendar.first <= day <= plan.calendar.last
  require history.agrees_until(other_history, day)
  claim plan.on(day).rules == other_plan.on(day).rules

  later_amendments_change_no_minimum(plan.calendar, history, other_history, day)
}

proof fn later_amendments_change_no_minimum(
  days: Calendar,
  history: History,
  other: History,
  day: Int,
) {
  require history.agrees_until(other, day)
  decreases day - days.first
  claim history.in_force(day) == other.in_force(day)
  claim every benefit: Benefit {
    due_minimum(days, history, benefit, day) == due_minimum(days, other, benefit, day)
  }

  if day > days.first {
    later_amendments_change_no_minimum(days, history, other, day - 1)
  }
}
