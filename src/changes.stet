// The intended changes, and a model that says how much of a difference each of them should cause.
//
// The model starts from the old shortcut as the team understands it, and makes the changes one at a
// time. It mustn't call the old module's offsets or the new ones, since it would then explain away
// any surprise in them.
import ./calendar { Rates }
import ./cases { Benefit, Kroner }
import ./described
import ./rules { Rules }
import ./schedule { Day }

// They're made in this order, and each one's effect is measured with the earlier ones in place.
pub type Change = dated_offsets | new_precedence | deduct_once | protected_minimums

// What one benefit should pay in one month under the shortcut, and then after each change.
pub data Stages { shortcut: Kroner, after: [Kroner; Change.all.size] }

pub spec fn Stages.effect_of(self, change: Change) -> Int {
  match change {
    :dated_offsets => @after[0] - @shortcut
    :new_precedence => @after[1] - @after[0]
    :deduct_once => @after[2] - @after[1]
    :protected_minimums => @after[3] - @after[2]
  }
}

pub spec fn Stages.after_all(self) -> Int { @after[Change.all.size - 1] }

const old_order: [Benefit; 5] = [:sickness, :parental, :unemployment, :work_assessment, :disability]

pub spec fn Stages.are_as_described(self, days: [Day], benefit: Benefit) -> Bool {
  @shortcut == described.by_shortcut(days.map(day => day.rates), benefit) and every change: Change {
    @after[Int(change)] == described_after(change, days, benefit)
  }
}

spec fn order_on(day: Day) -> List<Benefit> { day.rules.precedence.map(rule => rule.benefit) }

spec fn described_after(change: Change, days: [Day], benefit: Benefit) -> Int {
  match change {
    :dated_offsets => days.sum(day => described.by_date(day.rates, benefit, Benefit.all))
    :new_precedence => days.sum(day => described.by_date(day.rates, benefit, order_on(day)))
    :deduct_once =>
      days.sum(day => described.deducted_once(day.rates, benefit, day.rules.precedence, false))
    :protected_minimums =>
      days.sum(day => described.deducted_once(day.rates, benefit, day.rules.precedence, true))
  }
}

// `days` are the case's days in the month, each with its own rules.
pub fn stages(days: [Day], benefit: Benefit) -> Stages {
  claim result.are_as_described(days, benefit)

  var after: [Kroner; Change.all.size] = [0; Change.all.size]
  for at, change in Change.all { after[at] = paid_after(change, days, benefit) }
  Stages { shortcut: by_whole_month(days.map(day => day.rates), benefit), after }
}

fn paid_after(change: Change, days: [Day], benefit: Benefit) -> Kroner {
  claim result == described_after(change, days, benefit)

  match change {
    :dated_offsets => days.sum(day => less_all_earlier_rates(day.rates, benefit, old_order))
    :new_precedence => days.sum(day => less_rates_that_precede(day, benefit))
    :deduct_once =>
      days.sum(day => less_unused_income(day.rates, benefit, day.rules, has_minimums: false))
    :protected_minimums =>
      days.sum(day => less_unused_income(day.rates, benefit, day.rules, has_minimums: true))
  }
}

// A benefit that isn't awarded has nothing to pay or to deduct.
fn rate_of(day: Rates, benefit: Benefit) -> Int { day.get(benefit) else 0 }

fn earlier_than(benefit: Benefit, order: [Benefit]) -> [Benefit] {
  order[..order.find(benefit) else panic("an order lists every benefit")]
}

fn by_whole_month(days: [Rates], benefit: Benefit) -> Kroner {
  claim result == described.by_shortcut(days, benefit)

  var daily_income = 0
  earlier = earlier_than(benefit, old_order)
  for at, source in earlier {
    invariant daily_income == earlier[..at].sum(one => described.first_rate(days, one))

    if days.first_where(day => day.get(source) is not none) is some(first_day) {
      daily_income += rate_of(first_day, source)
    }
  }

  rates = days.filter_map(day => day.get(benefit))
  max(rates.sum() - daily_income * rates.size, 0)
}

fn less_all_earlier_rates(day: Rates, benefit: Benefit, order: [Benefit]) -> Kroner {
  claim result == described.by_date(day, benefit, order)

  max(rate_of(day, benefit) - earlier_than(benefit, order).sum(source => rate_of(day, source)), 0)
}

// The same, in the day's own order. It reads the rules, since listing that order for each day is
// slow.
fn less_rates_that_precede(day: Day, benefit: Benefit) -> Kroner {
  claim result == described.by_date(day.rates, benefit, order_on(day))

  precedence = day.rules.precedence
  at = precedence.find_where(rule => rule.benefit == benefit)
    else panic("the rules list every benefit")
  income = precedence[..at].sum(rule => rate_of(day.rates, rule.benefit))
  max(rate_of(day.rates, benefit) - income, 0)
}

fn less_unused_income(day: Rates, benefit: Benefit, rules: Rules, has_minimums: Bool) -> Kroner {
  claim result == described.deducted_once(day, benefit, rules.precedence, has_minimums)

  var unused_income = 0
  for at, rule in rules.precedence {
    invariant unused_income == described.unused_income(day, rules.precedence[..at], has_minimums)

    rate = rate_of(day, rule.benefit)
    exposed = if has_minimums { max(rate - rule.daily_minimum, 0) } else { rate }
    offset = min(exposed, unused_income)
    if rule.benefit == benefit { return rate - offset }
    unused_income = (unused_income - offset) + (exposed - offset)
  }

  panic("the rules list every benefit")
}

// A change that alters nothing mustn't lend its approval to a reduction that has another cause.
pub proof fn idle_changes_are_worth_nothing(model: Stages, days: [Day], benefit: Benefit) {
  require model.are_as_described(days, benefit)
  claim if every day in days { order_on(day) == Benefit.all } {
    model.effect_of(:new_precedence) == 0
  }

  claim if every day in days {
    every rule in day.rules.precedence { rule.daily_minimum == 0 }
  } {
    model.effect_of(:protected_minimums) == 0
  }

  prove every day in days {
    if every rule in day.rules.precedence { rule.daily_minimum == 0 } {
      described.deducted_once(day.rates, benefit, day.rules.precedence, true)
        == described.deducted_once(day.rates, benefit, day.rules.precedence, false)
    }
  } by {
    described.minimums_of_zero_change_nothing(day.rates, benefit, day.rules.precedence)
  }
}

// No reduction is ever put down to deducting income once.
pub proof fn deducting_once_never_lowers(model: Stages, days: [Day], benefit: Benefit) {
  require model.are_as_described(days, benefit)
  claim model.effect_of(:deduct_once) >= 0

  prove every day in days {
    described.by_date(day.rates, benefit, order_on(day))
      <= described.deducted_once(day.rates, benefit, day.rules.precedence, false)
  } by {
    described.once_is_no_more_than_in_full(day.rates, benefit, day.rules.precedence)
  }
}
