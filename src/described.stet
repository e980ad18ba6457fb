// What README.md says that the shortcut and each change pay, for the claims in changes.stet.
// Nothing here may be shared with that code, or one slip would change both.
import ./calendar { Rates }
import ./cases { Benefit }
import ./rules { Rule }

pub spec fn rate(day: Rates, benefit: Benefit) -> Int { day.get(benefit) else 0 }

pub spec fn first_rate(days: [Rates], benefit: Benefit) -> Int {
  at = days.find_where(day => day.get(benefit) is not none) else return 0
  rate(days[at], benefit)
}

// Each earlier benefit is deducted at its first rate in the month, for each day that this one has.
// The old order is the one that the benefits are declared in.
pub spec fn by_shortcut(days: [Rates], benefit: Benefit) -> Int {
  daily_income = Benefit.all[..Int(benefit)].sum(source => first_rate(days, source))
  day_count = days.count(day => day.get(benefit) is not none)
  max(days.sum(day => rate(day, benefit)) - daily_income * day_count, 0)
}

// Each earlier benefit is deducted in full, at this day's rate.
pub spec fn by_date(day: Rates, benefit: Benefit, order: [Benefit]) -> Int {
  at = order.find(benefit) else return 0
  max(rate(day, benefit) - order[..at].sum(source => rate(day, source)), 0)
}

// The part of the rate that can be reduced, and that can count as income.
pub spec fn unprotected(day: Rates, rule: Rule, has_minimums: Bool) -> Int {
  rate(day, rule.benefit)
    - if has_minimums { min(rate(day, rule.benefit), rule.daily_minimum) } else { 0 }
}

// The income that these benefits leave to deduct. Each one cancels what came before it, krone for
// krone, so what's left is what the larger of the two has over.
pub spec fn unused_income(day: Rates, earlier: [Rule], has_minimums: Bool) -> Int {
  last = earlier.last() else return 0
  (
    unused_income(day, earlier[..earlier.size - 1], has_minimums)
      - unprotected(day, last, has_minimums)
  ).abs()
}

// Only income that no earlier benefit has used up is deducted.
pub spec fn deducted_once(
  day: Rates,
  benefit: Benefit,
  precedence: [Rule],
  has_minimums: Bool,
) -> Int {
  at = precedence.find_where(rule => rule.benefit == benefit) else return 0
  rate(day, benefit) - min(
    unprotected(day, precedence[at], has_minimums),
    unused_income(day, precedence[..at], has_minimums),
  )
}

pub proof fn minimums_of_zero_change_nothing(day: Rates, benefit: Benefit, precedence: [Rule]) {
  require every rule in precedence { rule.daily_minimum == 0 }
  claim deducted_once(day, benefit, precedence, true)
    == deducted_once(day, benefit, precedence, false)

  prove every at in 0..=precedence.size {
    unused_income(day, precedence[..at], true) == unused_income(day, precedence[..at], false)
  }
}

pub proof fn once_is_no_more_than_in_full(day: Rates, benefit: Benefit, precedence: [Rule]) {
  spec order = precedence.map(rule => rule.benefit)
  claim by_date(day, benefit, order) <= deducted_once(day, benefit, precedence, false)

  prove every at in 0..=precedence.size {
    unused_income(day, precedence[..at], false) <= order[..at].sum(source => rate(day, source))
  }
}
