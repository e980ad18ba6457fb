// One set of the new rules: the benefits' precedence and protected minimums.
import ./calendar { Rates }
import ./cases { Benefit, Kroner }
import ./offsets { Entitlement }

pub data Rule { benefit: Benefit, daily_minimum: Kroner }

// A benefit is reduced by those that come before it.
pub data Rules { precedence: List<Rule> } where lists_each_benefit_once(precedence)

fn lists_each_benefit_once(precedence: [Rule]) -> Bool {
  Benefit.all.all(benefit => precedence.count(rule => rule.benefit == benefit) == 1)
}

// What to tell the user if `Rules.of` returns none.
pub const bad_precedence = "the precedence has to list each benefit exactly once"

pub fn Rules.of(take precedence: List<Rule>) -> Rules? {
  claim (result is not none) == lists_each_benefit_once(precedence)
  claim if result is some(rules) { rules.precedence == precedence }

  if lists_each_benefit_once(precedence) { Rules { precedence } } else { none }
}

pub spec fn listed_minimum(precedence: [Rule], benefit: Benefit) -> Int {
  at = precedence.find_where(rule => rule.benefit == benefit) else return 0
  precedence[at].daily_minimum
}

pub proof fn each_rule_gives_its_minimum(rules: Rules) {
  claim every rule in rules.precedence {
    listed_minimum(rules.precedence, rule.benefit) == rule.daily_minimum
  }

  claim every benefit: Benefit {
    any rule in rules.precedence { rule.benefit == benefit }
  }
}

pub fn Rules.minimum_of(self, benefit: Benefit) -> Kroner {
  claim result == listed_minimum(@precedence, benefit)

  found = @precedence.first_where(rule => rule.benefit == benefit)
    else panic("the rules list every benefit")
  found.daily_minimum
}

// Returns the benefits that are awarded on a day with these rates, in order of precedence.
pub fn Rules.entitlements(self, rates: Rates) -> List<Entitlement> {
  claim result.map(one => Rule { benefit: one.benefit, daily_minimum: one.minimum })
    == @precedence.filter(rule => rates.get(rule.benefit) is not none)
  claim every one in result { rates.get(one.benefit) == one.rate }

  // Whatever the rules file says, no awarded benefit is left out or paid twice.
  claim every benefit: Benefit {
    result.count(one => one.benefit == benefit) == if rates.get(benefit) is none { 0 } else { 1 }
  }

  prove every benefit: Benefit { @precedence.count(rule => rule.benefit == benefit) == 1 }

  @precedence.filter_map(rule => Entitlement {
    benefit: rule.benefit,
    rate: try rates.get(rule.benefit),
    minimum: rule.daily_minimum,
  })
}
