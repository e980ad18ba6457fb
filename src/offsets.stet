// Offsets one day's benefits against each other, krone for krone.
import ./cases { Benefit, Kroner }
import ./old_system { DailyRate }

// What a benefit would pay on a day if there were no others.
pub data Entitlement { benefit: Benefit, rate: DailyRate, minimum: Kroner }

// The minimum limits offsets. It doesn't top up a rate that's already below it.
pub fn Entitlement.protected(self) -> DailyRate {
  claim result == if @rate < @minimum { @rate } else { @minimum }

  min(@rate, @minimum)
}

// `source` and `target` are positions in the day's entitlements.
pub data Offset { source: Size, target: Size, amount: DailyRate }

// One day's payments. `paid` has an amount for each of the entitlements, in order of precedence.
pub type Settlement {
  pub readonly entitlements: List<Entitlement>,
  pub readonly paid: List<DailyRate>,
  pub readonly offsets: List<Offset>,
}
  claim @paid.size == @entitlements.size

  // A benefit is only reduced by one that comes before it, and each krone that it loses is listed.
  claim every offset in @offsets { offset.source < offset.target < @paid.size }
  claim every at in 0..@paid.size {
    @paid[at] == @entitlements[at].rate - taken_from(@offsets, at)
  }

  // No offset takes a payment below its protected minimum.
  claim every at in 0..@paid.size {
    @paid[at] >= @entitlements[at].minimum or @paid[at] == @entitlements[at].rate
  }

  // The same income is never deducted twice, and nor is any that's protected or isn't paid.
  claim every at in 0..@paid.size {
    charged_to(@offsets, at) <= @paid[at] - @entitlements[at].protected()
  }

  // No offset is missed: a payment only stays above its minimum if all earlier income is used up.
  claim every target in 0..@paid.size {
    every source in 0..target {
      @paid[target] == @entitlements[target].protected()
        or charged_to(@offsets, source) == @paid[source] - @entitlements[source].protected()
    }
  }

pub spec fn Settlement.paid_to(self, benefit: Benefit) -> Int { @paid_among(@paid.size, benefit) }

// What the first `count` payments give to the benefit.
pub spec fn Settlement.paid_among(self, count: Int, benefit: Benefit) -> Int {
  range_list(0, min(count, @paid.size))
    .sum(at => if @entitlements[at].benefit == benefit { @paid[at] } else { 0 })
}

pub spec fn Settlement.lists(self, benefit: Benefit) -> Bool {
  any one in @entitlements { one.benefit == benefit }
}

spec fn taken_from(offsets: [Offset], target: Int) -> Int {
  offsets.sum(offset => if offset.target == target { offset.amount } else { 0 })
}

spec fn charged_to(offsets: [Offset], source: Int) -> Int {
  offsets.sum(offset => if offset.source == source { offset.amount } else { 0 })
}

// The income that's left to deduct once these benefits have been settled.
spec fn leftover(entitlements: [Entitlement]) -> Int {
  last = entitlements.last() else return 0
  (leftover(entitlements[..entitlements.size - 1]) - (last.rate - last.protected())).abs()
}

// Each krone of offset cancels two: one of income, and one of the benefit that it reduces.
spec fn twice_the_total(entitlements: [Entitlement]) -> Int {
  entitlements.sum(one => one.rate + one.protected()) + leftover(entitlements)
}

// The entitlements have to be in order of precedence.
pub fn settle(entitlements: [Entitlement]) -> Settlement {
  claim result.entitlements == entitlements
  claim 2 * result.paid.sum() == twice_the_total(entitlements)

  var paid = List<DailyRate>(), offsets = List<Offset>()
  var unused_income = List<DailyRate>()
  for target, entitlement in entitlements {
    invariant paid.size == target and unused_income.size == target
    invariant unused_income.sum() == leftover(entitlements[..target])
    invariant 2 * paid.sum() == twice_the_total(entitlements[..target])
    invariant every offset in offsets { offset.source < offset.target < target }
    invariant every at in 0..target {
      paid[at] == entitlements[at].rate - taken_from(offsets, at)
        and unused_income[at] == paid[at] - entitlements[at].protected() - charged_to(offsets, at)
    }

    invariant every later in 0..target {
      every earlier in 0..later {
        paid[later] == entitlements[later].protected() or unused_income[earlier] == 0
      }
    }

    var unprotected: DailyRate = entitlement.rate - entitlement.protected()
    for source in 0..target {
      invariant unused_income.size == target
      invariant unused_income.sum() - unprotected
        == leftover(entitlements[..target]) - (entitlement.rate - entitlement.protected())
      invariant unprotected == 0 or unused_income[..source].sum() == 0
      invariant every offset in offsets { offset.source < offset.target <= target }
      invariant unprotected
        == entitlement.rate - entitlement.protected() - taken_from(offsets, target)
      invariant every at in 0..target {
        paid[at] == entitlements[at].rate - taken_from(offsets, at)
          and unused_income[at] == paid[at] - entitlements[at].protected() - charged_to(offsets, at)
      }

      invariant every later in 0..target {
        every earlier in 0..later {
          paid[later] == entitlements[later].protected() or unused_income[earlier] == 0
        }
      }

      invariant unprotected == 0 or every earlier in 0..source { unused_income[earlier] == 0 }

      amount = min(unused_income[source], unprotected)
      if amount == 0 { continue }
      unused_income[source] -= amount
      unprotected -= amount
      offsets.push(Offset { source, target, amount })
    }

    paid.push(entitlement.protected() + unprotected)
    unused_income.push(unprotected)
  }

  Settlement { entitlements, paid, offsets }
}

spec fn is_better_protected(before: [Entitlement], after: [Entitlement]) -> Bool {
  before.size == after.size and every at in 0..before.size {
    after[at].rate == before[at].rate and after[at].minimum >= before[at].minimum
  }
}

// Adding or raising a protected minimum never leaves a person with less in total.
pub proof fn minimums_never_lower_the_total(before: [Entitlement], after: [Entitlement]) {
  require is_better_protected(before, after)
  claim settle(after).paid.sum() >= settle(before).paid.sum()

  protection_bounds_the_leftover(before, after)
}

proof fn protection_bounds_the_leftover(before: [Entitlement], after: [Entitlement]) {
  require is_better_protected(before, after)
  claim (leftover(after) - leftover(before)).abs()
    <= after.sum(one => one.rate + one.protected()) - before.sum(one => one.rate + one.protected())

  if before.size > 0 {
    protection_bounds_the_leftover(before[..before.size - 1], after[..after.size - 1])
  }
}
