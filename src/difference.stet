// Splits the difference in one benefit's monthly payment by cause, and decides whether it passes.
import time { YearMonth }
import ./approvals { Approval, Cover, Movement, best_cover }
import ./cases { Benefit, Kroner }
import ./changes { Change, Stages }

// What no change explains is put down to the side that strayed from the model. The two sides are
// kept apart so that they can't cancel out.
pub type Cause = intended(Change) | old_module | new_calculation

pub data Part { cause: Cause, amount: Movement, cover: Cover? }

pub fn Part.approved(self) -> Movement { @cover?.amount else 0 }

pub type Difference {
  pub readonly old_amount: Kroner,
  pub readonly new_amount: Kroner,
  pub readonly parts: List<Part>,
}
  // Every krone of the difference has a cause.
  claim @parts.sum(part => part.amount) == @new_amount - @old_amount

  // An approval never covers more than there is, nor anything but an intended change.
  claim every part in @parts {
    0 <= part.approved() <= part.amount or part.amount <= part.approved() <= 0
  }
  claim every part in @parts { part.cover is none or part.cause is :intended(_) }

  // Every approved amount names a reference with a letter or a digit in it.
  claim every part in @parts {
    if part.cover is some(cover) {
      any byte in cover.reference.bytes { byte is '0'..='9' | 'A'..='Z' | 'a'..='z' }
    }
  }

// Each cause has one part, which is just its own step on the way from the old amount to the new. A
// change's part is covered by the best approval that there is for it, this month and this benefit.
pub spec fn Difference.follows(
  self,
  month: YearMonth,
  benefit: Benefit,
  model: Stages,
  listed: [Approval],
) -> Bool {
  causes: [Cause] = [
    :old_module,
    :intended(:dated_offsets),
    :intended(:new_precedence),
    :intended(:deduct_once),
    :intended(:protected_minimums),
    :new_calculation,
  ]
  @parts.map(part => part.cause) == causes and every part in @parts {
    match part.cause {
      :old_module => part.amount == model.shortcut - @old_amount
      :intended(change) => part.amount == model.effect_of(change)
        and part.cover == best_cover(listed, change, month, benefit, part.amount)
      :new_calculation => part.amount == @new_amount - model.after_all()
    }
  }
}

pub fn Difference.new(
  month: YearMonth,
  benefit: Benefit,
  old_amount: Kroner,
  new_amount: Kroner,
  model: Stages,
  listed: [Approval],
) -> Difference {
  claim result.old_amount == old_amount and result.new_amount == new_amount
  claim result.follows(month, benefit, model, listed)

  var parts: List<Part> = [
    Part { cause: :old_module, amount: model.shortcut - old_amount, cover: none },
  ]
  var before = model.shortcut
  for at, change in Change.all {
    amount = model.after[at] - before
    parts.push(Part {
      cause: :intended(change),
      amount,
      cover: best_cover(listed, change, month, benefit, amount),
    })

    before = model.after[at]
  }

  parts.push(Part { cause: :new_calculation, amount: new_amount - before, cover: none })
  Difference { old_amount, new_amount, parts }
}

pub table Verdict | label: Str {
  same            | "same"
  approved        | "approved"
  review          | "review"  // The person gets more than the approved changes account for.
  failed          | "FAILED"
}

pub fn Difference.verdict(self) -> Verdict {
  // A reduction only passes if approved changes account for all of it, to the krone.
  claim if result != :failed and @new_amount < @old_amount {
    @new_amount == @old_amount + @parts.sum(part => part.approved())
  }

  // Nobody passes with less than the approved changes promise, even if their payment rose.
  claim if result != :failed {
    @new_amount >= @old_amount + @parts.sum(part => part.approved())
  }

  // What's fully approved passes, and nothing else passes without a flag.
  claim (result is :same | :approved) == every part in @parts { part.approved() == part.amount }
  claim if result == :same { @new_amount == @old_amount }

  if @parts.all(part => part.amount == 0) { return :same }
  if @parts.all(part => part.amount == part.approved()) { return :approved }
  if @new_amount < @old_amount or @parts.any(part => part.amount < part.approved()) {
    return :failed
  }

  :review
}

// If nobody approved lowering a benefit in a month, it can't fall by a single krone and pass.
pub proof fn no_reduction_passes_without_approval(
  month: YearMonth,
  benefit: Benefit,
  old_amount: Kroner,
  new_amount: Kroner,
  model: Stages,
  listed: [Approval],
) {
  require new_amount < old_amount
  require every one in listed {
    one.may == :raise or not one.benefits.has(benefit) or not one.has_month(month)
  }

  claim Difference(month, benefit, old_amount, new_amount, model, listed).verdict() == :failed
}

// This reads the list for itself, so that a slip in `covers` or `best_cover` can't reach it.
pub spec fn is_approved(
  listed: [Approval],
  change: Change,
  month: YearMonth,
  benefit: Benefit,
  effect: Int,
) -> Bool {
  effect == 0 or any one in listed {
    one.change == change
      and (if one.from_month is some(first) { first.months_until(month) >= 0 })
      and (if one.to_month is some(last) { month.months_until(last) >= 0 })
      and one.benefits.has(benefit)
      and (if effect < 0 { one.may == :lower } else { one.may == :raise })
      and if one.up_to is some(limit) { effect.abs() <= limit }
  }
}

// Neither side strays from the model, and the whole effect of each change is approved.
pub spec fn Difference.is_accounted_for(
  self,
  month: YearMonth,
  benefit: Benefit,
  model: Stages,
  listed: [Approval],
) -> Bool {
  @old_amount == model.shortcut and @new_amount == model.after_all() and every change: Change {
    is_approved(listed, change, month, benefit, model.effect_of(change))
  }
}

// Either side strays from the model at the person's cost, or a change takes more than is approved.
pub spec fn Difference.has_unapproved_loss(
  self,
  month: YearMonth,
  benefit: Benefit,
  model: Stages,
  listed: [Approval],
) -> Bool {
  @old_amount > model.shortcut or @new_amount < model.after_all() or any change: Change {
    model.effect_of(change) < 0
      and not is_approved(listed, change, month, benefit, model.effect_of(change))
  }
}

// Says exactly which payments fail, and which pass without a flag, with no mention of parts.
pub proof fn verdict_follows_the_list(
  difference: Difference,
  month: YearMonth,
  benefit: Benefit,
  model: Stages,
  listed: [Approval],
) {
  require difference.follows(month, benefit, model, listed)

  spec is_clear = difference.is_accounted_for(month, benefit, model, listed)
  claim (difference.verdict() is :same | :approved) == is_clear
  claim (difference.verdict() == :failed)
    == (difference.new_amount < difference.old_amount and not is_clear
      or difference.has_unapproved_loss(month, benefit, model, listed))
}
