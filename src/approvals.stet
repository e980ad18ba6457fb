// The list of approved changes.
import json { Json }
import time { YearMonth }
import ./cases { Benefit, Kroner }
import ./changes { Change }

pub type Direction = raise | lower

// Names the decision behind an approval. Many other characters can't be seen when they're printed.
pub type Reference = Text
  where it.bytes.any(byte => byte.is_digit() or byte.is_letter()),
    "needs at least one digit 0 to 9 or letter A to Z"

// Lets a change move these benefits' payments one way. `up_to` limits that for each benefit in each
// month of a case. Both `from_month` and `to_month` are included, and an end that's none is open.
pub data Approval {
  reference: Reference,
  change: Change,
  may: Direction,
  benefits: List<Benefit>,
  up_to: Kroner?,
  from_month: YearMonth? = none,
  to_month: YearMonth? = none,
} where are_in_order(from_month, to_month), "to_month can't be before from_month"

fn are_in_order(from_month: YearMonth?, to_month: YearMonth?) -> Bool {
  not (from_month is some(first) and to_month is some(last) and last < first)
}

// An empty cell is exported as null, which mustn't pass for "no limit" or for an open end.
pub Approval is Json { null_is_none = false }

pub data ApprovalFile { approved: List<Approval> }

pub ApprovalFile is Json

// An amount by which a payment moves, which is negative if it falls.
pub type Movement = Int where it > Int.min_value()

pub spec fn Approval.has_month(self, month: YearMonth) -> Bool {
  (if @from_month is some(first) { first <= month })
    and if @to_month is some(last) { month <= last }
}

// Returns how many kroner of a change's effect on a benefit's payment in a month this approval
// covers.
pub fn Approval.covers(
  self,
  change: Change,
  month: YearMonth,
  benefit: Benefit,
  effect: Movement,
) -> Kroner {
  claim result <= effect.abs()
  claim if @up_to is some(limit) { result <= limit }
  claim if not @has_month(month) { result == 0 }
  claim if result > 0 {
    @change == change and @benefits.has(benefit) and (@may == :lower) == (effect < 0)
  }

  // Where it applies, only its limit keeps it from covering the whole effect.
  claim if @change == change
      and @has_month(month)
      and @benefits.has(benefit)
      and (@may == :lower) == (effect < 0) {
    result == effect.abs() or result == @up_to
  }

  direction: Direction = if effect < 0 { :lower } else { :raise }
  if @change != change or @may != direction or not @benefits.has(benefit) { return 0 }
  if @from_month is some(first) and month < first { return 0 }
  if @to_month is some(last) and month > last { return 0 }
  if @up_to is some(limit) { min(effect.abs(), limit) } else { effect.abs() }
}

// The part of an effect that's approved, with the effect's sign.
pub data Cover { reference: Reference, amount: Movement }

// Limits don't add up: only the approval that covers the most counts, and the first of equals.
pub fn best_cover(
  approvals: [Approval],
  change: Change,
  month: YearMonth,
  benefit: Benefit,
  effect: Movement,
) -> Cover? {
  claim (result is none)
    == every one in approvals { one.covers(change, month, benefit, effect) == 0 }
  claim if result is some(cover) {
    (0 < cover.amount <= effect or effect <= cover.amount < 0)
      and (every one in approvals {
        one.covers(change, month, benefit, effect) <= cover.amount.abs()
      })
      and any one in approvals {
        one.reference == cover.reference
          and one.covers(change, month, benefit, effect) == cover.amount.abs()
      }
  }

  best = try approvals.min_by(one => -one.covers(change, month, benefit, effect))
  covered = best.covers(change, month, benefit, effect)
  if covered == 0 { return none }
  Cover { reference: best.reference, amount: if effect < 0 { -covered } else { covered } }
}
