import ./amendments { Amendment }
import ./cases { Awards }
import ./changes { Change }
import ./difference { Part, Verdict }
import ./helpers {
  DrawnAmendment, DrawnAward, DrawnRules, award, date, drawn_amendments, drawn_awards, history_of,
  month, sample_rules,
}
import ./old_system { OldPayment, OldSystem, OldSystemError }
import ./rules

fn everything_approved() -> List<Approval> {
  Change.all.flat_map(change => approvals.Direction.all.map(may => {
    Approval { reference: "all", change, may, benefits: Benefit.all, up_to: none }
  }))
}

fn outcome_of(awards: Awards) -> Outcome {
  examine(Case { name: "Kari", awards }, history_of(sample_rules()), everything_approved())
}

fn verdicts(outcome: Outcome) -> List<Verdict> { outcome.rows.map(row => row.difference.verdict()) }

test "no approval covers the old module's December exception" {
  outcome = outcome_of([
    award(:parental, "2026-11-01", "2027-01-31"),
    award(:sickness, "2026-11-01", "2027-01-31", degree: 50),
  ])

  expect verdicts(outcome) == [:same, :same, :same, :failed, :same, :same]
  expect outcome.rows[3].month == month("2026-12") and outcome.rows[3].benefit == :parental
  expect outcome.rows[3].difference.parts.filter(part => part.amount != 0)
    == [Part { cause: :old_module, amount: -31 * 250, cover: none }]
  expect not passes([outcome_of([award(:parental, "2026-11-01", "2026-11-01")]), outcome])
}

test "a payment that only the old module makes is compared with nothing" {
  OldSystem.monthly_payments.answer_next(:ok([
    OldPayment { month: month("2025-01"), benefit: :disability, amount: 1 },
    OldPayment { month: month("2026-11"), benefit: :parental, amount: 0 },
  ]))
  expect verdicts(outcome_of([award(:parental, "2026-11-01", "2026-11-30")])) == [:failed, :review]
}

test "an increase that nothing accounts for passes, however large" {
  OldSystem.monthly_payments.answer_next(:ok([
    OldPayment { month: month("2026-03"), benefit: :sickness, amount: 0 },
  ]))
  outcome = outcome_of([award(:sickness, "2026-03-01", "2026-03-31")])
  expect verdicts(outcome) == [:review] and outcome.rows[0].difference.new_amount == 31_000
  expect passes([outcome])
}

// Which of a case's payments to leave out, by their places in its comparison.
type Place = Int where 0 <= it <= 7

test "whichever payments are left out, the first in the comparison is named" (
  first: DrawnAward,
  more: List<DrawnAward>,
  place: Place,
  other_places: List<Place>,
) {
  awards = drawn_awards("2026-11-20", first, more)
  whole = outcome_of(awards).rows.map(row => {
    OldPayment { month: row.month, benefit: row.benefit, amount: row.difference.old_amount }
  })

  left_out = ([place] + other_places).map(at => at % whole.size).sorted().map(at => whole[at])
  OldSystem.monthly_payments.answer_next(:ok(whole.filter(one => not left_out.has(one)).reversed()))
  message = "it listed no payment for {left_out[0].month} {left_out[0].benefit.name}"
  expect outcome_of(awards) fails OldSystemError { message }
}

test "outside December, a list that approves everything leaves nothing over" (
  first: DrawnAward,
  more: List<DrawnAward>,
  drawn: DrawnRules,
  later: List<DrawnAmendment>,
) {
  one = Case { name: "Kari", awards: drawn_awards("2026-08-15", first, more) }
  history = history_of(drawn.rules(), drawn_amendments("2026-08-15", later))
  outcome = examine(one, history, everything_approved())
  expect verdicts(outcome).all(verdict => verdict is :same | :approved)
  expect passes([outcome])
}

test "with an empty list, a case that loses money in any month fails" (
  first: DrawnAward,
  more: List<DrawnAward>,
  drawn: DrawnRules,
) {
  awards = drawn_awards("2026-11-01", first, more)
  outcome = examine(Case { name: "Kari", awards }, history_of(drawn.rules()), [])
  new_payments = totals.monthly_payments(outcome.segments)
  if old_system.monthly_payments(awards).any((key, amount) => new_payments[key] < amount) {
    expect not passes([outcome])
  }
}

// Work assessment pays 745 a day, and comes before unemployment's 620 from the 11th.
test "each change is measured with each day's rules, and an amendment approves nothing" {
  old_order = rules.Rules {
    precedence: Benefit.all.map(benefit => rules.Rule { benefit, daily_minimum: 200 }),
  }

  amendment = Amendment { from: date("2026-06-11"), rules: sample_rules() }
  awards = [
    award(:unemployment, "2026-06-01", "2026-06-30"),
    award(:work_assessment, "2026-06-01", "2026-06-30"),
  ]

  outcome = examine(Case { name: "Kari", awards }, history_of(old_order, [amendment]), [])
  expect outcome.rows.map(row => row.difference.parts.map(part => part.amount))
    == [[0, 0, -20 * 620, 0, 20 * 125, 0], [0, 0, 20 * 620, 0, 10 * 200, 0]]
  expect verdicts(outcome) == [:failed, :review]
}

test "a month has its own payments, even those that only the old module lists" {
  OldSystem.monthly_payments.answer_next(:ok([
    OldPayment { month: month("2025-11"), benefit: :disability, amount: 1 },
    OldPayment { month: month("2026-11"), benefit: :parental, amount: 24_000 },
    OldPayment { month: month("2026-12"), benefit: :parental, amount: 800 },
  ]))
  outcome = outcome_of([award(:parental, "2026-11-01", "2026-12-01")])
  expect outcome.in_month(month("2026-11")).rows == [outcome.rows[1]]
  expect outcome.in_month(month("2025-11"))
    == Outcome { name: "Kari", segments: [], rows: [outcome.rows[0]] }
  expect outcome.has_payment_in(month("2025-11")) and not outcome.has_payment_in(month("2025-12"))
}
