// What each change is worth to a payment, and the verdict that follows.
import server/scenarios { CommandResult }
import ../cases { Benefit, Kroner }
import ../main { Files }
import ../rules { Rule }
import ../written { approval_json, award_json, case_json, rules_json, with_fields }
import ./samples { dates_raise_parental, half_sick, old_order }

// The old order, with a minimum for each benefit in turn.
fn with_minimums(minimums: [Kroner; 5]) -> Text {
  rules_json(Benefit.all.map(benefit => Rule { benefit, daily_minimum: minimums[Int(benefit)] }))
}

test "a raise over its limit is for review, and the first of the best approvals is named"
    with scenarios {
  ola = case_json("Ola", [
    half_sick("2026-03-01", "2026-03-10"),
    with_fields(award_json("parental", "2026-03-01", "2026-03-10"), `"degree": 50`),
    award_json("unemployment", "2026-03-01", "2026-03-10"),
  ])
  listed = [("V-1", 3000), ("V-2", 5000), ("V-3", 5000)].map(((reference, limit)) => {
    approval = approval_json(reference, "deduct_once", "raise", ["unemployment"])
    with_fields(approval, "\"up_to\": {limit}")
  })

  expect Files([ola], old_order(), listed).run() == CommandResult {
    stdout: """
      == Ola

      From        To          Days  Benefit       Rate  Paid  Total  Offsets a day
      2026-03-01  2026-03-10    10  sickness       500   500  5,000
                                    parental       400     0      0  400 for sickness
                                    unemployment   620   520  5,200  100 for sickness

      Month    Benefit         Old    New  Difference  Verdict
      2026-03  sickness      5,000  5,000           0  same
      2026-03  parental          0      0           0  same
      2026-03  unemployment      0  5,200      +5,200  review
                                               +5,000    deduct_once, approved by V-2
                                                 +200    NOT APPROVED: deduct_once, over the limit of V-2

      review: 2026-03 unemployment: Ola
      The comparison passed. Monthly payments: 2 same, 0 approved, 1 review, 0 failed.

      """,
  }
}

test "a payment that stays the same fails if a change that isn't approved takes a raise back"
    with scenarios {
  benefits = ["sickness", "parental", "unemployment"]
  liv = case_json("Liv", benefits.map(one => award_json(one, "2026-03-01", "2026-03-10")))
  listed = [
    approval_json("V-1", "deduct_once", "raise", ["unemployment"]),
    approval_json("V-2", "protected_minimums", "raise", ["parental"]),
  ]
  expect Files([liv], with_minimums([0, 800, 0, 0, 0]), listed).run() == CommandResult {
    exit_code: 1,
    stdout: """
      == Liv

      From        To          Days  Benefit        Rate   Paid   Total  Offsets a day
      2026-03-01  2026-03-10    10  sickness      1,000  1,000  10,000
                                    parental        800    800   8,000
                                    unemployment    620      0       0  620 for sickness

      Month    Benefit          Old     New  Difference  Verdict
      2026-03  sickness      10,000  10,000           0  same
      2026-03  parental           0   8,000      +8,000  approved
                                                 +8,000    protected_minimums, approved by V-2
      2026-03  unemployment       0       0           0  FAILED
                                                 +4,200    deduct_once, approved by V-1
                                                 -4,200    NOT APPROVED: protected_minimums

      FAILED: 2026-03 unemployment: Liv
      The comparison FAILED. Monthly payments: 1 same, 1 approved, 0 review, 1 failed.

      """,
  }
}

test "a December payment can rise and still fail" with scenarios {
  sofie = case_json("Sofie", [
    award_json("parental", "2026-12-01", "2026-12-31"),
    half_sick("2026-12-27", "2026-12-31"),
  ])
  expect Files([sofie], old_order(), [dates_raise_parental]).run() == CommandResult {
    exit_code: 1,
    stdout: """
      == Sofie

      From        To          Days  Benefit   Rate  Paid   Total  Offsets a day
      2026-12-01  2026-12-26    26  parental   800   800  20,800
      2026-12-27  2026-12-31     5  sickness   500   500   2,500
                                    parental   800   300   1,500  500 for sickness

      Month    Benefit      Old     New  Difference  Verdict
      2026-12  sickness   2,500   2,500           0  same
      2026-12  parental  17,050  22,300      +5,250  FAILED
                                             -7,750    UNEXPLAINED: the old module departs from the known shortcut
                                            +13,000    dated_offsets, approved by V-1

      FAILED: 2026-12 parental: Sofie
      The comparison FAILED. Monthly payments: 1 same, 0 approved, 0 review, 1 failed.

      """,
  }
}

test "a minimum shields later benefits, and doesn't top up a lower rate" with scenarios {
  nils = case_json("Nils", [
    with_fields(award_json("sickness", "2026-09-10", "2026-09-19"), `"degree": 60`),
    award_json("unemployment", "2026-09-10", "2026-09-19"),
    with_fields(award_json("parental", "2026-09-25", "2026-09-26"), `"degree": 50`),
  ])
  listed = [
    approval_json("V-1", "dated_offsets", "raise", ["parental", "unemployment"]),
    approval_json("V-2", "protected_minimums", "raise", ["unemployment"]),
  ]
  expect Files([nils], with_minimums([600, 500, 0, 0, 0]), listed).run() == CommandResult {
    stdout: """
      == Nils

      From        To          Days  Benefit       Rate  Paid  Total  Offsets a day
      2026-09-10  2026-09-14     5  sickness       600   600  3,000
                                    unemployment   620   620  3,100
      2026-09-15  2026-09-19     5  sickness       600   600  3,000
                                    unemployment   650   650  3,250
      2026-09-20  2026-09-24     5  no benefit
      2026-09-25  2026-09-26     2  parental       400   400    800

      Month    Benefit         Old    New  Difference  Verdict
      2026-09  sickness      6,000  6,000           0  same
      2026-09  parental          0    800        +800  approved
                                                 +800    dated_offsets, approved by V-1
      2026-09  unemployment      0  6,350      +6,350  approved
                                                 +350    dated_offsets, approved by V-1
                                               +6,000    protected_minimums, approved by V-2

      The comparison passed. Monthly payments: 1 same, 2 approved, 0 review, 0 failed.

      """,
  }
}
