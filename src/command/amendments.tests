// Amendments to the rules, and the minimums that running benefits keep.
import server/scenarios { CommandResult }
import ../main { Files, refused }
import ../written { amended, amendment_json, award_json, case_json, with_fields }
import ./samples {
  both_into_april, lowers_sickness, old_order, parental_first, protecting, raises_disability,
  raises_parental, sick_for_ten_days,
}

test "two amendments on one day are refused, even if no case reaches it" with scenarios {
  rules_file = amended(old_order(), [
    amendment_json("2027-05-01", parental_first()),
    amendment_json("2026-03-16", parental_first()),
    amendment_json("2027-05-01", old_order(1)),
  ])
  expect Files([both_into_april()], rules_file, [raises_parental]).run()
    == refused("rules: two amendments are from 2027-05-01")
}

test "a minimum rises in May" with scenarios {
  ingrid = case_json(
    "Ingrid",
    ["sickness", "disability"].map(one => award_json(one, "2026-04-21", "2026-05-10")),
  )
  rules_file = amended(old_order(300), [amendment_json("2026-05-01", old_order(314))])
  expect Files([ingrid], rules_file, [raises_disability]).run() == CommandResult {
    stdout: """
      == Ingrid

      From        To          Days  Rules       Benefit      Rate   Paid   Total  Offsets a day
      2026-04-21  2026-04-30    10  original    sickness    1,000  1,000  10,000
                                                disability    712    300   3,000  412 for sickness, down to the minimum
      2026-05-01  2026-05-10    10  2026-05-01  sickness    1,000  1,000  10,000
                                                disability    745    314   3,140  431 for sickness, down to the minimum

      Month    Benefit        Old     New  Difference  Verdict
      2026-04  sickness    10,000  10,000           0  same
      2026-04  disability       0   3,000      +3,000  approved
                                               +3,000    protected_minimums, approved by V-6
      2026-05  sickness    10,000  10,000           0  same
      2026-05  disability       0   3,140      +3,140  approved
                                               +3,140    protected_minimums, approved by V-6

      The comparison passed. Monthly payments: 2 same, 2 approved, 0 review, 0 failed.

      """,
  }
}

test "a new precedence begins within a month, and its approval expires" with scenarios {
  rules_file = amended(old_order(), [amendment_json("2026-03-16", parental_first())])
  in_march = `"from_month": "2026-03", "to_month": "2026-03"`
  listed: List<Text> = [
    raises_parental.replace("V-1", "V-3"),
    with_fields(lowers_sickness("V-4", up_to: "12800"), in_march),
  ]
  expect Files([both_into_april()], rules_file, listed).run() == CommandResult {
    exit_code: 1,
    stdout: """
      == Kari

      From        To          Days  Rules       Benefit    Rate   Paid   Total  Offsets a day
      2026-03-01  2026-03-15    15  original    sickness  1,000  1,000  15,000
                                                parental    800      0       0  800 for sickness
      2026-03-16  2026-04-10    26  2026-03-16  parental    800    800  20,800
                                                sickness  1,000    200   5,200  800 for parental

      Month    Benefit      Old     New  Difference  Verdict
      2026-03  sickness  31,000  18,200     -12,800  approved
                                            -12,800    new_precedence, approved by V-4
      2026-03  parental       0  12,800     +12,800  approved
                                            +12,800    new_precedence, approved by V-3
      2026-04  sickness  10,000   2,000      -8,000  FAILED
                                             -8,000    NOT APPROVED: new_precedence
      2026-04  parental       0   8,000      +8,000  approved
                                             +8,000    new_precedence, approved by V-3

      FAILED: 2026-04 sickness: Kari
      The comparison FAILED. Monthly payments: 0 same, 3 approved, 0 review, 1 failed.

      """,
  }
}

test "a timeline names its rules even if no amendment reaches it" with scenarios {
  rules_file = amended(old_order(), [amendment_json("2026-03-11", parental_first())])
  expect Files([sick_for_ten_days("Ola")], rules_file, []).run().stdout.lines()[2..4] == [
    "From        To          Days  Rules     Benefit    Rate   Paid   Total  Offsets a day",
    "2026-03-01  2026-03-10    10  original  sickness  1,000  1,000  10,000",
  ]
}

fn june_award(benefit: Str, from: Str, to: Str) -> Text {
  award_json(benefit, "2026-06-{from}", "2026-06-{to}")
}

test "a minimum is kept through a renewal, but not after a break or for a new award"
    with scenarios {
  sick = june_award("sickness", "01", "30")
  until_20th = june_award("disability", "01", "20")
  listed = [
    case_json("Nils is renewed", [sick, until_20th, june_award("disability", "21", "30")]),
    case_json("Ola has a day's break", [sick, until_20th, june_award("disability", "22", "30")]),
    case_json("Per begins on the day", [sick, june_award("disability", "11", "30")]),
  ]
  rules_file = amended(old_order(300), [protecting("2026-06-11", 100)])
  expect Files(listed, rules_file, [raises_disability]).run() == CommandResult {
    stdout: """
      == Nils is renewed

      From        To          Days  Rules       Benefit      Rate   Paid   Total  Offsets a day
      2026-06-01  2026-06-10    10  original    sickness    1,000  1,000  10,000
                                                disability    745    300   3,000  445 for sickness, down to the minimum
      2026-06-11  2026-06-30    20  2026-06-11  sickness    1,000  1,000  20,000
                                                disability    745    300   6,000  445 for sickness, down to the kept minimum

      Month    Benefit        Old     New  Difference  Verdict
      2026-06  sickness    30,000  30,000           0  same
      2026-06  disability       0   9,000      +9,000  approved
                                               +9,000    protected_minimums, approved by V-6

      == Ola has a day's break

      From        To          Days  Rules       Benefit      Rate   Paid   Total  Offsets a day
      2026-06-01  2026-06-10    10  original    sickness    1,000  1,000  10,000
                                                disability    745    300   3,000  445 for sickness, down to the minimum
      2026-06-11  2026-06-20    10  2026-06-11  sickness    1,000  1,000  10,000
                                                disability    745    300   3,000  445 for sickness, down to the kept minimum
      2026-06-21  2026-06-21     1  2026-06-11  sickness    1,000  1,000   1,000
      2026-06-22  2026-06-30     9  2026-06-11  sickness    1,000  1,000   9,000
                                                disability    745    100     900  645 for sickness, down to the minimum

      Month    Benefit        Old     New  Difference  Verdict
      2026-06  sickness    30,000  30,000           0  same
      2026-06  disability       0   6,900      +6,900  approved
                                               +6,900    protected_minimums, approved by V-6

      == Per begins on the day

      From        To          Days  Rules       Benefit      Rate   Paid   Total  Offsets a day
      2026-06-01  2026-06-10    10  original    sickness    1,000  1,000  10,000
      2026-06-11  2026-06-30    20  2026-06-11  sickness    1,000  1,000  20,000
                                                disability    745    100   2,000  645 for sickness, down to the minimum

      Month    Benefit        Old     New  Difference  Verdict
      2026-06  sickness    30,000  30,000           0  same
      2026-06  disability       0   2,000      +2,000  approved
                                               +2,000    protected_minimums, approved by V-6

      The comparison passed. Monthly payments: 3 same, 3 approved, 0 review, 0 failed.

      """,
  }
}

test "a kept minimum is carried on and then ended, by amendments in any order" with scenarios {
  sofie = case_json("Sofie", [
    june_award("sickness", "01", "20"),
    june_award("disability", "01", "20"),
    june_award("sickness", "28", "30"),
  ])
  rules_file = amended(old_order(50), [
    amendment_json("2026-06-16", old_order(150)),
    protecting("2026-06-06", 200),
    amendment_json("2026-06-25", old_order(150)),
    amendment_json("2026-01-01", old_order(300)),
    protecting("2026-06-11", 100),
  ])
  expect Files([sofie], rules_file, [raises_disability]).run() == CommandResult {
    stdout: """
      == Sofie

      From        To          Days  Rules       Benefit      Rate   Paid  Total  Offsets a day
      2026-06-01  2026-06-05     5  2026-01-01  sickness    1,000  1,000  5,000
                                                disability    745    300  1,500  445 for sickness, down to the minimum
      2026-06-06  2026-06-10     5  2026-06-06  sickness    1,000  1,000  5,000
                                                disability    745    300  1,500  445 for sickness, down to the kept minimum
      2026-06-11  2026-06-15     5  2026-06-11  sickness    1,000  1,000  5,000
                                                disability    745    300  1,500  445 for sickness, down to the kept minimum
      2026-06-16  2026-06-20     5  2026-06-16  sickness    1,000  1,000  5,000
                                                disability    745    150    750  595 for sickness, down to the minimum
      2026-06-21  2026-06-24     4  2026-06-16  no benefit
      2026-06-25  2026-06-27     3  2026-06-25  no benefit
      2026-06-28  2026-06-30     3  2026-06-25  sickness    1,000  1,000  3,000

      Month    Benefit        Old     New  Difference  Verdict
      2026-06  sickness    23,000  23,000           0  same
      2026-06  disability       0   5,250      +5,250  approved
                                               +5,250    protected_minimums, approved by V-6

      The comparison passed. Monthly payments: 1 same, 1 approved, 0 review, 0 failed.

      """,
  }
}
