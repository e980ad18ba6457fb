// The option --month.
import server/scenarios { CommandResult }
import ../main { Files, message_of, refused }
import ../written { amended, amendment_json, award_json, case_json, with_fields }
import ./samples {
  dates_raise_parental, half_sick, old_order, parental_first, protecting, raises_disability,
  sick_for_ten_days, sofies_winter,
}

fn karis_spring() -> Text {
  case_json("Kari", [
    award_json("parental", "2026-01-10", "2026-06-20"),
    half_sick("2026-03-11", "2026-05-15"),
  ])
}

test "segments are cut at the edges of the month that's shown" with scenarios {
  files = Files([karis_spring()], old_order(), [dates_raise_parental])
  expect files.run(each("--month 2026-03", "--month 2026-04 --month 2026-03")) == CommandResult {
    stdout: """
      == Kari

      From        To          Days  Benefit   Rate  Paid   Total  Offsets a day
      2026-03-01  2026-03-10    10  parental   800   800   8,000
      2026-03-11  2026-03-31    21  sickness   500   500  10,500
                                    parental   800   300   6,300  500 for sickness

      Month    Benefit      Old     New  Difference  Verdict
      2026-03  sickness  10,500  10,500           0  same
      2026-03  parental   9,300  14,300      +5,000  approved
                                             +5,000    dated_offsets, approved by V-1

      The comparison passed. Monthly payments: 1 same, 1 approved, 0 review, 0 failed.

      """,
  }
}

test "a month shows a minimum that was kept from an earlier one" with scenarios {
  ingrid = case_json("Ingrid", [
    award_json("sickness", "2026-05-20", "2026-08-10"),
    award_json("disability", "2026-05-20", "2026-07-20"),
    award_json("disability", "2026-07-22", "2026-08-10"),
  ])
  rules_file = amended(old_order(300), [protecting("2026-06-11", 100)])
  files = Files([ingrid], rules_file, [raises_disability])
  expect files.run("--month 2026-07") == CommandResult {
    stdout: """
      == Ingrid

      From        To          Days  Rules       Benefit      Rate   Paid   Total  Offsets a day
      2026-07-01  2026-07-20    20  2026-06-11  sickness    1,000  1,000  20,000
                                                disability    745    300   6,000  445 for sickness, down to the kept minimum
      2026-07-21  2026-07-21     1  2026-06-11  sickness    1,000  1,000   1,000
      2026-07-22  2026-07-31    10  2026-06-11  sickness    1,000  1,000  10,000
                                                disability    745    100   1,000  645 for sickness, down to the minimum

      Month    Benefit        Old     New  Difference  Verdict
      2026-07  sickness    31,000  31,000           0  same
      2026-07  disability       0   7,000      +7,000  approved
                                               +7,000    protected_minimums, approved by V-6

      The comparison passed. Monthly payments: 1 same, 1 approved, 0 review, 0 failed.

      """,
  }
}

test "a case with no payment in the month is left out, but not one that's paid 0" with scenarios {
  listed = [
    case_json("Ola", [award_json("sickness", "2028-01-01", "2028-01-31")]),
    case_json("Nils", [
      award_json("sickness", "2028-01-20", "2028-01-31"),
      award_json("sickness", "2028-03-01", "2028-03-10"),
    ]),
    case_json("Liv", [
      award_json("sickness", "2027-02-01", "2027-02-10"),
      award_json("parental", "2028-02-29", "2028-03-10"),
    ]),
    case_json("Per", [award_json("sickness", "2028-01-25", "2028-02-01").replace("365000", "0")]),
  ]
  files = Files(listed, old_order(), [])
  expect files.run("--month 2028-02") == CommandResult {
    stdout: """
      == Liv

      From        To          Days  Benefit     Rate  Paid  Total  Offsets a day
      2028-02-01  2028-02-28    28  no benefit
      2028-02-29  2028-02-29     1  parental     800   800    800

      Month    Benefit   Old  New  Difference  Verdict
      2028-02  parental  800  800           0  same

      == Per

      From        To          Days  Benefit   Rate  Paid  Total  Offsets a day
      2028-02-01  2028-02-01     1  sickness     0     0      0

      Month    Benefit   Old  New  Difference  Verdict
      2028-02  sickness    0    0           0  same

      The comparison passed. Monthly payments: 2 same, 0 approved, 0 review, 0 failed.

      """,
  }
}

test "the cases that are shown have their own numbers, rules and findings" with scenarios {
  listed = [
    case_json("Kari\t", [award_json("sickness", "2026-02-01", "2026-02-10")]),
    case_json("Ola", [
      award_json("sickness", "2026-03-25", "2026-04-10"),
      award_json("parental", "2026-03-25", "2026-04-10"),
    ]),
    case_json("Kari\n", [
      award_json("sickness", "2026-03-30", "2026-04-02"),
      award_json("sickness", "2026-04-29", "2026-05-05"),
    ]),
  ]
  rules_file = amended(old_order(), [amendment_json("2026-04-06", parental_first())])
  expect Files(listed, rules_file, []).run("--month 2026-04") == CommandResult {
    exit_code: 1,
    stdout: """
      == case 2: Ola

      From        To          Days  Rules       Benefit    Rate   Paid  Total  Offsets a day
      2026-04-01  2026-04-05     5  original    sickness  1,000  1,000  5,000
                                                parental    800      0      0  800 for sickness
      2026-04-06  2026-04-10     5  2026-04-06  parental    800    800  4,000
                                                sickness  1,000    200  1,000  800 for parental

      Month    Benefit      Old    New  Difference  Verdict
      2026-04  sickness  10,000  6,000      -4,000  FAILED
                                            -4,000    NOT APPROVED: new_precedence
      2026-04  parental       0  4,000      +4,000  review
                                            +4,000    NOT APPROVED: new_precedence

      == case 3: Kari\u{fffd}

      From        To          Days  Rules       Benefit      Rate   Paid  Total  Offsets a day
      2026-04-01  2026-04-02     2  original    sickness    1,000  1,000  2,000
      2026-04-03  2026-04-05     3  original    no benefit
      2026-04-06  2026-04-28    23  2026-04-06  no benefit
      2026-04-29  2026-04-30     2  2026-04-06  sickness    1,000  1,000  2,000

      Month    Benefit     Old    New  Difference  Verdict
      2026-04  sickness  4,000  4,000           0  same

      FAILED: 2026-04 sickness: case 2: Ola
      review: 2026-04 parental: case 2: Ola
      The comparison FAILED. Monthly payments: 1 same, 0 approved, 1 review, 1 failed.

      """,
  }
}

test "a failure in the month is its only finding" with scenarios {
  files = Files([sofies_winter()], old_order(), [])
  expect files.run("--month 2026-12") == CommandResult {
    exit_code: 1,
    stdout: """
      == Sofie

      From        To          Days  Benefit   Rate  Paid   Total  Offsets a day
      2026-12-01  2026-12-31    31  sickness   500   500  15,500
                                    parental   800   300   9,300  500 for sickness

      Month    Benefit      Old     New  Difference  Verdict
      2026-12  sickness  15,500  15,500           0  same
      2026-12  parental  17,050   9,300      -7,750  FAILED
                                             -7,750    UNEXPLAINED: the old module departs from the known shortcut

      FAILED: 2026-12 parental: Sofie
      The comparison FAILED. Monthly payments: 1 same, 0 approved, 0 review, 1 failed.

      """,
  }
}

test "only the month's own payments are listed for review" with scenarios {
  expired = with_fields(dates_raise_parental, `"to_month": "2026-02"`)
  files = Files([karis_spring()], old_order(), [expired])
  expect files.run("--month 2026-05") == CommandResult {
    stdout: """
      == Kari

      From        To          Days  Benefit   Rate  Paid   Total  Offsets a day
      2026-05-01  2026-05-15    15  sickness   500   500   7,500
                                    parental   800   300   4,500  500 for sickness
      2026-05-16  2026-05-31    16  parental   800   800  12,800

      Month    Benefit     Old     New  Difference  Verdict
      2026-05  sickness  7,500   7,500           0  same
      2026-05  parental  9,300  17,300      +8,000  review
                                            +8,000    NOT APPROVED: dated_offsets

      review: 2026-05 parental: Kari
      The comparison passed. Monthly payments: 1 same, 0 approved, 1 review, 0 failed.

      """,
  }
}

// Sofie's December fails. She's shown in November, and left out in March.
test "a failure in another month still fails the comparison" with scenarios {
  files = Files([sofies_winter(), sick_for_ten_days("Ola")], old_order(), [])
  (month, same_count) = each(("2026-11", 2), ("2026-03", 1))
  ran = files.run("--month {month}")
  expect ran.exit_code == 1 and ran.stderr == "" and not ran.stdout.contains("2026-12")
  expect ran.stdout.lines().last_items(3) == [
    "",
    "Not shown: 1 payment FAILED outside this month. Run without --month to see which.",
    "The comparison FAILED. Monthly payments: {same_count} same, 0 approved, 0 review, 0 failed.",
  ]
}

test "a month with no payments is refused, whether or not another fails" with scenarios {
  files = Files([each(karis_spring(), sofies_winter())], old_order(), [dates_raise_parental])
  for month in ["2062-03", "2026-07", "0000-01", "9999-12"] {
    expect files.run("--month {month}") == refused("--month: no case has a payment in {month}")
  }
}

test "a month that doesn't exist, or has another form, is refused" with scenarios {
  files = Files([karis_spring()], old_order(), [dates_raise_parental])
  for month in [
    "2026-13", "2026-00", "2026-3", "26-03", "02026-03", "+2026-03", "2026-03-01", "202603",
    "2026/03", "March",
  ] {
    expect files.run("--month {month}")
      == refused("--month must be a year and month, such as 2026-01 (see --help)")
  }
}

test "a case that would be left out is still checked and worked out" with scenarios {
  month = each("2026-03", "2062-03")
  early = case_json("Ola", [award_json("sickness", "2023-12-20", "2024-01-10")])
  too_early = Files([karis_spring(), early], old_order(), [dates_raise_parental])
  expect message_of(too_early.run("--month {month}"), 3)
    .starts_with("benefit-periods: Ola: the old module failed: ")

  repeated = Files([karis_spring(), sofies_winter(), sofies_winter()], old_order(), [])
  expect repeated.run("--month {month}") == refused(`cases: two cases have the name "Sofie"`)
}
