// What an approval covers: its change, its limit and its months.
import server/scenarios { CommandResult }
import ../main { Files, examples, refused }
import ../written { amended, amendment_json, with_fields }
import ./samples {
  both_in_march, both_into_april, kari_with, lowers_sickness, old_order, parental_first,
  raises_parental, sick_for_ten_days,
}

test "an increase that isn't approved is listed, and passes" with scenarios {
  approved = examples.approved.replace("deduct_once", "dated_offsets")
  ran = Files { ..examples, approved }.run()
  expect ran.exit_code == 0
  expect ran.stdout.contains("+19,350    NOT APPROVED: deduct_once\n")
  expect ran.stdout.contains("\nreview: 2026-06 disability: Ola has three benefits at once\n")
}

test "a limit that's one krone short fails" with scenarios {
  approved = examples.approved.replace(`"up_to": 3000`, `"up_to": 2999`)
  ran = Files { ..examples, approved }.run()
  expect ran.exit_code == 1
  expect ran.stdout.contains("-1    NOT APPROVED: dated_offsets, over the limit of V-2\n")
}

test "a blank limit is refused" with scenarios {
  expect kari_with([raises_parental, lowers_sickness("V-2", up_to: "null")]).run()
    == refused(`approved: "approved[1].up_to": is null`)
}

const karis_timeline = """
  == Kari

  From        To          Days  Benefit    Rate  Paid   Total  Offsets a day
  2026-03-01  2026-03-31    31  parental    800   800  24,800
                                sickness  1,000   200   6,200  800 for parental
  """

test "a limit that's left out is no limit, and approvals may share a reference" with scenarios {
  expect kari_with([raises_parental, lowers_sickness("V-1")]).run() == CommandResult {
    stdout: """
      {karis_timeline}

      Month    Benefit      Old     New  Difference  Verdict
      2026-03  sickness  31,000   6,200     -24,800  approved
                                            -24,800    new_precedence, approved by V-1
      2026-03  parental       0  24,800     +24,800  approved
                                            +24,800    new_precedence, approved by V-1

      The comparison passed. Monthly payments: 0 same, 2 approved, 0 review, 0 failed.

      """,
  }
}

test "a limit of 0 covers nothing, and Kari isn't kari" with scenarios {
  listed = [both_in_march("Kari"), sick_for_ten_days("kari")]
  ran = Files(listed, parental_first(), [raises_parental, lowers_sickness("V-2", up_to: "0")]).run()
  expect ran == CommandResult {
    exit_code: 1,
    stdout: """
      {karis_timeline}

      Month    Benefit      Old     New  Difference  Verdict
      2026-03  sickness  31,000   6,200     -24,800  FAILED
                                            -24,800    NOT APPROVED: new_precedence
      2026-03  parental       0  24,800     +24,800  approved
                                            +24,800    new_precedence, approved by V-1

      == kari

      From        To          Days  Benefit    Rate   Paid   Total  Offsets a day
      2026-03-01  2026-03-10    10  sickness  1,000  1,000  10,000

      Month    Benefit      Old     New  Difference  Verdict
      2026-03  sickness  10,000  10,000           0  same

      FAILED: 2026-03 sickness: Kari
      The comparison FAILED. Monthly payments: 1 same, 1 approved, 0 review, 1 failed.

      """,
  }
}

test "an approval only counts in its own months" with scenarios {
  listed: List<Text> = [
    with_fields(raises_parental.replace("V-1", "V-3"), `"from_month": "2026-04"`),
    with_fields(lowers_sickness("V-4"), `"to_month": "2026-03"`),
    with_fields(lowers_sickness("V-7", up_to: "5000"), `"from_month": "2026-04"`),
  ]
  rules_file = each(parental_first(), amended(parental_first(), []))
  expect Files([both_into_april()], rules_file, listed).run() == CommandResult {
    exit_code: 1,
    stdout: """
      == Kari

      From        To          Days  Benefit    Rate  Paid   Total  Offsets a day
      2026-03-01  2026-04-10    41  parental    800   800  32,800
                                    sickness  1,000   200   8,200  800 for parental

      Month    Benefit      Old     New  Difference  Verdict
      2026-03  sickness  31,000   6,200     -24,800  approved
                                            -24,800    new_precedence, approved by V-4
      2026-03  parental       0  24,800     +24,800  review
                                            +24,800    NOT APPROVED: new_precedence
      2026-04  sickness  10,000   2,000      -8,000  FAILED
                                             -5,000    new_precedence, approved by V-7
                                             -3,000    NOT APPROVED: new_precedence, over the limit of V-7
      2026-04  parental       0   8,000      +8,000  approved
                                             +8,000    new_precedence, approved by V-3

      review: 2026-03 parental: Kari
      FAILED: 2026-04 sickness: Kari
      The comparison FAILED. Monthly payments: 0 same, 2 approved, 1 review, 1 failed.

      """,
  }
}

test "an approval's months can't be null or run backward" with scenarios {
  rules_file = amended(old_order(), [amendment_json("2026-03-16", parental_first())])
  blank = with_fields(lowers_sickness("V-4"), `"to_month": null`)
  expect Files([both_into_april()], rules_file, [raises_parental, blank]).run()
    == refused(`approved: "approved[1].to_month": is null`)
  backward = with_fields(lowers_sickness("V-4"), `"from_month": "2026-04", "to_month": "2026-03"`)
  expect Files([both_into_april()], rules_file, [raises_parental, backward]).run()
    == refused(`approved: "approved[1]": to_month can't be before from_month`)
}
