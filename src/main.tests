// These tests run the real main, and the real Python module, on a simulated machine.
import server/scenarios { CommandResult, run_command, write_file }
import ./cases { Award }
import ./command/samples {
  both_in_march, dates_raise_parental, half_sick, lowers_sickness, old_order, parental_first,
  protecting, raises_disability, raises_parental, sick_for_ten_days, sofies_winter,
}
import ./written { amended, approvals_json, award_json, case_json, cases_json, with_fields }

pub data Files { cases: Text, rules: Text, approved: Text }

// The files have just these cases, rules and approvals.
pub fn Files.new(listed_cases: [Text], rules_file: Str, listed_approvals: [Text]) -> Files {
  Files {
    cases: cases_json(listed_cases),
    rules: rules_file,
    approved: approvals_json(listed_approvals),
  }
}

// Plays the scene on a new machine that has the command and these files.
fn Files.on_machine(self, scene: fn()) {
  scenarios.run(
    main,
    autostart: false,
    files: [("cases", @cases), ("rules", @rules), ("approved", @approved)],
    scene,
  )
}

const file_arguments = "cases --rules rules --approved approved"

pub fn Files.run(self, options: Str = "") -> CommandResult {
  var ran = CommandResult {}
  @on_machine(() => { ran = run_command("{file_arguments} {options}") })
  ran
}

pub fn refused(message: Str) -> CommandResult {
  CommandResult { exit_code: 2, stderr: "benefit-periods: {message}\n" }
}

// Returns the message of a run that should have ended with this code, and without a report.
pub fn message_of(ran: CommandResult, exit_code: u8) -> Text {
  expect ran.exit_code == exit_code and ran.stdout == ""
  ran.stderr
}

const example_cases: Str = embed "../examples/cases.json"
pub const example_surprises: Str = embed "../examples/surprises.json"
const example_rules: Str = embed "../examples/rules.json"
const example_approved: Str = embed "../examples/approved.json"
const cases_report: Str = embed "../examples/cases.out"
const surprises_report: Str = embed "../examples/surprises.out"

pub const examples = Files {
  cases: example_cases,
  rules: example_rules,
  approved: example_approved,
}

test "the example cases pass" with scenarios {
  expect examples.run() == CommandResult { stdout: cases_report }
}

test "a reduction over its limit, and one that nothing explains, fail" with scenarios {
  expect Files { ..examples, cases: example_surprises }.run()
    == CommandResult { exit_code: 1, stdout: surprises_report }
}

test "a mistake in any file is refused, and says where it is" with scenarios {
  degree = Files { ..examples, cases: examples.cases.replace(`"degree": 60`, `"degree": 101`) }
  expect message_of(degree.run(), 2).contains("cases[0].awards[1].degree")

  repeated = Files { ..examples, rules: examples.rules.replace("parental", "sickness") }
  expect message_of(repeated.run(), 2).contains("exactly once")

  negative = Files { ..examples, rules: examples.rules.replace("250", "-250") }
  expect message_of(negative.run(), 2).contains("precedence[2].daily_minimum")

  // If this were skipped, the approval would have no limit.
  misspelled = Files { ..examples, approved: examples.approved.replace("up_to", "upto") }
  expect message_of(misspelled.run(), 2).contains("upto isn't allowed")

  examples.on_machine(() => {
    expect run_command("none --rules rules --approved approved")
      == refused("none: no such file or folder")
  })
}

test "a missing option is refused" with scenarios {
  examples.on_machine(() => {
    expect run_command("cases --rules rules") == refused("--approved is needed (see --help)")
  })
}

test "a comparison doesn't pass if its report is lost" with scenarios {
  examples.on_machine(() => {
    process = scenarios.start_command(file_arguments, has_piped_output: true)
    process.close_output()
    expect process.wait_for_exit(10s) == 3
    expect process.stderr().contains("the output is incomplete")
  })
}

test "if Python fails on the last case, no report is printed" with scenarios {
  early = Files { ..examples, cases: examples.cases.replace("2026-05-04", "2023-05-04") }
  expect message_of(early.run(), 3)
    .contains("16 June: the old module failed: ValueError: there are no rates for 2023-05-04")
}

fn with_examples(scene: fn()) { examples.on_machine(scene) }
fn run_comparison() -> CommandResult { run_command(file_arguments) }

fn write_files(listed_cases: [Text], rules_file: Str, listed_approvals: [Text]) {
  write_file("cases", cases_json(listed_cases))
  write_file("rules", rules_file)
  write_file("approved", approvals_json(listed_approvals))
}

fn run_on(listed_cases: [Text], rules_file: Str, listed_approvals: [Text]) -> CommandResult {
  write_files(listed_cases, rules_file, listed_approvals)
  run_comparison()
}

// The list of approvals is `raises_parental`, and then these.
fn run_with(listed_cases: [Text], more_approvals: [Text]) -> CommandResult {
  run_on(listed_cases, parental_first(), [raises_parental] + more_approvals)
}

test "an award before 2024 is the old module's failure, and its case is named" with scenarios {
  with_examples(() => {
    early = case_json("Ola", [award_json("sickness", "2023-12-31", "2024-01-05")])
    ran = run_with([both_in_march("Kari"), early], [lowers_sickness("V-2")])
    expect ran.exit_code == 3 and ran.stdout == ""
    expect ran.stderr.starts_with("benefit-periods: Ola: the old module failed: ")
  })
}

fn run_month(month: Str) -> CommandResult {
  run_command("cases --rules rules --approved approved --month {month}")
}

fn karis_spring() -> Text {
  case_json("Kari", [
    award_json("parental", "2026-01-10", "2026-06-20"),
    half_sick("2026-03-11", "2026-05-15"),
  ])
}

test "segments are cut at the edges of the month that's shown" with scenarios {
  with_examples(() => {
    write_files([karis_spring()], old_order(), [dates_raise_parental])
    expect run_month(each("2026-03", "2026-04 --month 2026-03")) == CommandResult {
      stdout: """
        == Kari

        From        To          Days  Benefit   Rate  Paid   Total  Offsets a day
        2026-03-01  2026-03-10    10  parental   800   800   8,000
        2026-03-11  2026-03-31    21  sickness   500   500  10,500
                                      parental   800   300   6,300  500 for sickness

        Month    Benefit      Old     New  Difference  Verdict
        2026-03  sickness  10,500  10,500           0  same
        2026-03  parental   9,300  14,300      +5,000  approved
                                               +5,000    dated_offsets, approved by V-1

        The comparison passed. Monthly payments: 1 same, 1 approved, 0 review, 0 failed.

        """,
    }
  })
}

test "a month shows a minimum that was kept from an earlier one" with scenarios {
  with_examples(() => {
    ingrid = case_json("Ingrid", [
      award_json("sickness", "2026-05-20", "2026-08-10"),
      award_json("disability", "2026-05-20", "2026-07-20"),
      award_json("disability", "2026-07-22", "2026-08-10"),
    ])
    rules_file = amended(old_order(300), [protecting("2026-06-11", 100)])
    write_files([ingrid], rules_file, [raises_disability])
    expect run_month("2026-07") == CommandResult {
      stdout: """
        == Ingrid

        From        To          Days  Rules       Benefit      Rate   Paid   Total  Offsets a day
        2026-07-01  2026-07-20    20  2026-06-11  sickness    1,000  1,000  20,000
                                                  disability    745    300   6,000  445 for sickness, down to the kept minimum
        2026-07-21  2026-07-21     1  2026-06-11  sickness    1,000  1,000   1,000
        2026-07-22  2026-07-31    10  2026-06-11  sickness    1,000  1,000  10,000
                                                  disability    745    100   1,000  645 for sickness, down to the minimum

        Month    Benefit        Old     New  Difference  Verdict
        2026-07  sickness    31,000  31,000           0  same
        2026-07  disability       0   7,000      +7,000  approved
                                                 +7,000    protected_minimums, approved by V-6

        The comparison passed. Monthly payments: 1 same, 1 approved, 0 review, 0 failed.

        """,
    }
  })
}

test "a case with no payment in the month is left out, but not one that's paid 0" with scenarios {
  with_examples(() => {
    listed = [
      case_json("Ola", [award_json("sickness", "2028-01-01", "2028-01-31")]),
      case_json("Nils", [
        award_json("sickness", "2028-01-20", "2028-01-31"),
        award_json("sickness", "2028-03-01", "2028-03-10"),
      ]),
      case_json("Liv", [
        award_json("sickness", "2027-02-01", "2027-02-10"),
        award_json("parental", "2028-02-29", "2028-03-10"),
      ]),
      case_json("Per", [award_json("sickness", "2028-01-25", "2028-02-01").replace("365000", "0")]),
    ]
    write_files(listed, old_order(), [])
    expect run_month("2028-02") == CommandResult {
      stdout: """
        == Liv

        From        To          Days  Benefit     Rate  Paid  Total  Offsets a day
        2028-02-01  2028-02-28    28  no benefit
        2028-02-29  2028-02-29     1  parental     800   800    800

        Month    Benefit   Old  New  Difference  Verdict
        2028-02  parental  800  800           0  same

        == Per

        From        To          Days  Benefit   Rate  Paid  Total  Offsets a day
        2028-02-01  2028-02-01     1  sickness     0     0      0

        Month    Benefit   Old  New  Difference  Verdict
        2028-02  sickness    0    0           0  same

        The comparison passed. Monthly payments: 2 same, 0 approved, 0 review, 0 failed.

        """,
    }
  })
}

test "a failure in the month is its only finding" with scenarios {
  with_examples(() => {
    write_files([sofies_winter()], old_order(), [])
    expect run_month("2026-12") == CommandResult {
      exit_code: 1,
      stdout: """
        == Sofie

        From        To          Days  Benefit   Rate  Paid   Total  Offsets a day
        2026-12-01  2026-12-31    31  sickness   500   500  15,500
                                      parental   800   300   9,300  500 for sickness

        Month    Benefit      Old     New  Difference  Verdict
        2026-12  sickness  15,500  15,500           0  same
        2026-12  parental  17,050   9,300      -7,750  FAILED
                                               -7,750    UNEXPLAINED: the old module departs from the known shortcut

        FAILED: 2026-12 parental: Sofie
        The comparison FAILED. Monthly payments: 1 same, 0 approved, 0 review, 1 failed.

        """,
    }
  })
}

test "only the month's own payments are listed for review" with scenarios {
  with_examples(() => {
    expired = with_fields(dates_raise_parental, `"to_month": "2026-02"`)
    write_files([karis_spring()], old_order(), [expired])
    expect run_month("2026-05") == CommandResult {
      stdout: """
        == Kari

        From        To          Days  Benefit   Rate  Paid   Total  Offsets a day
        2026-05-01  2026-05-15    15  sickness   500   500   7,500
                                      parental   800   300   4,500  500 for sickness
        2026-05-16  2026-05-31    16  parental   800   800  12,800

        Month    Benefit     Old     New  Difference  Verdict
        2026-05  sickness  7,500   7,500           0  same
        2026-05  parental  9,300  17,300      +8,000  review
                                              +8,000    NOT APPROVED: dated_offsets

        review: 2026-05 parental: Kari
        The comparison passed. Monthly payments: 1 same, 0 approved, 1 review, 0 failed.

        """,
    }
  })
}

// Sofie's December fails. She's shown in November, and left out in March.
test "a failure in another month still fails the comparison" with scenarios {
  with_examples(() => {
    write_files([sofies_winter(), sick_for_ten_days("Ola")], old_order(), [])
    (month, same_count) = each(("2026-11", 2), ("2026-03", 1))
    ran = run_month(month)
    expect ran.exit_code == 1 and ran.stderr == "" and not ran.stdout.contains("2026-12")
    expect ran.stdout.lines().last_items(3) == [
      "",
      "Not shown: 1 payment FAILED outside this month. Run without --month to see which.",
      "The comparison FAILED. Monthly payments: {same_count} same, 0 approved, 0 review, 0 failed.",
    ]
  })
}

test "a month with no payments is refused, whether or not another fails" with scenarios {
  with_examples(() => {
    write_files([each(karis_spring(), sofies_winter())], old_order(), [dates_raise_parental])
    for month in ["2062-03", "2026-07", "0000-01", "9999-12"] {
      expect run_month(month) == refused("--month: no case has a payment in {month}")
    }
  })
}

test "a month that doesn't exist, or has another form, is refused" with scenarios {
  with_examples(() => {
    write_files([karis_spring()], old_order(), [dates_raise_parental])
    for month in [
      "2026-13", "2026-00", "2026-3", "26-03", "02026-03", "+2026-03", "2026-03-01", "202603",
      "2026/03", "March",
    ] {
      expect run_month(month)
        == refused("--month must be a year and month, such as 2026-01 (see --help)")
    }
  })
}

test "a case that would be left out is still checked and worked out" with scenarios {
  with_examples(() => {
    month = each("2026-03", "2062-03")
    early = case_json("Ola", [award_json("sickness", "2023-12-20", "2024-01-10")])
    write_files([karis_spring(), early], old_order(), [dates_raise_parental])
    ran = run_month(month)
    expect ran.exit_code == 3 and ran.stdout == ""
    expect ran.stderr.starts_with("benefit-periods: Ola: the old module failed: ")

    write_files([karis_spring(), sofies_winter(), sofies_winter()], old_order(), [])
    expect run_month(month) == refused(`cases: two cases have the name "Sofie"`)
  })
}

// The real old module, but with these payments left out of its answers.
type ForgetfulModule { left_out: List<Text> }

ForgetfulModule is OldSystem {
  forward daily_rates

  fn monthly_payments(self, awards: [Award]) -> OldSystem.monthly_payments {
    answer = OldSystem.monthly_payments(awards)
    :ok(listed) = answer else return answer
    :ok(listed.filter(one => not @left_out.has("{one.month} {one.benefit.name}")))
  }
}

fn sofie_with_parental_from(from: Str) -> Text {
  case_json("Sofie", [
    award_json("parental", from, "2026-12-31"),
    half_sick("2026-12-07", "2026-12-31"),
  ])
}

fn sofie_lacks(payment: Str) -> CommandResult {
  CommandResult {
    exit_code: 3,
    stderr: "benefit-periods: Sofie: the old module failed: it listed no payment for {payment}\n",
  }
}

test "a case that should fail doesn't pass if the old module lists no payments"
    with scenarios,
      OldSystem = ForgetfulModule { left_out: ["2026-12 sickness", "2026-12 parental"] } {
  with_examples(() => {
    listed = [sick_for_ten_days("Ola"), sofie_with_parental_from("2026-12-01")]
    expect run_on(listed, old_order(), [dates_raise_parental]) == sofie_lacks("2026-12 sickness")
  })
}

test "a payment that's missing in another month stops the report too"
    with scenarios, OldSystem = ForgetfulModule { left_out: ["2026-12 parental"] } {
  with_examples(() => {
    write_files([sofie_with_parental_from("2026-11-01")], old_order(), [dates_raise_parental])
    expect run_month(each("2026-11", "2062-03")) == sofie_lacks("2026-12 parental")
  })
}

test "the old module has to list a payment of 0"
    with scenarios, OldSystem = ForgetfulModule { left_out: ["2026-11 parental"] } {
  with_examples(() => {
    awards = ["sickness", "parental"].map(one => award_json(one, "2026-11-01", "2026-11-30"))
    expect run_on([case_json("Sofie", awards)], old_order(), []) == sofie_lacks("2026-11 parental")
  })
}
