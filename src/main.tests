// These tests run the real main, and the real Python module, on a simulated machine.
import server/scenarios { CommandResult, run_command, write_file }
import ./cases { Award }
import ./command/samples {
  both_in_march, dates_raise_parental, half_sick, lowers_sickness, old_order, parental_first,
  raises_parental, sick_for_ten_days,
}
import ./written { approvals_json, award_json, case_json, cases_json }

pub data Files { cases: Text, rules: Text, approved: Text }

// The files have just these cases, rules and approvals.
pub fn Files.new(listed_cases: [Text], rules_file: Str, listed_approvals: [Text]) -> Files {
  Files {
    cases: cases_json(listed_cases),
    rules: rules_file,
    approved: approvals_json(listed_approvals),
  }
}

// Plays the scene on a new machine that has the command and these files.
fn Files.on_machine(self, scene: fn()) {
  scenarios.run(
    main,
    autostart: false,
    files: [("cases", @cases), ("rules", @rules), ("approved", @approved)],
    scene,
  )
}

const file_arguments = "cases --rules rules --approved approved"

pub fn Files.run(self, options: Str = "") -> CommandResult {
  var ran = CommandResult {}
  @on_machine(() => { ran = run_command("{file_arguments} {options}") })
  ran
}

pub fn refused(message: Str) -> CommandResult {
  CommandResult { exit_code: 2, stderr: "benefit-periods: {message}\n" }
}

// Returns the message of a run that should have ended with this code, and without a report.
pub fn message_of(ran: CommandResult, exit_code: u8) -> Text {
  expect ran.exit_code == exit_code and ran.stdout == ""
  ran.stderr
}

const example_cases: Str = embed "../examples/cases.json"
pub const example_surprises: Str = embed "../examples/surprises.json"
const example_rules: Str = embed "../examples/rules.json"
const example_approved: Str = embed "../examples/approved.json"
const cases_report: Str = embed "../examples/cases.out"
const surprises_report: Str = embed "../examples/surprises.out"

pub const examples = Files {
  cases: example_cases,
  rules: example_rules,
  approved: example_approved,
}

test "the example cases pass" with scenarios {
  expect examples.run() == CommandResult { stdout: cases_report }
}

test "a reduction over its limit, and one that nothing explains, fail" with scenarios {
  expect Files { ..examples, cases: example_surprises }.run()
    == CommandResult { exit_code: 1, stdout: surprises_report }
}

test "a mistake in any file is refused, and says where it is" with scenarios {
  degree = Files { ..examples, cases: examples.cases.replace(`"degree": 60`, `"degree": 101`) }
  expect message_of(degree.run(), 2).contains("cases[0].awards[1].degree")

  repeated = Files { ..examples, rules: examples.rules.replace("parental", "sickness") }
  expect message_of(repeated.run(), 2).contains("exactly once")

  negative = Files { ..examples, rules: examples.rules.replace("250", "-250") }
  expect message_of(negative.run(), 2).contains("precedence[2].daily_minimum")

  // If this were skipped, the approval would have no limit.
  misspelled = Files { ..examples, approved: examples.approved.replace("up_to", "upto") }
  expect message_of(misspelled.run(), 2).contains("upto isn't allowed")

  examples.on_machine(() => {
    expect run_command("none --rules rules --approved approved")
      == refused("none: no such file or folder")
  })
}

test "a missing option is refused" with scenarios {
  examples.on_machine(() => {
    expect run_command("cases --rules rules") == refused("--approved is needed (see --help)")
  })
}

test "a comparison doesn't pass if its report is lost" with scenarios {
  examples.on_machine(() => {
    process = scenarios.start_command(file_arguments, has_piped_output: true)
    process.close_output()
    expect process.wait_for_exit(10s) == 3
    expect process.stderr().contains("the output is incomplete")
  })
}

test "if Python fails on the last case, no report is printed" with scenarios {
  early = Files { ..examples, cases: examples.cases.replace("2026-05-04", "2023-05-04") }
  expect message_of(early.run(), 3)
    .contains("16 June: the old module failed: ValueError: there are no rates for 2023-05-04")
}

fn with_examples(scene: fn()) { examples.on_machine(scene) }
fn run_comparison() -> CommandResult { run_command(file_arguments) }

fn write_files(listed_cases: [Text], rules_file: Str, listed_approvals: [Text]) {
  write_file("cases", cases_json(listed_cases))
  write_file("rules", rules_file)
  write_file("approved", approvals_json(listed_approvals))
}

fn run_on(listed_cases: [Text], rules_file: Str, listed_approvals: [Text]) -> CommandResult {
  write_files(listed_cases, rules_file, listed_approvals)
  run_comparison()
}

// The list of approvals is `raises_parental`, and then these.
fn run_with(listed_cases: [Text], more_approvals: [Text]) -> CommandResult {
  run_on(listed_cases, parental_first(), [raises_parental] + more_approvals)
}

test "an award before 2024 is the old module's failure, and its case is named" with scenarios {
  with_examples(() => {
    early = case_json("Ola", [award_json("sickness", "2023-12-31", "2024-01-05")])
    ran = run_with([both_in_march("Kari"), early], [lowers_sickness("V-2")])
    expect ran.exit_code == 3 and ran.stdout == ""
    expect ran.stderr.starts_with("benefit-periods: Ola: the old module failed: ")
  })
}

fn run_month(month: Str) -> CommandResult {
  run_command("cases --rules rules --approved approved --month {month}")
}

// The real old module, but with these payments left out of its answers.
type ForgetfulModule { left_out: List<Text> }

ForgetfulModule is OldSystem {
  forward daily_rates

  fn monthly_payments(self, awards: [Award]) -> OldSystem.monthly_payments {
    answer = OldSystem.monthly_payments(awards)
    :ok(listed) = answer else return answer
    :ok(listed.filter(one => not @left_out.has("{one.month} {one.benefit.name}")))
  }
}

fn sofie_with_parental_from(from: Str) -> Text {
  case_json("Sofie", [
    award_json("parental", from, "2026-12-31"),
    half_sick("2026-12-07", "2026-12-31"),
  ])
}

fn sofie_lacks(payment: Str) -> CommandResult {
  CommandResult {
    exit_code: 3,
    stderr: "benefit-periods: Sofie: the old module failed: it listed no payment for {payment}\n",
  }
}

test "a case that should fail doesn't pass if the old module lists no payments"
    with scenarios,
      OldSystem = ForgetfulModule { left_out: ["2026-12 sickness", "2026-12 parental"] } {
  with_examples(() => {
    listed = [sick_for_ten_days("Ola"), sofie_with_parental_from("2026-12-01")]
    expect run_on(listed, old_order(), [dates_raise_parental]) == sofie_lacks("2026-12 sickness")
  })
}

test "a payment that's missing in another month stops the report too"
    with scenarios, OldSystem = ForgetfulModule { left_out: ["2026-12 parental"] } {
  with_examples(() => {
    write_files([sofie_with_parental_from("2026-11-01")], old_order(), [dates_raise_parental])
    expect run_month(each("2026-11", "2062-03")) == sofie_lacks("2026-12 parental")
  })
}

test "the old module has to list a payment of 0"
    with scenarios, OldSystem = ForgetfulModule { left_out: ["2026-11 parental"] } {
  with_examples(() => {
    awards = ["sickness", "parental"].map(one => award_json(one, "2026-11-01", "2026-11-30"))
    expect run_on([case_json("Sofie", awards)], old_order(), []) == sofie_lacks("2026-11 parental")
  })
}
