// Runs the real main, and the real Python module, on a simulated machine. The tests here are of the
// command as a whole, and command/ has a file for each topic.
import server/scenarios { CommandResult, run_command }
import ./written { approvals_json, cases_json }

pub data Files { cases: Text, rules: Text, approved: Text }

// The files have just these cases, rules and approvals.
pub fn Files.new(listed_cases: [Text], rules_file: Str, listed_approvals: [Text]) -> Files {
  Files {
    cases: cases_json(listed_cases),
    rules: rules_file,
    approved: approvals_json(listed_approvals),
  }
}

// Plays the scene on a new machine that has the command and these files.
fn Files.on_machine(self, scene: fn()) {
  scenarios.run(
    main,
    autostart: false,
    files: [("cases", @cases), ("rules", @rules), ("approved", @approved)],
    scene,
  )
}

const file_arguments = "cases --rules rules --approved approved"

pub fn Files.run(self, options: Str = "") -> CommandResult {
  var ran = CommandResult {}
  @on_machine(() => { ran = run_command("{file_arguments} {options}") })
  ran
}

pub fn refused(message: Str) -> CommandResult {
  CommandResult { exit_code: 2, stderr: "benefit-periods: {message}\n" }
}

// Returns the message of a run that should have ended with this code, and without a report.
pub fn message_of(ran: CommandResult, exit_code: u8) -> Text {
  expect ran.exit_code == exit_code and ran.stdout == ""
  ran.stderr
}

const example_cases: Str = embed "../examples/cases.json"
pub const example_surprises: Str = embed "../examples/surprises.json"
const example_rules: Str = embed "../examples/rules.json"
const example_approved: Str = embed "../examples/approved.json"
const cases_report: Str = embed "../examples/cases.out"
const surprises_report: Str = embed "../examples/surprises.out"

pub const examples = Files {
  cases: example_cases,
  rules: example_rules,
  approved: example_approved,
}

test "the example cases pass" with scenarios {
  expect examples.run() == CommandResult { stdout: cases_report }
}

test "a reduction over its limit, and one that nothing explains, fail" with scenarios {
  expect Files { ..examples, cases: example_surprises }.run()
    == CommandResult { exit_code: 1, stdout: surprises_report }
}

test "a missing file is refused" with scenarios {
  examples.on_machine(() => {
    expect run_command("none --rules rules --approved approved")
      == refused("none: no such file or folder")
  })
}

test "a missing option is refused" with scenarios {
  examples.on_machine(() => {
    expect run_command("cases --rules rules") == refused("--approved is needed (see --help)")
  })
}

test "a comparison doesn't pass if its report is lost" with scenarios {
  examples.on_machine(() => {
    process = scenarios.start_command(file_arguments, has_piped_output: true)
    process.close_output()
    expect process.wait_for_exit(10s) == 3
    expect process.stderr().contains("the output is incomplete")
  })
}
