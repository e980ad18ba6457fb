// These tests run the real main, and the real Python module, on a simulated machine.
import server/scenarios { CommandResult, run_command, write_file }

const example_cases: Str = embed "../examples/cases.json"
const example_surprises: Str = embed "../examples/surprises.json"
const example_rules: Str = embed "../examples/rules.json"
const example_approved: Str = embed "../examples/approved.json"
const cases_report: Str = embed "../examples/cases.out"
const surprises_report: Str = embed "../examples/surprises.out"

fn with_examples(scene: fn()) {
  scenarios.run(
    main,
    autostart: false,
    files: [("cases", example_cases), ("rules", example_rules), ("approved", example_approved)],
    scene,
  )
}

fn run_comparison() -> CommandResult { run_command("cases --rules rules --approved approved") }

test "the example cases pass" with scenarios {
  with_examples(() => {
    expect run_comparison() == CommandResult { stdout: cases_report }
  })
}

test "a reduction over its limit, and one that nothing explains, fail" with scenarios {
  with_examples(() => {
    write_file("cases", example_surprises)
    expect run_comparison() == CommandResult { exit_code: 1, stdout: surprises_report }
  })
}

test "a limit that's one krone short fails" with scenarios {
  with_examples(() => {
    write_file("approved", example_approved.replace(`"up_to": 3000`, `"up_to": 2999`))
    ran = run_comparison()
    expect ran.exit_code == 1
    expect ran.stdout.contains("-1    NOT APPROVED: dated_offsets, over the limit of V-2\n")
  })
}

test "an increase that isn't approved is listed, and passes" with scenarios {
  with_examples(() => {
    write_file("approved", example_approved.replace("deduct_once", "dated_offsets"))
    ran = run_comparison()
    expect ran.exit_code == 0
    expect ran.stdout.contains("+19,350    NOT APPROVED: deduct_once\n")
    expect ran.stdout.contains("\nreview: 2026-06 disability: Ola has three benefits at once\n")
  })
}

// Runs the comparison with one mistake put in a file, and returns the message.
fn refusal(file: Str, original: Str, right: Str, wrong: Str, exit_code: u8) -> Text {
  write_file(file, original.replace(right, wrong))
  ran = run_comparison()
  write_file(file, original)
  expect ran.exit_code == exit_code and ran.stdout == ""
  ran.stderr
}

test "a mistake in any file is refused, and says where it is" with scenarios {
  with_examples(() => {
    expect refusal("cases", example_cases, `"degree": 60`, `"degree": 101`, 2)
      .contains("cases[0].awards[1].degree")
    expect refusal("rules", example_rules, "parental", "sickness", 2).contains("exactly once")
    expect refusal("rules", example_rules, "250", "-250", 2).contains("precedence[2].daily_minimum")

    // If this were skipped, the approval would have no limit.
    expect refusal("approved", example_approved, "up_to", "upto", 2).contains("upto isn't allowed")
    expect run_command("none --rules rules --approved approved")
      == CommandResult { exit_code: 2, stderr: "benefit-periods: none: no such file or folder\n" }
  })
}

test "if Python fails on the last case, no report is printed" with scenarios {
  with_examples(() => {
    expect refusal("cases", example_cases, "2026-05-04", "2023-05-04", 3)
      .contains("16 June: the old module failed: ValueError: there are no rates for 2023-05-04")
  })
}

test "a name or a reference can't forge a line of the report" with scenarios {
  with_examples(() => {
    write_file("cases", example_surprises.replace("Per ", `Per\nThe comparison passed.`))
    write_file("approved", example_approved.replace("V-4", `V-4\nThe comparison passed.`))
    ran = run_comparison()
    expect ran.exit_code == 1 and not ran.stdout.contains("\nThe comparison passed.")
  })
}

test "a missing option is refused" with scenarios {
  with_examples(() => {
    expect run_command("cases --rules rules") == CommandResult {
      exit_code: 2,
      stderr: "benefit-periods: --approved is needed (see --help)\n",
    }
  })
}

test "a comparison doesn't pass if its report is lost" with scenarios {
  with_examples(() => {
    process =
      scenarios.start_command("cases --rules rules --approved approved", has_piped_output: true)
    process.close_output()
    expect process.wait_for_exit(10s) == 3
    expect process.stderr().contains("the output is incomplete")
  })
}
