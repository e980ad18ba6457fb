// These tests run the real main, and the real Python module, on a simulated machine.
import server/scenarios { CommandResult, run_command, write_file }

const example_cases: Str = embed "../examples/cases.json"
const example_surprises: Str = embed "../examples/surprises.json"
const example_rules: Str = embed "../examples/rules.json"
const example_approved: Str = embed "../examples/approved.json"
const cases_report: Str = embed "../examples/cases.out"
const surprises_report: Str = embed "../examples/surprises.out"

fn with_examples(scene: fn()) {
  scenarios.run(
    main,
    autostart: false,
    files: [("cases", example_cases), ("rules", example_rules), ("approved", example_approved)],
    scene,
  )
}

fn run_comparison() -> CommandResult { run_command("cases --rules rules --approved approved") }

test "the example cases pass" with scenarios {
  with_examples(() => {
    expect run_comparison() == CommandResult { stdout: cases_report }
  })
}

test "a reduction over its limit, and one that nothing explains, fail" with scenarios {
  with_examples(() => {
    write_file("cases", example_surprises)
    expect run_comparison() == CommandResult { exit_code: 1, stdout: surprises_report }
  })
}

test "a limit that's one krone short fails" with scenarios {
  with_examples(() => {
    write_file("approved", example_approved.replace(`"up_to": 3000`, `"up_to": 2999`))
    ran = run_comparison()
    expect ran.exit_code == 1
    expect ran.stdout.contains("-1    NOT APPROVED: dated_offsets, over the limit of V-2\n")
  })
}

test "an increase that isn't approved is listed, and passes" with scenarios {
  with_examples(() => {
    write_file("approved", example_approved.replace("deduct_once", "dated_offsets"))
    ran = run_comparison()
    expect ran.exit_code == 0
    expect ran.stdout.contains("+19,350    NOT APPROVED: deduct_once\n")
    expect ran.stdout.contains("\nreview: 2026-06 disability: Ola has three benefits at once\n")
  })
}
