// These tests run the real main, and the real Python module, on a simulated machine.
import server/scenarios { CommandResult, run_command }

const example_cases: Str = embed "../examples/cases.json"
const example_rules: Str = embed "../examples/rules.json"
const example_report: Str = embed "../examples/cases.out"

fn with_examples(scene: fn()) {
  scenarios.run(
    main,
    autostart: false,
    files: [("cases", example_cases), ("rules", example_rules)],
    scene,
  )
}

fn run_examples() -> CommandResult { run_command("cases --rules rules") }

test "the example cases print their timelines" with scenarios {
  with_examples(() => {
    expect run_examples() == CommandResult { stdout: example_report }
  })
}
