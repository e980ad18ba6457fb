// benefit-periods CASES --rules FILE
//
// Prints each case's payments as a timeline of dated segments.
import cli
import io
import json { Json }
import printf
import system
import ./calendar { Calendar }
import ./cases { CaseFile }
import ./report
import ./rules { Rules }
import ./timeline

// Prints a timeline of each case's payments.
data Options {
  cases: cli.File,
  rules: cli.File,  // the benefits' precedence and protected minimums
}

Options is cli.Cli { cases as "CASES", rules as "--rules FILE" }

data Failure { exit_code: u8, message: Text }

const bad_input: u8 = 2
const could_not_finish: u8 = 3

fn read<T: Json + Owned>(file: cli.File) -> T {
  source = io.read(file.path()) catch e {
    fail Failure { exit_code: bad_input, message: e.unquoted() }
  }

  json.decode_strict<T>(source) catch e {
    fail Failure { exit_code: bad_input, message: "{file}: {e}" }
  }
}

fn run(options: Options) {
  case_file = read<CaseFile>(options.cases)
  new_rules = read<Rules>(options.rules)
  var output = ""
  for one in case_file.cases {
    days = Calendar.of(one.awards) catch e {
      fail Failure {
        exit_code: could_not_finish,
        message: "{one.name}: the old module failed: {e.message}",
      }
    }

    output.add("== {printf.replace_control_chars(one.name)}\n\n")
    output.add(report.timeline_table(timeline.segments(days, new_rules)) + "\n")
  }

  io.write_stdout(output) catch e {
    fail Failure { exit_code: could_not_finish, message: "the output is incomplete: {e}" }
  }
}

fn main() -> u8 {
  options = cli.read<Options>("benefit-periods") catch e { return cli.report(e) }
  run(options) catch failure {
    return io.report(failure.exit_code, "benefit-periods: {system.unquoted_line(failure.message)}")
  }

  0
}
