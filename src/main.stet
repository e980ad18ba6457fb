// benefit-periods CASES --rules FILE --approved FILE [--month YYYY-MM]
//
// Prints each case's payments as a timeline of dated segments, and checks how they differ from the
// old module's.
import cli
import io
import json { Json }
import system
import time { YearMonth }
import ./amendments { History, RulesFile }
import ./approvals { Approval, ApprovalFile }
import ./cases { Case, CaseFile }
import ./comparison { Outcome }
import ./old_system { OldSystem }
import ./report

// Prints a timeline of each case's payments, and compares them with the old monthly calculation.
// Exits with 1 if there's a reduction that the approved changes don't fully account for.
data Options {
  cases: cli.File,
  rules: cli.File,     // the benefits' precedence and protected minimums
  approved: cli.File,  // the list of approved changes
  month: YearMonth?,   // show just this month, such as 2026-03; a failure in any month still counts
}

Options is cli.Cli {
  cases as "CASES",
  rules as "--rules FILE",
  approved as "--approved FILE",
  month as "--month YYYY-MM"
}

const comparison_failed: u8 = 1
const bad_input: u8 = 2
const could_not_finish: u8 = 3

data Failure { exit_code: u8, message: Text }
  where exit_code == bad_input or exit_code == could_not_finish

// A call of Python panics if Python dies, so each one has to be made where that can be caught.
claim before OldSystem.daily_rates(_) inside old_system.contained { true }
claim before OldSystem.monthly_payments(_) inside old_system.contained { true }

// No case is examined but by `examine_all`, so its claims cover them all.
claim before comparison.examine(_) inside examine_all { true }

fn read<T: Json + Owned>(file: cli.File) -> T {
  source = io.read(file.path()) catch e {
    fail Failure { exit_code: bad_input, message: e.unquoted() }
  }

  json.decode_strict<T>(source) catch e {
    fail Failure { exit_code: bad_input, message: "{file}: {e}" }
  }
}

fn read_cases(file: cli.File) -> List<Case> {
  claim if succeeds {
    any read<CaseFile>(from) returned found { from == file and found.cases == result }
  }

  claim if succeeds { result.all_distinct(one => one.name) }

  found = read<CaseFile>(file)
  if found.repeated_name() is some(name) {
    fail Failure { exit_code: bad_input, message: "{file}: two cases have the name \"{name}\"" }
  }

  found.cases
}

fn read_history(file: cli.File) -> History {
  claim if succeeds {
    any read<RulesFile>(from) returned found { from == file and result.is_from(found) }
  }

  found = read<RulesFile>(file)
  History.of(found) catch e {
    fail Failure { exit_code: bad_input, message: "{file}: two amendments are from {e.day}" }
  }
}

// Stops at the first case that the old module fails on.
fn examine_all(cases: [Case], history: History, approved: [Approval]) -> List<Outcome> {
  // Each case is examined, with these rules and approvals, and none has a payment left out.
  claim before comparison.examine(_, rules, listed) { rules == history and listed == approved }
  claim if succeeds {
    every one in cases {
      comparison.examine(one) returned _ and old_system.answered_in_full(one.awards)
    }
  }

  // No outcome is lost or made up.
  claim if succeeds {
    (every comparison.examine(_, _, _) returned outcome { result.has(outcome) })
      and every outcome in result { comparison.examine returned outcome and outcome.adds_up() }
  }

  claim if succeeds {
    result.map(outcome => outcome.name) == cases.map(one => one.name)
  }

  var outcomes = List<Outcome>()
  for at, one in cases {
    invariant outcomes.size == at

    outcome = comparison.examine(one, history, approved) catch e {
      fail Failure {
        exit_code: could_not_finish,
        message: "{one.name}: the old module failed: {e.message}",
      }
    }

    outcomes.push(outcome)
  }

  outcomes
}

fn check_month(month: YearMonth, outcomes: [Outcome]) {
  claim succeeds == any outcome in outcomes { outcome.has_payment_in(month) }

  if not outcomes.any(outcome => outcome.has_payment_in(month)) {
    fail Failure { exit_code: bad_input, message: "--month: no case has a payment in {month}" }
  }
}

fn print(output: Str) {
  io.write_stdout(output) catch e {
    fail Failure { exit_code: could_not_finish, message: "the output is incomplete: {e}" }
  }
}

// Returns whether the comparison passed. Nothing is printed unless every case could be worked out.
fn run(options: Options) -> Bool {
  // The cases are examined once, with what's in the three files.
  claim examine_all.calls.size <= 1
  claim before examine_all(cases, history, approved) {
    read_cases(options.cases) returned cases
      and read_history(options.rules) returned history
      and any read<ApprovalFile>(file) returned found {
        file == options.approved and found.approved == approved
      }
  }

  // The report is of those outcomes, and of the month that was asked for if it has a payment.
  claim before report.text(outcomes, _, only) {
    examine_all returned outcomes
      and only == options.month
      and if only is some(month) { check_month(month, outcomes) returned _ }
  }

  // It passes just if none of them has a payment that fails, whichever month is shown.
  claim if succeeds {
    any examine_all(_) returned outcomes {
      result == every outcome in outcomes { outcome.has_passed() }
    }
  }

  cases = read_cases(options.cases)
  history = read_history(options.rules)
  approved = read<ApprovalFile>(options.approved).approved
  outcomes = examine_all(cases, history, approved)
  if options.month is some(month) { check_month(month, outcomes) }
  print(report.text(outcomes, history, options.month))
  comparison.passes(outcomes)
}

fn main() -> u8 {
  claim if run returned true { result == 0 }
  claim if run returned false { result == 1 }
  claim if run failed _ { result == 2 or result == 3 }
  claim after cli.read<Options>(_) returned options { run(options) called }

  options = cli.read<Options>("benefit-periods") catch e { return cli.report(e) }
  has_passed = run(options) catch failure {
    return io.report(failure.exit_code, "benefit-periods: {system.unquoted_line(failure.message)}")
  }

  if has_passed { 0 } else { comparison_failed }
}
