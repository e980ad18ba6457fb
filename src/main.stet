// benefit-periods CASES --rules FILE --approved FILE [--month YYYY-MM]
//
// Prints each case's payments as a timeline of dated segments, and checks how they differ from the
// old module's.
import cli
import io
import json { Json }
import system
import time { YearMonth }
import ./amendments { History, RulesFile }
import ./approvals { ApprovalFile }
import ./cases { CaseFile }
import ./comparison { Outcome }
import ./old_system { OldSystem }
import ./report

// Prints a timeline of each case's payments, and compares them with the old monthly calculation.
// Exits with 1 if there's a reduction that the approved changes don't fully account for.
data Options {
  cases: cli.File,
  rules: cli.File,     // the benefits' precedence and protected minimums
  approved: cli.File,  // the list of approved changes
  month: YearMonth?,   // show just this month, such as 2026-03; a failure in any month still counts
}

Options is cli.Cli {
  cases as "CASES",
  rules as "--rules FILE",
  approved as "--approved FILE",
  month as "--month YYYY-MM"
}

data Failure { exit_code: u8, message: Text }

const comparison_failed: u8 = 1
const bad_input: u8 = 2
const could_not_finish: u8 = 3

// A call of Python panics if Python dies, so each one has to be made where that can be caught.
claim before OldSystem.daily_rates(_) inside old_system.contained { true }
claim before OldSystem.monthly_payments(_) inside old_system.contained { true }

fn read<T: Json + Owned>(file: cli.File) -> T {
  source = io.read(file.path()) catch e {
    fail Failure { exit_code: bad_input, message: e.unquoted() }
  }

  json.decode_strict<T>(source) catch e {
    fail Failure { exit_code: bad_input, message: "{file}: {e}" }
  }
}

// Returns whether the comparison passed. Nothing is printed unless every case could be worked out.
fn run(options: Options) -> Bool {
  // Each case in the file is examined, with the rules and the approvals in the other two files.
  claim before comparison.examine(_, history, listed) {
    (any read<RulesFile>(file) returned found { file == options.rules and history.is_from(found) })
      and any read<ApprovalFile>(file) returned found {
        file == options.approved and found.approved == listed
      }
  }

  claim if succeeds {
    any read<CaseFile>(file) returned found {
      file == options.cases and every one in found.cases { comparison.examine(one) returned _ }
    }
  }

  // There's no report unless the old module listed every payment that's awarded, in every case.
  claim before report.text(_, _, _) {
    any read<CaseFile>(file) returned found {
      file == options.cases and every one in found.cases { old_system.answered_in_full(one.awards) }
    }
  }

  // The report is given every outcome.
  claim before report.text(reported, _, _) {
    every comparison.examine(_, _, _) returned outcome { reported.has(outcome) }
  }

  // It's given the month that was asked for, in which some case has a payment.
  claim before report.text(reported, _, only) {
    only == options.month
      and if only is some(month) {
        any outcome in reported { outcome.has_payment_in(month) }
      }
  }

  // It passes just if none of them has a payment that fails, whichever month is shown.
  claim if succeeds {
    result == every comparison.examine(_, _, _) returned outcome { outcome.has_passed() }
  }

  case_file = read<CaseFile>(options.cases)
  if case_file.repeated_name() is some(name) {
    fail Failure {
      exit_code: bad_input,
      message: "{options.cases}: two cases have the name \"{name}\"",
    }
  }

  rules_file = read<RulesFile>(options.rules)
  history = History.of(rules_file) catch repeated {
    fail Failure {
      exit_code: bad_input,
      message: "{options.rules}: two amendments are from {repeated.day}",
    }
  }

  approval_file = read<ApprovalFile>(options.approved)
  var outcomes = List<Outcome>()
  for at, one in case_file.cases {
    invariant every done in case_file.cases[..at] { comparison.examine(done) returned _ }
    invariant every done in case_file.cases[..at] { old_system.answered_in_full(done.awards) }
    invariant outcomes.size == at
    invariant every done in outcomes { done.adds_up() }
    invariant every done in 0..at { outcomes[done].name == case_file.cases[done].name }

    outcome = comparison.examine(one, history, approval_file.approved) catch e {
      fail Failure {
        exit_code: could_not_finish,
        message: "{one.name}: the old module failed: {e.message}",
      }
    }

    outcomes.push(outcome)
  }

  if options.month is some(month) and not outcomes.any(outcome => outcome.has_payment_in(month)) {
    fail Failure { exit_code: bad_input, message: "--month: no case has a payment in {month}" }
  }

  io.write_stdout(report.text(outcomes, history, options.month)) catch e {
    fail Failure { exit_code: could_not_finish, message: "the output is incomplete: {e}" }
  }

  comparison.passes(outcomes)
}

fn main() -> u8 {
  claim if run returned true { result == 0 }
  claim if run returned false { result == 1 }
  claim if run failed _ { result == 2 or result == 3 }
  claim after cli.read<Options>(_) returned options { run(options) called }

  options = cli.read<Options>("benefit-periods") catch e { return cli.report(e) }
  has_passed = run(options) catch failure {
    return io.report(failure.exit_code, "benefit-periods: {system.unquoted_line(failure.message)}")
  }

  if has_passed { 0 } else { comparison_failed }
}
