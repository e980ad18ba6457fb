// These tests read the printed report back, since no claim says what it prints.
import ./approvals { Approval, Direction, Reference }
import ./cases { Awards, Benefit, Case }
import ./changes { Change }
import ./helpers {
  DrawnAmendment, DrawnAward, DrawnRules, award, drawn_amendments, drawn_awards, history_of, month,
  sample_rules,
}
import ./old_system
import ./printed { read_back }

type Limit = Int where 0 <= it <= 5_000
data DrawnApproval { change: Change, may: Direction, up_to: Limit? }

data DrawnFiles {
  first: DrawnAward,
  more: List<DrawnAward>,
  original: DrawnRules,
  later: List<DrawnAmendment>,
  approvals: List<DrawnApproval>,
}

data Examined { awards: Awards, history: History, outcome: Outcome }

// Kari's awards can reach December, so some of her cases have unexplained differences.
fn DrawnFiles.examined(self) -> Examined {
  var listed = List<Approval>()
  for at, one in @approvals {
    listed.push(Approval {
      reference: "V-{at}",
      change: one.change,
      may: one.may,
      benefits: Benefit.all,
      up_to: one.up_to,
    })
  }

  awards = drawn_awards("2026-10-15", @first, @more)
  history = history_of(@original.rules(), drawn_amendments("2026-10-15", @later))
  outcome = comparison.examine(Case { name: "Kari", awards }, history, listed)
  Examined { awards, history, outcome }
}

test "a report's figures and verdicts follow from its own lines" (drawn: DrawnFiles) {
  Examined { awards, history, outcome } = drawn.examined()
  whole = read_back(text([outcome], history), history)
  expect whole.new_payments() == whole.paid_in_timeline()
  expect Map.of(whole.rows, row => (row.key, row.old_amount)) == old_system.monthly_payments(awards)

  var findings = ""
  for row in whole.rows {
    expect row.difference == row.new_amount - row.old_amount
    expect row.difference == row.reasons.sum(((amount, _)) => amount)
    expect row.verdict == row.apparent_verdict()
    if row.verdict is "FAILED" | "review" {
      findings.add("{row.verdict}: {row.key.0} {row.key.1.name}: Kari\n")
    }
  }

  overall = if whole.has_failed_row() { "FAILED" } else { "passed" }
  expect whole.ending == "{findings}The comparison {overall}. {whole.expected_counts()}\n"
}

test "a month's report has the whole report's days and payments, and its totals add up" (
  drawn: DrawnFiles,
) {
  Examined { history, outcome, .. } = drawn.examined()
  whole = read_back(text([outcome], history), history)
  for only in month("2026-09").through(month("2027-02")) {
    printed = text([outcome], history, only)
    expect printed.contains("The comparison passed.")
      == whole.ending.contains("The comparison passed.")
    rows = whole.rows.filter(row => row.key.0 == only)
    if rows.is_empty() {
      expect not printed.contains("Kari")
      continue
    }

    shown = read_back(printed, history)
    expect shown.days == whole.days.filter(one => one.day.year_month() == only)
    expect shown.rows == rows
    expect shown.new_payments() == shown.paid_in_timeline()
    expect shown.ending.lines().filter(line => line.ends_with(": Kari"))
      == whole.ending.lines().filter(line => line.contains(": {only} "))
    expect shown.ending.ends_with("{shown.expected_counts()}\n")
    expect shown.ending.contains("Not shown")
      == (whole.ending.contains("The comparison FAILED.") and not shown.has_failed_row())
  }
}

test "a new calculation that strays from the model is named as the cause" {
  part = Part { cause: :new_calculation, amount: -1, cover: none }
  expect reasons(part)
    == [(-1, "UNEXPLAINED: the new calculation departs from the intended changes")]
}

// A table changes or leaves out some characters, so this tries each one that Unicode has.
test "only a digit or a letter from A to Z makes a reference, and a table prints it" {
  var accepted = ""
  for code in 0..=0x10ffff {
    c = Char.of(u32(code)) else continue
    reference = Reference.of(" {c}") else continue
    expect unicode.format_table([[reference]], []) == " {c}\n"
    accepted.push_char(c)
  }

  expect accepted == "0123456789ABCDEFGHIJKLMNOPQRSTUVWXYZabcdefghijklmnopqrstuvwxyz"
}

// There are few of these, so that names often look alike, or look like a case's number. `seen` is
// what a reader makes out, with ° for a ring over the letter before it.
table NamePiece | written: Str | seen: Str {
  letter        | "a"          | "a"
  capital       | "A"          | "A"
  with_ring     | "\u{e5}"     | "a°"
  ring          | "\u{30a}"    | "°"
  space         | " "          | ""
  no_width      | "\u{200b}"   | ""
  tab           | "\t"         | "?"
  line_break    | "\n"         | "?"
  mark          | "\u{200e}"   | "?"
  replacement   | "\u{fffd}"   | "?"
  number        | "case 1: "   | "case1:"
}

// A case whose only finding is a review of its parental payment for March 2026.
fn with_one_finding() -> Outcome {
  awards = [
    award(:sickness, "2026-03-01", "2026-03-01", degree: 50),
    award(:parental, "2026-03-02", "2026-03-02"),
  ]
  comparison.examine(Case { name: "Kari", awards }, history_of(sample_rules()), [])
}

test "each finding names its own case's heading, and no other" (
  drawn: List<(NamePiece, NamePiece)>,
) {
  names = Set.of(drawn.filter_map(((start, end)) => Name.of(start.written + end.written))).keys()
  outcome = with_one_finding()
  printed = text(names.map(name => Outcome { ..outcome, name }), history_of(sample_rules()))
  headings = printed.lines().filter_map(line => line.strip_prefix("== "))
  findings = printed.lines().filter_map(line => line.strip_prefix("review: 2026-03 parental: "))
  expect findings == headings and headings.size == names.size
  for at, finding in findings {
    expect headings.count(heading => heading == finding) == 1
    expect finding.ends_with(printf.replace_control_chars(names[at]))
  }
}

test "findings give their cases' numbers just if two names look alike" (
  drawn: List<[NamePiece; 3]>,
  is_one_month: Bool,
) {
  var seen_by_name = Map<Name, Text>()
  for pieces in drawn {
    name = Name.of(pieces.map(piece => piece.written).join("")) else continue
    seen_by_name[name] = pieces.map(piece => piece.seen).join("")
  }

  names = seen_by_name.keys()
  look_alike = Set.of(seen_by_name.values()).size < names.size
  outcome = with_one_finding()
  only = if is_one_month { month("2026-03") } else { none }
  printed = text(names.map(name => Outcome { ..outcome, name }), history_of(sample_rules()), only)
  findings = printed.lines().filter_map(line => line.strip_prefix("review: 2026-03 parental: "))
  for at, name in names {
    place = if look_alike { "case {at + 1}: " } else { "" }
    expect findings[at] == place + printf.replace_control_chars(name)
  }
}

test "a character only fails to tell two names apart if it's blank as it's printed" {
  plain = Outcome { name: "Kari", segments: [], rows: [] }
  for code in 0..=0x10ffff {
    c = Char.of(u32(code)) else continue
    is_numbered = printed_names([plain, Outcome { ..plain, name: "Ka{c}ri" }])["Kari"] != "Kari"
    expect is_numbered == (Name.of(printf.replace_control_chars("{c}")) is none)
  }
}
