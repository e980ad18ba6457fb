// These tests read the printed report back, since no claim says what it prints.
import time { YearMonth }
import ./approvals { Approval, Direction, Reference }
import ./cases { Benefit, Case, Kroner }
import ./changes { Change }
import ./helpers {
  DrawnAmendment, DrawnAward, DrawnRules, award, date, drawn_amendments, drawn_awards, history_of,
  month, sample_rules,
}
import ./old_system { MonthlyPayments }

type Limit = Int where 0 <= it <= 5_000
data DrawnApproval { change: Change, may: Direction, up_to: Limit? }

fn drawn_list(drawn: [DrawnApproval]) -> List<Approval> {
  var listed = List<Approval>()
  for at, one in drawn {
    listed.push(Approval {
      reference: "V-{at}",
      change: one.change,
      may: one.may,
      benefits: Benefit.all,
      up_to: one.up_to,
    })
  }

  listed
}

fn number(cell: Str) -> Int {
  cell.replace(",", "").to_int() else panic("that's not a number")
}

fn benefit_named(cell: Str) -> Benefit {
  Benefit.from_name(cell) else panic("that's not a benefit")
}

fn cells_of(line: Str) -> List<Text> {
  line.split_text("  ").map(cell => "{cell.trim()}").filter(cell => cell != "")
}

// Adds up a printed timeline by month, a day at a time, and checks each line's own arithmetic
// and the rules that it names.
fn paid_in_timeline(printed: Str, history: History) -> MonthlyPayments {
  var payments = MonthlyPayments(), dates = List<Date>()
  for line in printed.lines()[1..] {
    var cells = cells_of(line)
    if not line.starts_with(" ") {
      if dates.last() is some(previous) { expect previous.plus_days(1) == date(cells[0]) }
      dates = date(cells[0]).through(date(cells[1]))
      expect number(cells[2]) == dates.size
      cells.remove_range(0, 3)
      if not history.amendments.is_empty() {
        named = cells.remove(0)
        for day in dates {
          begun = history.amendments.filter(one => one.from <= day).map(one => "{one.from}")
          expect named == (begun.max() else "original")
        }
      }
    }

    if cells == ["no benefit"] { continue }
    paid = number(cells[2])
    notes = (cells.get(4) else "").split_text(", ").filter(note => note.contains(" for "))
    expect paid == number(cells[1]) - notes.sum(note => number(note.cut(' ').0))
    expect number(cells[3]) == paid * dates.size
    for day in dates {
      payments.get_or_insert((day.year_month(), benefit_named(cells[0])), 0) += paid
    }
  }

  payments
}

data PrintedRow {
  key: (YearMonth, Benefit),
  old_amount: Kroner,
  new_amount: Kroner,
  difference: Int,
  verdict: Text,
  reasons: List<(Int, Text)> = [],
}

fn printed_rows(printed: Str) -> List<PrintedRow> {
  var rows = List<PrintedRow>()
  for line in printed.lines()[1..] {
    cells = cells_of(line)
    if line.starts_with(" ") {
      rows[rows.size - 1].reasons.push((number(cells[0]), cells[1]))
      continue
    }

    rows.push(PrintedRow {
      key: (month(cells[0]), benefit_named(cells[1])),
      old_amount: number(cells[2]),
      new_amount: number(cells[3]),
      difference: number(cells[4]),
      verdict: cells[5],
    })
  }

  rows
}

// The verdict that a reader would reach from the row's printed lines alone.
fn PrintedRow.apparent_verdict(self) -> Text {
  unapproved = @reasons.filter(((_, reason)) => not reason.contains(", approved by V-"))
  if @reasons.is_empty() { return "same" }
  if unapproved.is_empty() { return "approved" }
  if @difference < 0 or unapproved.any(((amount, _)) => amount < 0) { "FAILED" } else { "review" }
}

// The cases reach December, so some of them have unexplained differences.
test "a report's figures and verdicts follow from its own lines" (
  first: DrawnAward,
  more: List<DrawnAward>,
  drawn: DrawnRules,
  later: List<DrawnAmendment>,
  approvals: List<DrawnApproval>,
) {
  awards = drawn_awards("2026-10-15", first, more)
  history = history_of(drawn.rules(), drawn_amendments("2026-10-15", later))
  outcome = comparison.examine(Case { name: "Kari", awards }, history, drawn_list(approvals))
  printed = text([outcome], history)
  [_, timeline, compared, ending] =
    printed.split_text("\n\n").list() else panic("a report has four parts")

  rows = printed_rows(compared)
  expect Map.of(rows, row => (row.key, row.new_amount)) == paid_in_timeline(timeline, history)
  expect Map.of(rows, row => (row.key, row.old_amount)) == old_system.monthly_payments(awards)

  var expected = ""
  for row in rows {
    expect row.difference == row.new_amount - row.old_amount
    expect row.difference == row.reasons.sum(((amount, _)) => amount)
    expect row.verdict == row.apparent_verdict()
    if row.verdict is "FAILED" | "review" {
      expected.add("{row.verdict}: {row.key.0} {row.key.1.name}: Kari\n")
    }
  }

  counts = ["same", "approved", "review", "FAILED"].map(verdict => {
    "{rows.count(row => row.verdict == verdict)} {verdict.lower_ascii()}"
  })

  overall = if rows.any(row => row.verdict == "FAILED") { "FAILED" } else { "passed" }
  expect ending == expected + "The comparison {overall}. Monthly payments: {counts.join(", ")}.\n"
}

test "a new calculation that strays from the model is named as the cause" {
  part = Part { cause: :new_calculation, amount: -1, cover: none }
  expect reasons(part)
    == [(-1, "UNEXPLAINED: the new calculation departs from the intended changes")]
}

// A table changes or leaves out some characters, so this tries each one that Unicode has.
test "only a digit or a letter from A to Z makes a reference, and a table prints it" {
  var accepted = ""
  for code in 0..=0x10ffff {
    c = Char.of(u32(code)) else continue
    reference = Reference.of(" {c}") else continue
    expect unicode.format_table([[reference]], []) == " {c}\n"
    accepted.push_char(c)
  }

  expect accepted == "0123456789ABCDEFGHIJKLMNOPQRSTUVWXYZabcdefghijklmnopqrstuvwxyz"
}

// There are few of these, so that names often look alike, or look like a case's number. `seen` is
// what a reader makes out, with ° for a ring over the letter before it.
table NamePiece | written: Str | seen: Str {
  letter        | "a"          | "a"
  capital       | "A"          | "A"
  with_ring     | "\u{e5}"     | "a°"
  ring          | "\u{30a}"    | "°"
  space         | " "          | ""
  no_width      | "\u{200b}"   | ""
  tab           | "\t"         | "?"
  line_break    | "\n"         | "?"
  mark          | "\u{200e}"   | "?"
  replacement   | "\u{fffd}"   | "?"
  number        | "case 1: "   | "case1:"
}

// A case whose only finding is a review of its parental payment for March 2026.
fn with_one_finding() -> Outcome {
  awards = [
    award(:sickness, "2026-03-01", "2026-03-01", degree: 50),
    award(:parental, "2026-03-02", "2026-03-02"),
  ]
  comparison.examine(Case { name: "Kari", awards }, history_of(sample_rules()), [])
}

test "each finding names its own case's heading, and no other" (
  drawn: List<(NamePiece, NamePiece)>,
) {
  names = Set.of(drawn.filter_map(((start, end)) => Name.of(start.written + end.written))).keys()
  outcome = with_one_finding()
  printed = text(names.map(name => Outcome { ..outcome, name }), history_of(sample_rules()))
  headings = printed.lines().filter_map(line => line.strip_prefix("== "))
  findings = printed.lines().filter_map(line => line.strip_prefix("review: 2026-03 parental: "))
  expect findings == headings and headings.size == names.size
  for at, finding in findings {
    expect headings.count(heading => heading == finding) == 1
    expect finding.ends_with(printf.replace_control_chars(names[at]))
  }
}

test "findings give their cases' numbers just if two names look alike" (
  drawn: List<[NamePiece; 3]>,
  is_one_month: Bool,
) {
  var seen_by_name = Map<Name, Text>()
  for pieces in drawn {
    name = Name.of(pieces.map(piece => piece.written).join("")) else continue
    seen_by_name[name] = pieces.map(piece => piece.seen).join("")
  }

  names = seen_by_name.keys()
  look_alike = Set.of(seen_by_name.values()).size < names.size
  outcome = with_one_finding()
  only = if is_one_month { month("2026-03") } else { none }
  printed = text(names.map(name => Outcome { ..outcome, name }), history_of(sample_rules()), only)
  findings = printed.lines().filter_map(line => line.strip_prefix("review: 2026-03 parental: "))
  for at, name in names {
    place = if look_alike { "case {at + 1}: " } else { "" }
    expect findings[at] == place + printf.replace_control_chars(name)
  }
}

test "a character only fails to tell two names apart if it's blank as it's printed" {
  plain = Outcome { name: "Kari", segments: [], rows: [] }
  for code in 0..=0x10ffff {
    c = Char.of(u32(code)) else continue
    is_numbered = printed_names([plain, Outcome { ..plain, name: "Ka{c}ri" }])["Kari"] != "Kari"
    expect is_numbered == (Name.of(printf.replace_control_chars("{c}")) is none)
  }
}

// A printed timeline with a line for each benefit on each day, and without `Days` and `Total`.
fn day_by_day(printed: Str, has_amendments: Bool) -> List<(Date, List<Text>)> {
  var lines = List<(Date, List<Text>)>(), dates = List<Date>(), named = List<Text>()
  for line in printed.lines()[1..] {
    var cells = cells_of(line)
    if not line.starts_with(" ") {
      dates = date(cells[0]).through(date(cells[1]))
      cells.remove_range(0, 3)
      if has_amendments { named = [cells.remove(0)] }
    }

    if cells != ["no benefit"] { _ = cells.remove(3) }
    for day in dates { lines.push((day, named + cells)) }
  }

  lines
}

test "a month's report has the whole report's days and payments, and its totals add up" (
  first: DrawnAward,
  more: List<DrawnAward>,
  drawn: DrawnRules,
  later: List<DrawnAmendment>,
  approvals: List<DrawnApproval>,
) {
  awards = drawn_awards("2026-10-15", first, more)
  history = history_of(drawn.rules(), drawn_amendments("2026-10-15", later))
  outcome = comparison.examine(Case { name: "Kari", awards }, history, drawn_list(approvals))
  has_amendments = not later.is_empty()
  whole = text([outcome], history)
  [_, whole_timeline, whole_comparison, whole_ending] =
    whole.split_text("\n\n").list() else panic("a report has four parts")

  for only in month("2026-09").through(month("2027-02")) {
    printed = text([outcome], history, only)
    expect printed.contains("The comparison passed.") == whole.contains("The comparison passed.")
    rows = printed_rows(whole_comparison).filter(row => row.key.0 == only)
    if rows.is_empty() {
      expect not printed.contains("Kari")
      continue
    }

    [_, timeline, compared, ending] =
      printed.split_text("\n\n").list() else panic("a report has four parts")
    expect day_by_day(timeline, has_amendments)
      == day_by_day(whole_timeline, has_amendments).filter(((day, _)) => day.year_month() == only)
    expect printed_rows(compared) == rows
    expect Map.of(rows, row => (row.key, row.new_amount)) == paid_in_timeline(timeline, history)
    expect ending.lines().filter(line => line.ends_with(": Kari"))
      == whole_ending.lines().filter(line => line.contains(": {only} "))

    counts = ["same", "approved", "review", "FAILED"].map(verdict => {
      "{rows.count(row => row.verdict == verdict)} {verdict.lower_ascii()}"
    })

    expect ending.ends_with("Monthly payments: {counts.join(", ")}.\n")
    expect ending.contains("Not shown")
      == (whole.contains("The comparison FAILED.") and rows.all(row => row.verdict != "FAILED"))
  }
}
