// Reads a printed report back, for report.tests. It shares no code with the report.
import time { Date, YearMonth }
import ./amendments { History }
import ./cases { Benefit, Kroner }
import ./helpers { date, month }
import ./old_system { MonthlyPayments }

// `ending` has the findings and the last line.
pub data PrintedReport { days: List<PrintedDay>, rows: List<PrintedRow>, ending: Text }

// What a line of the timeline says about one of its days. `cells` begin at `Benefit`, and leave out
// `Total`, which depends on where the segment was cut.
pub data PrintedDay { day: Date, rules: Text?, cells: List<Text> }

pub data PrintedRow {
  key: (YearMonth, Benefit),
  old_amount: Kroner,
  new_amount: Kroner,
  difference: Int,
  verdict: Text,
  reasons: List<(Int, Text)> = [],
}

// The report has to be of one case, which was paid by these rules.
pub fn read_back(printed: Str, history: History) -> PrintedReport {
  [_, timeline, compared, ending] =
    printed.split_text("\n\n").list() else panic("a report has four parts")
  PrintedReport { days: printed_days(timeline, history), rows: printed_rows(compared), ending }
}

// Also checks that no day is skipped, and each line's own arithmetic and the rules that it names.
fn printed_days(printed: Str, history: History) -> List<PrintedDay> {
  var days = List<PrintedDay>(), dates = List<Date>(), rules: Text? = none
  for line in printed.lines()[1..] {
    var cells = cells_of(line)
    if not line.starts_with(" ") {
      if dates.last() is some(previous) { expect previous.plus_days(1) == date(cells[0]) }
      dates = date(cells[0]).through(date(cells[1]))
      expect number(cells[2]) == dates.size
      cells.remove_range(0, 3)
      if not history.amendments.is_empty() {
        rules = cells.remove(0)
        for day in dates {
          begun = history.amendments.filter(one => one.from <= day).map(one => "{one.from}")
          expect rules == (begun.max() else "original")
        }
      }
    }

    if cells != ["no benefit"] {
      paid = number(cells[2])
      notes = (cells.get(4) else "").split_text(", ").filter(note => note.contains(" for "))
      expect paid == number(cells[1]) - notes.sum(note => number(note.cut(' ').0))
      expect number(cells.remove(3)) == paid * dates.size
    }

    for day in dates { days.push(PrintedDay { day, rules, cells }) }
  }

  days
}

fn printed_rows(printed: Str) -> List<PrintedRow> {
  var rows = List<PrintedRow>()
  for line in printed.lines()[1..] {
    cells = cells_of(line)
    if line.starts_with(" ") {
      rows[rows.size - 1].reasons.push((number(cells[0]), cells[1]))
      continue
    }

    rows.push(PrintedRow {
      key: (month(cells[0]), benefit_named(cells[1])),
      old_amount: number(cells[2]),
      new_amount: number(cells[3]),
      difference: number(cells[4]),
      verdict: cells[5],
    })
  }

  rows
}

fn number(cell: Str) -> Int {
  cell.replace(",", "").to_int() else panic("that's not a number")
}

fn benefit_named(cell: Str) -> Benefit {
  Benefit.from_name(cell) else panic("that's not a benefit")
}

fn cells_of(line: Str) -> List<Text> {
  line.split_text("  ").map(cell => "{cell.trim()}").filter(cell => cell != "")
}

// Adds up the timeline by month, a day at a time.
pub fn PrintedReport.paid_in_timeline(self) -> MonthlyPayments {
  var payments = MonthlyPayments()
  for one in @days {
    [benefit, _, paid, ..] = one.cells else continue  // The day has no benefit.
    payments.get_or_insert((one.day.year_month(), benefit_named(benefit)), 0) += number(paid)
  }

  payments
}

pub fn PrintedReport.new_payments(self) -> MonthlyPayments {
  Map.of(@rows, row => (row.key, row.new_amount))
}

pub fn PrintedReport.has_failed_row(self) -> Bool { @rows.any(row => row.verdict == "FAILED") }

// What the last line should end with, going by the rows.
pub fn PrintedReport.expected_counts(self) -> Text {
  counts = ["same", "approved", "review", "FAILED"].map(verdict => {
    "{@rows.count(row => row.verdict == verdict)} {verdict.lower_ascii()}"
  })

  "Monthly payments: {counts.join(", ")}."
}

// The verdict that a reader would reach from the row's printed lines alone.
pub fn PrintedRow.apparent_verdict(self) -> Text {
  unapproved = @reasons.filter(((_, reason)) => not reason.contains(", approved by V-"))
  if @reasons.is_empty() { return "same" }
  if unapproved.is_empty() { return "approved" }
  if @difference < 0 or unapproved.any(((amount, _)) => amount < 0) { "FAILED" } else { "review" }
}
