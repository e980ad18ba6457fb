// Writes the results as text.
import printf
import time { Date, YearMonth }
import unicode
import ./amendments { History }
import ./cases { Name }
import ./comparison { Outcome, Row }
import ./difference { Part, Verdict }
import ./timeline { Segment }

// With a month, only that month is shown. The layout, and whether the comparison passes, still come
// from all the outcomes.
pub fn text(outcomes: [Outcome], history: History, only: YearMonth? = none) -> Text {
  // A finding is traced to its case by name.
  proved require every outcome in outcomes { not outcome.name.is_blank() }
  proved require outcomes.all_distinct(outcome => outcome.name)
  proved require every outcome in outcomes { outcome.adds_up() }

  // The tables are made of the outcomes as they are, or of each one's part that has the month.
  claim before Layout.body(_, tabled) {
    if only is some(month) {
      tabled == outcomes.filter(one => one.has_payment_in(month)).map(one => one.in_month(month))
    } else {
      tabled == outcomes
    }
  }

  layout = Layout { printed_names: printed_names(outcomes), columns: segment_columns(history) }
  shown: [Outcome] = if only is some(month) { parts_in(month, outcomes) } else { outcomes }
  layout.body(shown) + ending(shown, outcomes)
}

// Returns the month's part of each outcome that has a payment in it.
fn parts_in(month: YearMonth, outcomes: [Outcome]) -> List<Outcome> {
  proved require every outcome in outcomes { outcome.adds_up() }
  claim result == outcomes.filter(one => one.has_payment_in(month)).map(one => one.in_month(month))

  var parts = List<Outcome>()
  for outcome in outcomes {
    if outcome.has_payment_in(month) { parts.push(outcome.in_month(month)) }
  }

  parts
}

// What's decided once for the whole report.
data Layout { printed_names: Map<Name, Text>, columns: List<SegmentColumn> }

fn Layout.body(self, shown: [Outcome]) -> Text {
  var tables = "", findings = ""
  for outcome in shown {
    name = @printed_names[outcome.name]
    tables.add("== {name}\n\n")
    tables.add(timeline_table(outcome.segments, @columns) + "\n")
    tables.add(comparison_table(outcome.rows) + "\n")
    findings.add(findings_of(name, outcome.rows))
  }

  tables + findings
}

// If two names look alike, all the cases are numbered, since a number on just those could make them
// look like yet another.
fn printed_names(outcomes: [Outcome]) -> Map<Name, Text> {
  var names = Map.of(outcomes, one => (one.name, printf.replace_control_chars(one.name)))
  if Set.of(names.map((_, printed) => appearance(printed))).size == names.size { return names }
  for at, one in outcomes { names[one.name].insert(0, "case {at + 1}: ") }
  names
}

// Two printed names look alike if this is the same for both. White space is left out first, since
// it could keep an accent from its letter.
fn appearance(printed: Str) -> Text {
  unicode.nfc(Text.from_chars(printed.chars.filter(c => not "{c}".is_blank())))
}

// A timeline begins with these columns, which only a segment's first line fills in.
table SegmentColumn | heading: Text | alignment: unicode.Align {
  from              | "From"        | :left
  to                | "To"          | :left
  days              | "Days"        | :right
  rules             | "Rules"       | :left
}

fn segment_columns(history: History) -> List<SegmentColumn> {
  if history.amendments.is_empty() { [:from, :to, :days] } else { [:from, :to, :days, :rules] }
}

fn SegmentColumn.cell(self, segment: Segment) -> Text {
  match self {
    :from => "{Date.from_day_number(segment.from)}"
    :to => "{Date.from_day_number(segment.to)}"
    :days => segment.day_count().with_commas()
    :rules => if segment.terms.amended_on is some(day) { "{day}" } else { "original" }
  }
}

// These follow, with a line for each of the segment's benefits.
table BenefitColumn | heading: Text   | alignment: unicode.Align {
  benefit           | "Benefit"       | :left
  rate              | "Rate"          | :right
  paid              | "Paid"          | :right
  total             | "Total"         | :right
  offsets           | "Offsets a day" | :left
}

// `at` is the benefit's position in the segment's entitlements.
fn BenefitColumn.cell(self, segment: Segment, at: Size) -> Text {
  match self {
    :benefit => segment.daily.entitlements[at].benefit.name
    :rate => segment.daily.entitlements[at].rate.with_commas()
    :paid => segment.daily.paid[at].with_commas()
    :total => (segment.daily.paid[at] * segment.day_count()).with_commas()
    :offsets => describe_offsets(segment, at)
  }
}

fn timeline_table(segments: [Segment], columns: [SegmentColumn]) -> Text {
  var rows: List<List<Text>> = [
    columns.map(column => column.heading) + BenefitColumn.all.map(column => column.heading),
  ]
  for segment in segments {
    var leading = columns.map(column => column.cell(segment))
    if segment.daily.entitlements.is_empty() { rows.push(leading + ["no benefit"]) }
    for at in 0..segment.daily.entitlements.size {
      rows.push(leading + BenefitColumn.all.map(column => column.cell(segment, at)))
      for edit cell in leading { cell.clear() }
    }
  }

  unicode.format_table(
    rows,
    columns.map(column => column.alignment) + BenefitColumn.all.map(column => column.alignment),
  )
}

fn describe_offsets(segment: Segment, target: Size) -> Text {
  daily = segment.daily
  var notes = daily.offsets
    .filter(offset => offset.target == target)
    .map(
      offset => "{offset.amount.with_commas()} for {daily.entitlements[offset.source].benefit.name}"
    )

  if not notes.is_empty()
      and daily.paid[target] > 0
      and daily.paid[target] == daily.entitlements[target].minimum {
    is_kept = segment.terms.kept.has(daily.entitlements[target].benefit)
    notes.push(if is_kept { "down to the kept minimum" } else { "down to the minimum" })
  }

  notes.join(", ")
}

fn comparison_table(compared: [Row]) -> Text {
  var rows: List<List<Text>> = [["Month", "Benefit", "Old", "New", "Difference", "Verdict"]]
  for row in compared {
    old_amount = row.difference.old_amount
    new_amount = row.difference.new_amount
    rows.push([
      "{row.month}",
      row.benefit.name,
      old_amount.with_commas(),
      new_amount.with_commas(),
      signed(new_amount - old_amount),
      row.difference.verdict().label,
    ])

    for part in row.difference.parts {
      for (amount, reason) in reasons(part) {
        rows.push(["", "", "", "", signed(amount), "  {reason}"])
      }
    }
  }

  unicode.format_table(rows, [:left, :left, :right, :right, :right])
}

// A part that's only partly approved has a line for each share, and a part of 0 has none.
fn reasons(part: Part) -> List<(Int, Text)> {
  cause: Text = match part.cause {
    :intended(change) => change.name
    :old_module => "UNEXPLAINED: the old module departs from the known shortcut"
    :new_calculation => "UNEXPLAINED: the new calculation departs from the intended changes"
  }

  var lines = List<(Int, Text)>()
  if part.cover is some(cover) {
    lines.push((cover.amount, "{cause}, approved by {cover.reference}"))
  }

  rest = part.amount - part.approved()
  if rest == 0 { return lines }
  reason = match (part.cause, part.cover) {
    (:intended(_), some(cover)) => "NOT APPROVED: {cause}, over the limit of {cover.reference}"
    (:intended(_), none) => "NOT APPROVED: {cause}"
    else => cause
  }

  lines.push((rest, reason))
  lines
}

fn signed(amount: Int) -> Text {
  if amount > 0 { "+{amount.with_commas()}" } else { amount.with_commas() }
}

fn findings_of(name: Str, compared: [Row]) -> Text {
  var output = ""
  for row in compared {
    verdict = row.difference.verdict()
    if verdict is :failed | :review {
      output.add("{verdict.label}: {row.month} {row.benefit.name}: {name}\n")
    }
  }

  output
}

fn count_of(verdict: Verdict, outcomes: [Outcome]) -> Int {
  outcomes.sum(outcome => outcome.rows.count(row => row.difference.verdict() == verdict))
}

// Leaving a failed payment out of the report doesn't make the comparison pass.
fn ending(shown: [Outcome], whole: [Outcome]) -> Text {
  has_passed = comparison.passes(whole)
  var output = ""
  if not has_passed and comparison.passes(shown) {
    failures = count_of(:failed, whole).with_noun("payment")
    output.add(
      "Not shown: {failures} FAILED outside this month. Run without --month to see which.\n"
    )
  }

  counts = Verdict.all.map(verdict => "{count_of(verdict, shown).with_commas()} {verdict.name}")
  overall = if has_passed { "passed" } else { "FAILED" }
  output + "The comparison {overall}. Monthly payments: {counts.join(", ")}.\n"
}
