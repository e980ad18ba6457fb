// Writes the results as text.
import printf
import time { Date, YearMonth }
import unicode
import ./comparison { Outcome, Row }
import ./difference { Part, Verdict }
import ./timeline { Segment }

// With a month, only that month is shown. The names, and whether the comparison passes, still come
// from all the outcomes.
pub fn text(outcomes: [Outcome], has_amendments: Bool, only: YearMonth? = none) -> Text {
  // A finding is traced to its case by name.
  proved require every outcome in outcomes { not outcome.name.is_blank() }
  proved require outcomes.all_distinct(outcome => outcome.name)
  proved require every outcome in outcomes { outcome.adds_up() }

  // The tables are made of the outcomes as they are, or of each one's part that has the month.
  claim before body(tabled, _, _) {
    if only is some(month) {
      tabled == outcomes.filter(one => one.has_payment_in(month)).map(one => one.in_month(month))
    } else {
      tabled == outcomes
    }
  }

  names = printed_names(outcomes)
  month = only else return body(outcomes, names, has_amendments) + ending(outcomes, outcomes)

  var shown = List<Outcome>(), shown_names = List<Text>()
  for at, outcome in outcomes {
    if not outcome.has_payment_in(month) { continue }
    shown.push(outcome.in_month(month))
    shown_names.push(names[at])
  }

  body(shown, shown_names, has_amendments) + ending(shown, outcomes)
}

fn body(shown: [Outcome], names: [Text], has_amendments: Bool) -> Text {
  var output = ""
  for at, outcome in shown {
    output.add("== {names[at]}\n\n")
    output.add(timeline_table(outcome.segments, has_amendments) + "\n")
    output.add(comparison_table(outcome.rows) + "\n")
  }

  output + findings(shown, names)
}

// If two names look alike, all the cases are numbered, since a number on just those could make them
// look like yet another.
fn printed_names(outcomes: [Outcome]) -> List<Text> {
  names = outcomes.map(outcome => printf.replace_control_chars(outcome.name))
  if Set.of(names.map(name => appearance(name))).size == names.size { return names }
  List.filled_by(names.size, at => "case {at + 1}: {names[at]}")
}

// Two printed names look alike if this is the same for both. White space is left out first, since
// it could keep an accent from its letter.
fn appearance(printed: Str) -> Text {
  unicode.nfc(Text.from_chars(printed.chars.filter(c => not "{c}".is_blank())))
}

fn timeline_table(segments: [Segment], has_amendments: Bool) -> Text {
  var headings: List<Text> = [
    "From", "To", "Days", "Benefit", "Rate", "Paid", "Total", "Offsets a day",
  ]
  var alignments: List<unicode.Align> = [:left, :left, :right, :left, :right, :right, :right]
  if has_amendments {
    headings.insert(3, "Rules")
    alignments.insert(3, :left)
  }

  var rows: List<List<Text>> = [headings]
  for segment in segments {
    var dates: List<Text> = [
      "{Date.from_day_number(segment.from)}",
      "{Date.from_day_number(segment.to)}",
      segment.day_count().with_commas(),
    ]

    if has_amendments {
      dates.push(if segment.terms.amended_on is some(day) { "{day}" } else { "original" })
    }

    if segment.daily.entitlements.is_empty() { rows.push(dates + ["no benefit"]) }
    for at, entitlement in segment.daily.entitlements {
      paid = segment.daily.paid[at]
      rows.push(
        dates + [
          entitlement.benefit.name,
          entitlement.rate.with_commas(),
          paid.with_commas(),
          (paid * segment.day_count()).with_commas(),
          describe_offsets(segment, at),
        ]
      )

      for edit cell in dates { cell.clear() }
    }
  }

  unicode.format_table(rows, alignments)
}

fn describe_offsets(segment: Segment, target: Size) -> Text {
  daily = segment.daily
  var notes = daily.offsets
    .filter(offset => offset.target == target)
    .map(
      offset => "{offset.amount.with_commas()} for {daily.entitlements[offset.source].benefit.name}"
    )

  if not notes.is_empty()
      and daily.paid[target] > 0
      and daily.paid[target] == daily.entitlements[target].minimum {
    is_kept = segment.terms.kept.has(daily.entitlements[target].benefit)
    notes.push(if is_kept { "down to the kept minimum" } else { "down to the minimum" })
  }

  notes.join(", ")
}

fn comparison_table(compared: [Row]) -> Text {
  var rows: List<List<Text>> = [["Month", "Benefit", "Old", "New", "Difference", "Verdict"]]
  for row in compared {
    old_amount = row.difference.old_amount
    new_amount = row.difference.new_amount
    rows.push([
      "{row.month}",
      row.benefit.name,
      old_amount.with_commas(),
      new_amount.with_commas(),
      signed(new_amount - old_amount),
      row.difference.verdict().label,
    ])

    for part in row.difference.parts {
      for (amount, reason) in reasons(part) {
        rows.push(["", "", "", "", signed(amount), "  {reason}"])
      }
    }
  }

  unicode.format_table(rows, [:left, :left, :right, :right, :right])
}

// A part that's only partly approved has a line for each share, and a part of 0 has none.
fn reasons(part: Part) -> List<(Int, Text)> {
  cause: Text = match part.cause {
    :intended(change) => change.name
    :old_module => "UNEXPLAINED: the old module departs from the known shortcut"
    :new_calculation => "UNEXPLAINED: the new calculation departs from the intended changes"
  }

  var lines = List<(Int, Text)>()
  if part.cover is some(cover) {
    lines.push((cover.amount, "{cause}, approved by {cover.reference}"))
  }

  rest = part.amount - part.approved()
  if rest == 0 { return lines }
  reason = match (part.cause, part.cover) {
    (:intended(_), some(cover)) => "NOT APPROVED: {cause}, over the limit of {cover.reference}"
    (:intended(_), none) => "NOT APPROVED: {cause}"
    else => cause
  }

  lines.push((rest, reason))
  lines
}

fn signed(amount: Int) -> Text {
  if amount > 0 { "+{amount.with_commas()}" } else { amount.with_commas() }
}

fn findings(outcomes: [Outcome], names: [Text]) -> Text {
  var output = ""
  for at, outcome in outcomes {
    for row in outcome.rows {
      verdict = row.difference.verdict()
      if verdict is :failed | :review {
        output.add("{verdict.label}: {row.month} {row.benefit.name}: {names[at]}\n")
      }
    }
  }

  output
}

fn count_of(verdict: Verdict, outcomes: [Outcome]) -> Int {
  outcomes.sum(outcome => outcome.rows.count(row => row.difference.verdict() == verdict))
}

// Leaving a failed payment out of the report doesn't make the comparison pass.
fn ending(shown: [Outcome], whole: [Outcome]) -> Text {
  has_passed = comparison.passes(whole)
  var output = ""
  if not has_passed and comparison.passes(shown) {
    failures = count_of(:failed, whole).with_noun("payment")
    output.add(
      "Not shown: {failures} FAILED outside this month. Run without --month to see which.\n"
    )
  }

  counts = Verdict.all.map(verdict => "{count_of(verdict, shown).with_commas()} {verdict.name}")
  overall = if has_passed { "passed" } else { "FAILED" }
  output + "The comparison {overall}. Monthly payments: {counts.join(", ")}.\n"
}
