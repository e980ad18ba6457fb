// Writes the results as text.
import printf
import time { Date }
import unicode
import ./comparison { Outcome, Row }
import ./difference { Part, Verdict }
import ./timeline { Segment }

pub fn text(outcomes: [Outcome], has_amendments: Bool) -> Text {
  // A finding is traced to its case by name.
  proved require every outcome in outcomes { not outcome.name.is_blank() }
  proved require outcomes.all_distinct(outcome => outcome.name)

  names = printed_names(outcomes)
  var output = ""
  for at, outcome in outcomes {
    output.add("== {names[at]}\n\n")
    output.add(timeline_table(outcome.segments, has_amendments) + "\n")
    output.add(comparison_table(outcome.rows) + "\n")
  }

  output + summary(outcomes, names)
}

// Different names print alike if they only differ in their control characters. Then all the cases
// are numbered, since a number on just those could make them look like yet another.
fn printed_names(outcomes: [Outcome]) -> List<Text> {
  names = outcomes.map(outcome => printf.replace_control_chars(outcome.name))
  if Set.of(names).size == names.size { return names }
  List.filled_by(names.size, at => "case {at + 1}: {names[at]}")
}

fn timeline_table(segments: [Segment], has_amendments: Bool) -> Text {
  var headings: List<Text> = [
    "From", "To", "Days", "Benefit", "Rate", "Paid", "Total", "Offsets a day",
  ]
  var alignments: List<unicode.Align> = [:left, :left, :right, :left, :right, :right, :right]
  if has_amendments {
    headings.insert(3, "Rules")
    alignments.insert(3, :left)
  }

  var rows: List<List<Text>> = [headings]
  for segment in segments {
    var dates: List<Text> = [
      "{Date.from_day_number(segment.from)}",
      "{Date.from_day_number(segment.to)}",
      segment.day_count().with_commas(),
    ]

    if has_amendments {
      dates.push(if segment.terms.amended_on is some(day) { "{day}" } else { "original" })
    }

    if segment.daily.entitlements.is_empty() { rows.push(dates + ["no benefit"]) }
    for at, entitlement in segment.daily.entitlements {
      paid = segment.daily.paid[at]
      rows.push(
        dates + [
          entitlement.benefit.name,
          entitlement.rate.with_commas(),
          paid.with_commas(),
          (paid * segment.day_count()).with_commas(),
          describe_offsets(segment, at),
        ]
      )

      for edit cell in dates { cell.clear() }
    }
  }

  unicode.format_table(rows, alignments)
}

fn describe_offsets(segment: Segment, target: Size) -> Text {
  daily = segment.daily
  var notes = daily.offsets
    .filter(offset => offset.target == target)
    .map(
      offset => "{offset.amount.with_commas()} for {daily.entitlements[offset.source].benefit.name}"
    )

  if not notes.is_empty()
      and daily.paid[target] > 0
      and daily.paid[target] == daily.entitlements[target].minimum {
    is_kept = segment.terms.kept.has(daily.entitlements[target].benefit)
    notes.push(if is_kept { "down to the kept minimum" } else { "down to the minimum" })
  }

  notes.join(", ")
}

fn comparison_table(compared: [Row]) -> Text {
  var rows: List<List<Text>> = [["Month", "Benefit", "Old", "New", "Difference", "Verdict"]]
  for row in compared {
    old_amount = row.difference.old_amount
    new_amount = row.difference.new_amount
    rows.push([
      "{row.month}",
      row.benefit.name,
      old_amount.with_commas(),
      new_amount.with_commas(),
      signed(new_amount - old_amount),
      row.difference.verdict().label,
    ])

    for part in row.difference.parts {
      for (amount, reason) in reasons(part) {
        rows.push(["", "", "", "", signed(amount), "  {reason}"])
      }
    }
  }

  unicode.format_table(rows, [:left, :left, :right, :right, :right])
}

// A part that's only partly approved has a line for each share, and a part of 0 has none.
fn reasons(part: Part) -> List<(Int, Text)> {
  cause: Text = match part.cause {
    :intended(change) => change.name
    :old_module => "UNEXPLAINED: the old module departs from the known shortcut"
    :new_calculation => "UNEXPLAINED: the new calculation departs from the intended changes"
  }

  var lines = List<(Int, Text)>()
  if part.cover is some(cover) {
    lines.push((cover.amount, "{cause}, approved by {cover.reference}"))
  }

  rest = part.amount - part.approved()
  if rest == 0 { return lines }
  reason = match (part.cause, part.cover) {
    (:intended(_), some(cover)) => "NOT APPROVED: {cause}, over the limit of {cover.reference}"
    (:intended(_), none) => "NOT APPROVED: {cause}"
    else => cause
  }

  lines.push((rest, reason))
  lines
}

fn signed(amount: Int) -> Text {
  if amount > 0 { "+{amount.with_commas()}" } else { amount.with_commas() }
}

fn summary(outcomes: [Outcome], names: [Text]) -> Text {
  var output = ""
  for at, outcome in outcomes {
    for row in outcome.rows {
      verdict = row.difference.verdict()
      if verdict is :failed | :review {
        output.add("{verdict.label}: {row.month} {row.benefit.name}: {names[at]}\n")
      }
    }
  }

  counts = Verdict.all.map(verdict => {
    count = outcomes.sum(outcome => outcome.rows.count(row => row.difference.verdict() == verdict))
    "{count.with_commas()} {verdict.name}"
  })

  ending = if comparison.passes(outcomes) { "passed" } else { "FAILED" }
  output + "The comparison {ending}. Monthly payments: {counts.join(", ")}.\n"
}
