// Writes the results as text.
import time { Date }
import unicode
import ./offsets { Settlement }
import ./timeline { Segment }

pub fn timeline_table(segments: [Segment]) -> Text {
  var rows: List<List<Text>> = [
    ["From", "To", "Days", "Benefit", "Rate", "Paid", "Total", "Offsets a day"],
  ]
  for segment in segments {
    var dates: List<Text> = [
      "{Date.from_day_number(segment.from)}",
      "{Date.from_day_number(segment.to)}",
      segment.day_count().with_commas(),
    ]

    if segment.daily.entitlements.is_empty() { rows.push(dates + ["no benefit"]) }
    for at, entitlement in segment.daily.entitlements {
      paid = segment.daily.paid[at]
      rows.push(
        dates + [
          entitlement.benefit.name,
          entitlement.rate.with_commas(),
          paid.with_commas(),
          (paid * segment.day_count()).with_commas(),
          describe_offsets(segment.daily, at),
        ]
      )

      dates = ["", "", ""]
    }
  }

  unicode.format_table(rows, [:left, :left, :right, :left, :right, :right, :right])
}

fn describe_offsets(daily: Settlement, target: Size) -> Text {
  var notes = daily.offsets
    .filter(offset => offset.target == target)
    .map(
      offset => "{offset.amount.with_commas()} for {daily.entitlements[offset.source].benefit.name}"
    )

  if not notes.is_empty()
      and daily.paid[target] > 0
      and daily.paid[target] == daily.entitlements[target].minimum {
    notes.push("down to the minimum")
  }

  notes.join(", ")
}
