import time { Date }
import ./amendments { Amendment }
import ./cases { Awards }
import ./helpers { award, date, month, sample_rules, schedule_of }

fn timeline_of(awards: Awards, listed: [Amendment] = []) -> List<Segment> {
  segments(schedule_of(awards, sample_rules(), listed))
}

fn outline(awards: Awards, listed: [Amendment] = []) -> List<Text> {
  timeline_of(awards, listed).map(segment => {
    "{Date.from_day_number(segment.from)} {Date.from_day_number(segment.to)} {segment.daily.paid}"
  })
}

test "an overlap, a new rate and a gap each begin a segment" {
  expect outline([
    award(:unemployment, "2026-09-01", "2026-09-20"),
    award(:sickness, "2026-09-10", "2026-09-20", degree: 50),
    award(:parental, "2026-09-30", "2026-09-30"),
  ])
    == [
      "2026-09-01 2026-09-09 [620]",
      "2026-09-10 2026-09-14 [500, 120]",
      "2026-09-15 2026-09-20 [500, 150]",
      "2026-09-21 2026-09-29 []",
      "2026-09-30 2026-09-30 [800]",
    ]
}

test "a renewal at the same rate doesn't, and nor does a new month" {
  expect outline([
    award(:sickness, "2026-01-20", "2026-02-10"),
    award(:sickness, "2026-02-11", "2026-03-05"),
  ]) == ["2026-01-20 2026-03-05 [1000]"]
}

test "an amendment does, even if it changes nothing or falls in a gap" {
  awards = [
    award(:sickness, "2026-01-01", "2026-01-10"),
    award(:sickness, "2026-01-20", "2026-01-31"),
  ]
  listed = ["2026-01-01", "2026-01-05", "2026-01-15", "2026-01-31", "2026-02-01"].map(
    day => Amendment { from: date(day), precedence: sample_rules().precedence }
  )
  expect outline(awards, listed) == [
    "2026-01-01 2026-01-04 [1000]",
    "2026-01-05 2026-01-10 [1000]",
    "2026-01-11 2026-01-14 []",
    "2026-01-15 2026-01-19 []",
    "2026-01-20 2026-01-30 [1000]",
    "2026-01-31 2026-01-31 [1000]",
  ]
}

test "a segment is shared among the months that it crosses" {
  timeline = timeline_of([
    award(:unemployment, "2026-01-30", "2026-03-02"),
    award(:sickness, "2026-02-28", "2026-03-01"),
  ])

  expect monthly_payments(timeline) == Map.of_pairs([
    ((month("2026-01"), :unemployment), 2 * 620),
    ((month("2026-02"), :unemployment), 27 * 620 + 100),
    ((month("2026-02"), :sickness), 1000),
    ((month("2026-03"), :unemployment), 100 + 620),
    ((month("2026-03"), :sickness), 1000),
  ])
}

test "the months are right over a new year, a leap day and the last possible day" {
  timeline = timeline_of([award(:sickness, "2027-12-31", "2028-03-01")])
  expect monthly_payments(timeline).values() == [1000, 31_000, 29_000, 1000]
  expect monthly_payments(timeline_of([award(:sickness, "9999-11-30", "9999-12-31")])).values()
    == [1000, 31_000]
}
