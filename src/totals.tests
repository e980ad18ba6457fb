import ./helpers { award, month }
import ./timeline { timeline_of }

test "a segment is shared among the months that it crosses" {
  timeline = timeline_of([
    award(:unemployment, "2026-01-30", "2026-03-02"),
    award(:sickness, "2026-02-28", "2026-03-01"),
  ])

  expect monthly_payments(timeline) == Map.of_pairs([
    ((month("2026-01"), :unemployment), 2 * 620),
    ((month("2026-02"), :unemployment), 27 * 620 + 100),
    ((month("2026-02"), :sickness), 1000),
    ((month("2026-03"), :unemployment), 100 + 620),
    ((month("2026-03"), :sickness), 1000),
  ])
}

test "the months are right over a new year, a leap day and the last possible day" {
  timeline = timeline_of([award(:sickness, "2027-12-31", "2028-03-01")])
  expect monthly_payments(timeline).values() == [1000, 31_000, 29_000, 1000]
  expect monthly_payments(timeline_of([award(:sickness, "9999-11-30", "9999-12-31")])).values()
    == [1000, 31_000]
}
