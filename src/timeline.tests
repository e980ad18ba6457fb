import time { Date }
import ./amendments { Amendment }
import ./calendar { Calendar }
import ./cases { Awards }
import ./old_system { DailyRate }
import ./offsets { Entitlement }
import ./rules { Rules }
import ./helpers {
  DrawnAmendment, DrawnAward, DrawnRules, award, date, drawn_amendments, drawn_awards, month,
  sample_rules, schedule_of,
}

fn timeline_of(awards: Awards, listed: [Amendment] = []) -> List<Segment> {
  segments(schedule_of(awards, sample_rules(), listed))
}

fn describe(segment: Segment) -> Text {
  "{Date.from_day_number(segment.from)} {Date.from_day_number(segment.to)} {segment.daily.paid}"
}

fn outline(awards: Awards, listed: [Amendment] = []) -> List<Text> {
  timeline_of(awards, listed).map(describe)
}

test "an overlap, a new rate and a gap each begin a segment" {
  expect outline([
    award(:unemployment, "2026-09-01", "2026-09-20"),
    award(:sickness, "2026-09-10", "2026-09-20", degree: 50),
    award(:parental, "2026-09-30", "2026-09-30"),
  ])
    == [
      "2026-09-01 2026-09-09 [620]",
      "2026-09-10 2026-09-14 [500, 120]",
      "2026-09-15 2026-09-20 [500, 150]",
      "2026-09-21 2026-09-29 []",
      "2026-09-30 2026-09-30 [800]",
    ]
}

test "a renewal at the same rate doesn't, and nor does a new month" {
  expect outline([
    award(:sickness, "2026-01-20", "2026-02-10"),
    award(:sickness, "2026-02-11", "2026-03-05"),
  ]) == ["2026-01-20 2026-03-05 [1000]"]
}

test "an amendment does, even if it changes nothing or falls in a gap" {
  awards = [
    award(:sickness, "2026-01-01", "2026-01-10"),
    award(:sickness, "2026-01-20", "2026-01-31"),
  ]
  listed = ["2026-01-01", "2026-01-05", "2026-01-15", "2026-01-31", "2026-02-01"].map(
    day => Amendment { from: date(day), rules: sample_rules() }
  )
  expect outline(awards, listed) == [
    "2026-01-01 2026-01-04 [1000]",
    "2026-01-05 2026-01-10 [1000]",
    "2026-01-11 2026-01-14 []",
    "2026-01-15 2026-01-19 []",
    "2026-01-20 2026-01-30 [1000]",
    "2026-01-31 2026-01-31 [1000]",
  ]
}

test "a segment is shared among the months that it crosses" {
  timeline = timeline_of([
    award(:unemployment, "2026-01-30", "2026-03-02"),
    award(:sickness, "2026-02-28", "2026-03-01"),
  ])

  expect monthly_payments(timeline) == Map.of_pairs([
    ((month("2026-01"), :unemployment), 2 * 620),
    ((month("2026-02"), :unemployment), 27 * 620 + 100),
    ((month("2026-02"), :sickness), 1000),
    ((month("2026-03"), :unemployment), 100 + 620),
    ((month("2026-03"), :sickness), 1000),
  ])
}

test "the months are right over a new year, a leap day and the last possible day" {
  timeline = timeline_of([award(:sickness, "2027-12-31", "2028-03-01")])
  expect monthly_payments(timeline).values() == [1000, 31_000, 29_000, 1000]
  expect monthly_payments(timeline_of([award(:sickness, "9999-11-30", "9999-12-31")])).values()
    == [1000, 31_000]
}

data PlainDay { amended_on: Date?, entitlements: List<Entitlement>, kept: Set<Benefit> }

// A slow model of amendments, which shares no code with the schedule. For each benefit on each day,
// it goes back through the days and the amendments for as long as a minimum would be carried on.
fn plain_day(days: Calendar, original: Rules, listed: [Amendment], day: Date) -> PlainDay {
  amendment = listed.filter(one => one.from <= day).max_by(one => one.from)
  var plain = PlainDay { amended_on: amendment?.from, entitlements: [], kept: Set() }
  for rule in (amendment?.rules else original).precedence {
    rate = plain_rate(days, rule.benefit, day) else continue
    var minimum = rule.daily_minimum, since = day
    loop {
      before = Date.from_day_number(since.day_number() - 1)
      if plain_rate(days, rule.benefit, before) is none { break }
      if listed.any(one => one.from == since and not one.protects_running) { break }
      earlier = listed.filter(one => one.from <= before).max_by(one => one.from)
      for had in (earlier?.rules else original).precedence {
        if had.benefit == rule.benefit { minimum = max(minimum, had.daily_minimum) }
      }

      since = before
    }

    if minimum > rule.daily_minimum { plain.kept.add(rule.benefit) }
    plain.entitlements.push(Entitlement { benefit: rule.benefit, rate, minimum })
  }

  plain
}

fn plain_rate(days: Calendar, benefit: Benefit, day: Date) -> DailyRate? {
  if day.day_number() < days.first { none } else { days.on(day.day_number()).get(benefit) }
}

test "the timeline agrees with a slow model, and is only cut where something changes" (
  first: DrawnAward,
  more: List<DrawnAward>,
  original: DrawnRules,
  drawn: List<DrawnAmendment>,
) {
  listed = drawn_amendments("2026-04-15", drawn)
  plan = schedule_of(drawn_awards("2026-04-15", first, more), original.rules(), listed)
  var previous: PlainDay? = none
  for segment in segments(plan) {
    found = PlainDay {
      amended_on: segment.terms.amended_on,
      entitlements: segment.daily.entitlements,
      kept: Set.of(segment.terms.kept),
    }

    for day in segment.from..=segment.to {
      expect found == plain_day(plan.calendar, original.rules(), listed, Date.from_day_number(day))
    }

    expect previous != found
    previous = found
  }
}

fn daily_payments(plan: Schedule) -> List<Settlement> {
  segments(plan).flat_map(segment => List.filled(segment.day_count(), segment.daily))
}

test "adding an amendment changes nothing that's paid before it" (
  first: DrawnAward,
  more: List<DrawnAward>,
  original: DrawnRules,
  added: DrawnAmendment,
  drawn: List<DrawnAmendment>,
) {
  awards = drawn_awards("2026-04-15", first, more)
  listed = drawn_amendments("2026-04-15", [added] + drawn)
  with_it = schedule_of(awards, original.rules(), listed)
  without = schedule_of(awards, original.rules(), listed[1..])
  days_before = max(listed[0].first_day() - with_it.calendar.first, 0)
  expect daily_payments(with_it).first_items(days_before)
    == daily_payments(without).first_items(days_before)
}

test "segments and gaps are cut at a month's edges, and no day is added" {
  whole = timeline_of([
    award(:sickness, "2027-12-31", "2028-02-10"),
    award(:parental, "2028-04-30", "2028-05-01"),
  ])

  for (shown, expected) in [
    ("2027-11", ""),
    ("2027-12", "2027-12-31 2027-12-31 [1000]"),
    ("2028-01", "2028-01-01 2028-01-31 [1000]"),
    ("2028-02", "2028-02-01 2028-02-10 [1000], 2028-02-11 2028-02-29 []"),
    ("2028-03", "2028-03-01 2028-03-31 []"),
    ("2028-04", "2028-04-01 2028-04-29 [], 2028-04-30 2028-04-30 [800]"),
    ("2028-05", "2028-05-01 2028-05-01 [800]"),
    ("2028-12", ""),
  ] {
    expect cut_to(whole, month(shown)).map(describe).join(", ") == expected
  }
}
