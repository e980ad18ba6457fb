import time { Date }
import ./amendments { Amendment }
import ./calendar { Calendar }
import ./cases { Awards, Benefit }
import ./old_system { DailyRate }
import ./offsets { Entitlement }
import ./rules { Rules }
import ./helpers {
  DrawnAmendment, DrawnAward, DrawnRules, award, date, drawn_amendments, drawn_awards, sample_rules,
  schedule_of,
}

pub fn timeline_of(awards: Awards, listed: [Amendment] = []) -> List<Segment> {
  segments(schedule_of(awards, sample_rules(), listed))
}

pub fn describe(segment: Segment) -> Text {
  "{Date.from_day_number(segment.from)} {Date.from_day_number(segment.to)} {segment.daily.paid}"
}

fn outline(awards: Awards, listed: [Amendment] = []) -> List<Text> {
  timeline_of(awards, listed).map(describe)
}

test "an overlap, a new rate and a gap each begin a segment" {
  expect outline([
    award(:unemployment, "2026-09-01", "2026-09-20"),
    award(:sickness, "2026-09-10", "2026-09-20", degree: 50),
    award(:parental, "2026-09-30", "2026-09-30"),
  ])
    == [
      "2026-09-01 2026-09-09 [620]",
      "2026-09-10 2026-09-14 [500, 120]",
      "2026-09-15 2026-09-20 [500, 150]",
      "2026-09-21 2026-09-29 []",
      "2026-09-30 2026-09-30 [800]",
    ]
}

test "a renewal at the same rate doesn't, and nor does a new month" {
  expect outline([
    award(:sickness, "2026-01-20", "2026-02-10"),
    award(:sickness, "2026-02-11", "2026-03-05"),
  ]) == ["2026-01-20 2026-03-05 [1000]"]
}

test "an amendment does, even if it changes nothing or falls in a gap" {
  awards = [
    award(:sickness, "2026-01-01", "2026-01-10"),
    award(:sickness, "2026-01-20", "2026-01-31"),
  ]
  listed = ["2026-01-01", "2026-01-05", "2026-01-15", "2026-01-31", "2026-02-01"].map(
    day => Amendment { from: date(day), rules: sample_rules() }
  )
  expect outline(awards, listed) == [
    "2026-01-01 2026-01-04 [1000]",
    "2026-01-05 2026-01-10 [1000]",
    "2026-01-11 2026-01-14 []",
    "2026-01-15 2026-01-19 []",
    "2026-01-20 2026-01-30 [1000]",
    "2026-01-31 2026-01-31 [1000]",
  ]
}

data PlainDay { amended_on: Date?, entitlements: List<Entitlement>, kept: Set<Benefit> }

// A slow model of amendments, which shares no code with the schedule. For each benefit on each day,
// it goes back through the days and the amendments for as long as a minimum would be carried on.
fn plain_day(days: Calendar, original: Rules, listed: [Amendment], day: Date) -> PlainDay {
  amendment = listed.filter(one => one.from <= day).max_by(one => one.from)
  var plain = PlainDay { amended_on: amendment?.from, entitlements: [], kept: Set() }
  for rule in (amendment?.rules else original).precedence {
    rate = plain_rate(days, rule.benefit, day) else continue
    var minimum = rule.daily_minimum, since = day
    loop {
      before = Date.from_day_number(since.day_number() - 1)
      if plain_rate(days, rule.benefit, before) is none { break }
      if listed.any(one => one.from == since and not one.protects_running) { break }
      earlier = listed.filter(one => one.from <= before).max_by(one => one.from)
      for had in (earlier?.rules else original).precedence {
        if had.benefit == rule.benefit { minimum = max(minimum, had.daily_minimum) }
      }

      since = before
    }

    if minimum > rule.daily_minimum { plain.kept.add(rule.benefit) }
    plain.entitlements.push(Entitlement { benefit: rule.benefit, rate, minimum })
  }

  plain
}

fn plain_rate(days: Calendar, benefit: Benefit, day: Date) -> DailyRate? {
  if day.day_number() < days.first { none } else { days.on(day.day_number()).get(benefit) }
}

test "the timeline agrees with a slow model, and is only cut where something changes" (
  first: DrawnAward,
  more: List<DrawnAward>,
  original: DrawnRules,
  drawn: List<DrawnAmendment>,
) {
  listed = drawn_amendments("2026-04-15", drawn)
  plan = schedule_of(drawn_awards("2026-04-15", first, more), original.rules(), listed)
  var previous: PlainDay? = none
  for segment in segments(plan) {
    found = PlainDay {
      amended_on: segment.terms.amended_on,
      entitlements: segment.daily.entitlements,
      kept: Set.of(segment.terms.kept),
    }

    for day in segment.from..=segment.to {
      expect found == plain_day(plan.calendar, original.rules(), listed, Date.from_day_number(day))
    }

    expect previous != found
    previous = found
  }
}

fn daily_payments(plan: Schedule) -> List<Settlement> {
  segments(plan).flat_map(segment => List.filled(segment.day_count(), segment.daily))
}

test "adding an amendment changes nothing that's paid before it" (
  first: DrawnAward,
  more: List<DrawnAward>,
  original: DrawnRules,
  added: DrawnAmendment,
  drawn: List<DrawnAmendment>,
) {
  awards = drawn_awards("2026-04-15", first, more)
  listed = drawn_amendments("2026-04-15", [added] + drawn)
  with_it = schedule_of(awards, original.rules(), listed)
  without = schedule_of(awards, original.rules(), listed[1..])
  days_before = max(listed[0].first_day() - with_it.calendar.first, 0)
  expect daily_payments(with_it).first_items(days_before)
    == daily_payments(without).first_items(days_before)
}
