// Lays a case's awards out day by day, at the rates that the old module gives.
import time { DayNumber }
import ./cases { Award, Awards, Benefit }
import ./old_system { DailyRate, OldSystem }

// One day's rate for each benefit, which is none if the benefit isn't awarded on that day.
pub type Rates { by_benefit: [DailyRate?; Benefit.all.size] = [none; Benefit.all.size] }

pub Rates is Equal

pub fn Rates.get(self, benefit: Benefit) -> DailyRate? { @by_benefit[Int(benefit)] }
pub fn Rates.put(edit self, benefit: Benefit, rate: DailyRate) { @by_benefit[Int(benefit)] = rate }

// Every day from a case's first to its last, including any gaps between its awards.
pub data Calendar { first: DayNumber, last: DayNumber, days: List<Rates> }
  where first <= last and days.size == last - first + 1

pub fn Calendar.on(self, day: Int) -> Rates {
  require @first <= day <= @last

  @days[day - @first]
}

pub spec fn Calendar.awards(self, benefit: Benefit, day: Int) -> Bool {
  @first <= day <= @last and @on(day).get(benefit) is not none
}

// The benefit is awarded both on this day and on the day before, at any rates.
pub fn Calendar.is_running(self, benefit: Benefit, day: Int) -> Bool {
  claim result == (@awards(benefit, day - 1) and @awards(benefit, day))

  @first < day <= @last
    and @on(day - 1).get(benefit) is not none
    and @on(day).get(benefit) is not none
}

// A day has just the benefits that are awarded on it.
pub spec fn Calendar.has_benefits_of(self, awards: [Award]) -> Bool {
  every day in @first..=@last {
    every benefit: Benefit {
      (@on(day).get(benefit) is not none)
        == any award in awards { award.benefit == benefit and award.has_day(day) }
    }
  }
}

// Each day of the award has the rate that Python gave for that day.
pub spec fn Calendar.has_old_rates(self, award: Award) -> Bool {
  any OldSystem.daily_rates(asked) returned :ok(rates) {
    asked == award and @has_rates(award, rates)
  }
}

spec fn Calendar.has_rates(self, award: Award, rates: [DailyRate]) -> Bool {
  start = award.from.day_number()
  end = award.to.day_number()
  @first <= start
    and end <= @last
    and rates.size == end - start + 1
    and every day in start..=end { @on(day).get(award.benefit) == rates[day - start] }
}

// The calendar begins with the earliest award, and ends with the latest.
pub spec fn Calendar.spans(self, awards: [Award]) -> Bool {
  (every award in awards {
    @first <= award.from.day_number() and award.to.day_number() <= @last
  })
    and (any award in awards { award.from.day_number() == @first })
    and any award in awards { award.to.day_number() == @last }
}

pub fn Calendar.of(awards: Awards) -> Calendar {
  claim if succeeds { result.spans(awards) }
  claim if succeeds { result.has_benefits_of(awards) }
  claim if succeeds and cases.are_apart(awards) {
    every award in awards { result.has_old_rates(award) }
  }

  first = awards.map(award => award.from.day_number()).min() else panic("a case has an award")
  last = awards.map(award => award.to.day_number()).max() else panic("a case has an award")
  var calendar = Calendar { first, last, days: List.filled(last - first + 1, Rates {}) }
  for at, award in awards {
    invariant calendar.has_benefits_of(awards[..at])
    invariant if cases.are_apart(awards) {
      every earlier in 0..at { calendar.has_old_rates(awards[earlier]) }
    }

    calendar.add(award, old_system.daily_rates(award))
  }

  calendar
}

fn Calendar.add(edit self, award: Award, rates: [DailyRate]) {
  require @first <= award.from.day_number(), award.to.day_number() <= @last
  require rates.size == award.day_count()
  claim @first == old @first and @last == old @last
  claim @has_rates(award, rates)
  claim every day in @first..=@last {
    every benefit: Benefit {
      (benefit == award.benefit and award.has_day(day))
        or @on(day).get(benefit) == (old self).on(day).get(benefit)
    }
  }

  start = award.from.day_number() - @first
  for at, rate in rates { @days[start + at].put(award.benefit, rate) }
}
