// Lays a case's awards out day by day, at the rates that the old module gives.
import time { Date, DayNumber, YearMonth }
import ./cases { Awards, Benefit }
import ./old_system { DailyRate }

// One day's rate for each benefit, which is none if the benefit isn't awarded on that day.
pub type Rates { by_benefit: [DailyRate?; Benefit.all.size] = [none; Benefit.all.size] }

pub Rates is Equal

pub fn Rates.get(self, benefit: Benefit) -> DailyRate? { @by_benefit[Int(benefit)] }
pub fn Rates.put(edit self, benefit: Benefit, rate: DailyRate) { @by_benefit[Int(benefit)] = rate }

// Every day from a case's first to its last, including any gaps between its awards.
pub data Calendar { first: DayNumber, last: DayNumber, days: List<Rates> }
  where first <= last and days.size == last - first + 1

pub fn Calendar.on(self, day: Int) -> Rates {
  require @first <= day <= @last

  @days[day - @first]
}

pub fn Calendar.of(awards: Awards) -> Calendar {
  claim if succeeds {
    every award in awards {
      result.first <= award.from.day_number() and award.to.day_number() <= result.last
    }
  }

  first = awards.map(award => award.from.day_number()).min() else panic("a case has an award")
  last = awards.map(award => award.to.day_number()).max() else panic("a case has an award")
  var days = List.filled(last - first + 1, Rates {})
  for award in awards {
    start = award.from.day_number() - first
    for at, rate in old_system.daily_rates(award) { days[start + at].put(award.benefit, rate) }
  }

  Calendar { first, last, days }
}

pub fn month_of(day: DayNumber) -> YearMonth { Date.from_day_number(day).year_month() }

pub fn Calendar.days_in(self, month: YearMonth) -> [Rates] {
  from = max(month.first_day().day_number(), @first)
  to = min(month.last_day().day_number(), @last)
  if from > to { return [] }
  @days[from - @first..to - @first + 1]
}
