import time { Date, YearMonth }
import ./amendments { Amendment, History, RulesFile }
import ./calendar { Calendar }
import ./cases { Award, Awards, Benefit, Degree }
import ./rules { Rule, Rules }
import ./schedule { Schedule }

pub fn date(text: Str) -> Date { Date.parse(text) else panic("that's not a date") }
pub fn month(text: Str) -> YearMonth { YearMonth.parse(text) else panic("that's not a month") }

// At this income and full degree, sickness pays 1,000 a day, parental 800 and unemployment 620.
pub fn award(benefit: Benefit, from: Str, to: Str, degree: Degree = 100) -> Award {
  Award { benefit, from: date(from), to: date(to), yearly_income: 365_000, degree }
}

// Unlike the old order, this has unemployment last.
pub fn sample_rules() -> Rules {
  Rules {
    precedence: [
      Rule { benefit: :sickness, daily_minimum: 0 },
      Rule { benefit: :parental, daily_minimum: 0 },
      Rule { benefit: :work_assessment, daily_minimum: 250 },
      Rule { benefit: :disability, daily_minimum: 300 },
      Rule { benefit: :unemployment, daily_minimum: 100 },
    ],
  }
}

pub fn history_of(original: Rules, listed: [Amendment] = []) -> History {
  History.of(RulesFile { original, amendments: listed })
}

pub fn schedule_of(awards: Awards, original: Rules, listed: [Amendment] = []) -> Schedule {
  Schedule.of(Calendar.of(awards), history_of(original, listed))
}

// Generated awards and rules. The awards are kept close together so that they often overlap.
type Days = Int where 0 <= it <= 45
type Income = Int where 0 <= it <= 1_000_000
type Minimum = Int where 0 <= it <= 1_000

pub data DrawnAward { benefit: Benefit, start: Days, length: Days, income: Income, degree: Degree }
pub data DrawnRules { ranks: [u8; 5], minimums: [Minimum; 5] }
pub data DrawnAmendment { start: Days, drawn: DrawnRules, protects_running: Bool }

// Leaves out any award that shares a day with an earlier one of its benefit, as a case can't have
// it.
pub fn drawn_awards(earliest: Str, first: DrawnAward, more: [DrawnAward]) -> Awards {
  var awards = List<Award>()
  for drawn in [first] + more {
    from = Date.from_day_number(date(earliest).day_number() + drawn.start)
    to = Date.from_day_number(from.day_number() + drawn.length)
    if awards.any(had => had.benefit == drawn.benefit and had.from <= to and from <= had.to) {
      continue
    }

    awards.push(Award {
      benefit: drawn.benefit,
      from,
      to,
      yearly_income: drawn.income,
      degree: drawn.degree,
    })
  }

  awards
}

pub fn DrawnRules.rules(self) -> Rules {
  Rules {
    precedence: Benefit.all
      .sorted_by(benefit => @ranks[Int(benefit)])
      .map(benefit => Rule { benefit, daily_minimum: @minimums[Int(benefit)] }),
  }
}

// Leaves out any amendment that has the day of an earlier one, as a rules file can't have it.
pub fn drawn_amendments(earliest: Str, drawn: [DrawnAmendment]) -> List<Amendment> {
  var listed = List<Amendment>()
  for one in drawn {
    from = Date.from_day_number(date(earliest).day_number() + one.start)
    if listed.any(had => had.from == from) { continue }
    listed.push(Amendment {
      from,
      rules: one.drawn.rules(),
      protects_running: one.protects_running,
    })
  }

  listed
}
