import time { Date, YearMonth }
import ./cases { Award, Benefit, Degree }
import ./rules { Rule, Rules }

pub fn date(text: Str) -> Date { Date.parse(text) else panic("that's not a date") }
pub fn month(text: Str) -> YearMonth { YearMonth.parse(text) else panic("that's not a month") }

// At this income and full degree, sickness pays 1,000 a day, parental 800 and unemployment 620.
pub fn award(benefit: Benefit, from: Str, to: Str, degree: Degree = 100) -> Award {
  Award { benefit, from: date(from), to: date(to), yearly_income: 365_000, degree }
}

// Unlike the old order, this has unemployment last.
pub fn sample_rules() -> Rules {
  Rules {
    precedence: [
      Rule { benefit: :sickness, daily_minimum: 0 },
      Rule { benefit: :parental, daily_minimum: 0 },
      Rule { benefit: :work_assessment, daily_minimum: 250 },
      Rule { benefit: :disability, daily_minimum: 300 },
      Rule { benefit: :unemployment, daily_minimum: 100 },
    ],
  }
}
