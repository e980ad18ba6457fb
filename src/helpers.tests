import time { Date, YearMonth }
import ./cases { Award, Benefit, Degree }

pub fn date(text: Str) -> Date { Date.parse(text) else panic("that's not a date") }
pub fn month(text: Str) -> YearMonth { YearMonth.parse(text) else panic("that's not a month") }

// At this income and full degree, sickness pays 1,000 a day, parental 800 and unemployment 620.
pub fn award(benefit: Benefit, from: Str, to: Str, degree: Degree = 100) -> Award {
  Award { benefit, from: date(from), to: date(to), yearly_income: 365_000, degree }
}
