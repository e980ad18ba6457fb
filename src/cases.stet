// The made-up cases: who is awarded which benefit, and when.
import json { Json }
import time { Date }

pub type Benefit = sickness | parental | unemployment | work_assessment | disability

pub type Kroner = Int where it >= 0
pub type Degree = Int where 1 <= it <= 100

// Python has no year 0.
pub type AwardDate = Date where it.year >= 1, "can't be in the year 0"

// Both `from` and `to` are paid.
pub data Award {
  benefit: Benefit,
  from: AwardDate,
  to: AwardDate,
  yearly_income: Kroner,
  degree: Degree = 100,
} where from <= to, "an award can't end before it begins"

pub fn Award.day_count(self) -> Int { @to.day_number() - @from.day_number() + 1 }

pub type Awards = List<Award> where not it.is_empty(), "a case needs at least one award"

pub type Name = Text where not it.is_blank(), "can't be blank"

pub data Case { name: Name, awards: Awards }
  where not repeats_a_benefit(awards), "two awards of the same benefit share a day"

// A comparison of nothing would pass, so an empty list is refused.
pub data CaseFile { cases: List<Case> } where not cases.is_empty(), "there are no cases"

pub CaseFile is Json

// Returns the first name that an earlier case has too. A `where` couldn't say which name it was.
pub fn CaseFile.repeated_name(self) -> Text? {
  claim (result is none) == @cases.all_distinct(one => one.name)
  claim if result is some(name) {
    any later in 0..@cases.size {
      @cases[later].name == name and any earlier in 0..later { @cases[earlier].name == name }
    }
  }

  var seen = Set<Text>()
  for at, one in @cases {
    invariant every name: Text {
      seen.has(name) == any done in 0..at { @cases[done].name == name }
    }

    invariant @cases[..at].all_distinct(done => done.name)

    if seen.has(one.name) { return one.name }
    seen.add(one.name)
  }

  none
}

pub spec fn Award.has_day(self, day: Int) -> Bool { @from.day_number() <= day <= @to.day_number() }

// No two awards of one benefit share a day.
pub spec fn are_apart(awards: [Award]) -> Bool {
  every later in 0..awards.size {
    every earlier in 0..later { not clash(awards[earlier], awards[later]) }
  }
}

spec fn clash(one: Award, other: Award) -> Bool {
  one.benefit == other.benefit and one.from <= other.to and other.from <= one.to
}

fn repeats_a_benefit(awards: [Award]) -> Bool {
  claim result == not are_apart(awards)

  in_order = awards.sorted_by(award => (Int(award.benefit), award.from))
  for at in 1..in_order.size {
    earlier = in_order[at - 1]
    later = in_order[at]
    if earlier.benefit == later.benefit and later.from <= earlier.to { return true }
  }

  false
}
