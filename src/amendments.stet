// The rules file: the original rules, and the amendments that replace them from a set day.
import json { Json }
import time { Date, DayNumber }
import ./rules { Rule, Rules }

// It's in force from its day until the next amendment begins. If it protects running benefits, it
// doesn't lower their minimums (schedule.stet).
pub data Amendment { from: Date, rules: Rules, protects_running: Bool = false }

pub fn Amendment.first_day(self) -> DayNumber {
  claim Date.from_day_number(result) == @from

  @from.day_number()
}

// The amendments may be in any order.
pub data RulesFile { original: Rules, amendments: List<Amendment> = [] }

pub RulesFile is Json

// The file has each precedence as a plain list, which is checked once the rest of its object has
// been read. A `format.Flat<Rules>` field would be shorter, but would change which mistake is
// reported first.
pub data WrittenAmendment { from: Date, precedence: List<Rule>, protects_running: Bool = false }
pub data WrittenFile { precedence: List<Rule>, amendments: List<Amendment> = [] }

pub Amendment is StandIn {
  rejection = rules.bad_precedence

  fn stand_in(self) -> WrittenAmendment {
    WrittenAmendment {
      from: @from,
      precedence: @rules.precedence,
      protects_running: @protects_running,
    }
  }

  fn from_stand_in(take written: WrittenAmendment) -> Amendment? {
    Amendment {
      from: written.from,
      rules: try Rules.of(take written.precedence),
      protects_running: written.protects_running,
    }
  }
}

pub RulesFile is StandIn {
  rejection = rules.bad_precedence

  fn stand_in(self) -> WrittenFile {
    WrittenFile { precedence: @original.precedence, amendments: @amendments }
  }

  fn from_stand_in(take written: WrittenFile) -> RulesFile? {
    RulesFile { original: try Rules.of(take written.precedence), amendments: written.amendments }
  }
}

// The rules for all time. The amendments are sorted once, so that no case has to read them all.
pub type History { pub readonly original: Rules, pub readonly amendments: List<Amendment> }
  claim every later in 0..@amendments.size {
    every earlier in 0..later {
      @amendments[earlier].first_day() < @amendments[later].first_day()
    }
  }

pub spec fn History.is_from(self, file: RulesFile) -> Bool {
  @original == file.original and is_permutation(@amendments, file.amendments)
}

// Two amendments begin on this day. A `where` couldn't say which day it was.
pub data RepeatedDay { day: Date }

pub fn History.of(file: RulesFile) -> History {
  claim succeeds == file.amendments.all_distinct(one => one.first_day())
  claim if succeeds { result.is_from(file) }

  in_order = file.amendments.sorted_by(one => one.first_day())
  for at in 1..in_order.size {
    if in_order[at - 1].first_day() == in_order[at].first_day() {
      fail RepeatedDay { day: in_order[at].from }
    }
  }

  History { original: file.original, amendments: in_order }
}

// Returns the latest amendment that has begun by this day, or none if the original rules hold.
pub fn History.in_force(self, day: Int) -> read Amendment? {
  claim (result is none) == every one in @amendments { day < one.first_day() }
  claim if result is some(found) {
    @amendments.has(found) and found.first_day() <= day and every one in @amendments {
      one == found or one.first_day() < found.first_day() or day < one.first_day()
    }
  }

  begun = @amendments.partition_point(one => one.first_day() <= day)
  if begun == 0 { return none }
  @amendments[begun - 1]
}

pub fn History.rules_on(self, day: Int) -> read Rules {
  claim if @in_force(day) is none { result == @original }
  claim if @in_force(day) is some(found) { result == found.rules }

  if @in_force(day) is some(amendment) { amendment.rules } else { @original }
}

// The two only differ in amendments that begin after this day.
pub spec fn History.agrees_until(self, other: History, day: Int) -> Bool {
  @original == other.original
    and (every one in @amendments { day < one.first_day() or other.amendments.has(one) })
    and every one in other.amendments { day < one.first_day() or @amendments.has(one) }
}
