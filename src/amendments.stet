// The rules file: the original rules, and the amendments that replace them from a set day.
import json { Json }
import time { Date, DayNumber }
import ./rules { Rule, lists_each_benefit_once }

// It's in force from its day until the next amendment begins. If it protects running benefits, it
// doesn't lower their minimums (schedule.stet).
pub data Amendment { from: Date, precedence: List<Rule>, protects_running: Bool = false }
  where lists_each_benefit_once(precedence), "the precedence has to list each benefit exactly once"

pub fn Amendment.first_day(self) -> DayNumber {
  claim Date.from_day_number(result) == @from

  @from.day_number()
}

// The amendments may be in any order.
pub data RulesFile { precedence: List<Rule>, amendments: List<Amendment> = [] }
  where lists_each_benefit_once(precedence), "the precedence has to list each benefit exactly once"

pub RulesFile is Json

// The rules for all time. The amendments are sorted once, so that no case has to read them all.
pub type History { pub readonly original: List<Rule>, pub readonly amendments: List<Amendment> }
  claim lists_each_benefit_once(@original)
  claim every later in 0..@amendments.size {
    every earlier in 0..later {
      @amendments[earlier].first_day() < @amendments[later].first_day()
    }
  }

pub spec fn History.is_from(self, file: RulesFile) -> Bool {
  @original == file.precedence and is_permutation(@amendments, file.amendments)
}

// Two amendments begin on this day. A `where` couldn't say which day it was.
pub data RepeatedDay { day: Date }

pub fn History.of(file: RulesFile) -> History {
  claim succeeds == file.amendments.all_distinct(one => one.first_day())
  claim if succeeds { result.is_from(file) }

  in_order = file.amendments.sorted_by(one => one.first_day())
  for at in 1..in_order.size {
    if in_order[at - 1].first_day() == in_order[at].first_day() {
      fail RepeatedDay { day: in_order[at].from }
    }
  }

  History { original: file.precedence, amendments: in_order }
}

// Returns the latest amendment that has begun by this day, or none if the original rules hold.
pub fn History.in_force(self, day: Int) -> read Amendment? {
  claim (result is none) == every one in @amendments { day < one.first_day() }
  claim if result is some(found) {
    @amendments.has(found) and found.first_day() <= day and every one in @amendments {
      one == found or one.first_day() < found.first_day() or day < one.first_day()
    }
  }

  begun = @amendments.partition_point(one => one.first_day() <= day)
  if begun == 0 { return none }
  @amendments[begun - 1]
}

pub fn History.precedence_on(self, day: Int) -> [Rule] {
  claim lists_each_benefit_once(result)
  claim if @in_force(day) is none { result == @original }
  claim if @in_force(day) is some(found) { result == found.precedence }

  if @in_force(day) is some(amendment) { amendment.precedence } else { @original }
}

// The two only differ in amendments that begin after this day.
pub spec fn History.agrees_until(self, other: History, day: Int) -> Bool {
  @original == other.original
    and (every one in @amendments { day < one.first_day() or other.amendments.has(one) })
    and every one in other.amendments { day < one.first_day() or @amendments.has(one) }
}
