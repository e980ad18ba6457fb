import ./helpers { date, sample_rules }
import ./written { precedence_field }

fn whole_precedence() -> Text { precedence_field(sample_rules().precedence) }

// Returns why a rules file with these amendments is refused, or "" if it's accepted.
fn refusal(listed: Str) -> Text {
  _ = json.decode_strict<RulesFile>("\{{whole_precedence()},\"amendments\":{listed}}") catch e {
    return "{e}"
  }

  ""
}

fn refusal_of_one(fields: [Text]) -> Text { refusal("[\{{fields.join(",")}}]") }

const from_may = `"from":"2026-05-01"`

test "the list of amendments may be left out or empty, but not null" {
  expect json.decode_strict<RulesFile>("\{{whole_precedence()}}").amendments.is_empty()
  expect refusal("[]") == ""
  expect refusal("null").starts_with(`"amendments": `)
  expect refusal("[null]").starts_with(`"amendments[0]": `)
}

test "an amendment needs a day and a precedence, and takes no unknown field" {
  expect refusal_of_one([from_may, whole_precedence()]) == ""
  expect refusal_of_one([whole_precedence()]).contains("from")
  expect refusal_of_one([from_may]).contains("precedence")
  expect refusal_of_one([from_may, `"precedence":null`]).starts_with(`"amendments[0].precedence": `)
  expect refusal_of_one([from_may, whole_precedence(), `"to":"2026-06-01"`])
    .contains("isn't allowed")
}

test "protects_running is true or false, and not null" {
  for written in ["true", "false", "null", "1", `"true"`] {
    found = refusal_of_one([from_may, whole_precedence(), `"protects_running":` + written])
    if written is "true" | "false" {
      expect found == ""
    } else {
      expect found.starts_with(`"amendments[0].protects_running": `)
    }
  }
}

test "an amendment can't leave out or repeat a benefit" {
  all = sample_rules().precedence
  wrong_lists: List<List<Rule>> = [[], all[1..], all + all[..1], all[1..] + all[1..2]]
  for wrong in wrong_lists {
    expect refusal_of_one([from_may, precedence_field(wrong)])
      == `"amendments[0]": the precedence has to list each benefit exactly once`
  }
}

test "a day that doesn't exist or isn't in its form is refused, and its field is named" {
  wrong_texts = [
    "2026-02-29", "2026-04-31", "2026-13-01", "2026-05-00", "2026-5-1", "26-05-01", "20260501",
    "2026-05", "01.05.2026", "+2026-05-01", " 2026-05-01", "2026-05-01 ", "2026-05-01T00:00:00Z",
    "",
  ]
  wrong_values: List<Text> = ["null", "20574", "true", `{"year":2026,"month":5,"day":1}`]
  for written in wrong_texts.map(text => json.quote(text)) + wrong_values {
    expect refusal_of_one([`"from":` + written, whole_precedence()])
      .starts_with(`"amendments[0].from": `)
  }

  expect refusal_of_one([`"from":"2028-02-29"`, whole_precedence()]) == ""
}

fn amended_on(days: [Str]) -> History {
  History.of(RulesFile {
    original: sample_rules(),
    amendments: days.map(day => Amendment { from: date(day), rules: sample_rules() }),
  })
}

test "amendments in any order are each in force until the next begins" {
  history = amended_on(["9999-12-31", "2026-05-01", "2027-01-01", "2026-05-02"])
  for (day, expected) in [
    ("2026-04-30", "original"),
    ("2026-05-01", "2026-05-01"),
    ("2026-05-02", "2026-05-02"),
    ("2026-12-31", "2026-05-02"),
    ("9999-12-30", "2027-01-01"),
    ("9999-12-31", "9999-12-31"),
  ] {
    expect history.in_force(date(day).day_number())?.from == Date.parse(expected)
  }

  expect amended_on([]).in_force(0) is none
}

test "two amendments can't share a day, and the earliest such day is given" {
  expect amended_on([
    "2027-05-01", "2026-03-16", "2027-05-01", "2026-01-01", "2026-03-16",
  ]) fails RepeatedDay { day: Date { year: 2026, month: 3, day: 16 } }
}
