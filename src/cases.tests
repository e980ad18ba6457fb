import json
import ./written { award_json, case_json, cases_json }

// Returns why a case with these awards is refused, or "" if it's accepted.
fn refusal(awards: [Text]) -> Text {
  source = cases_json([case_json("Kari", awards)])
  _ = json.decode_strict<CaseFile>(source) catch e { return "{e}" }
  ""
}

test "awards of one benefit may touch, but not share a day" {
  march = award_json("sickness", "2026-03-01", "2026-03-31")
  other = award_json("parental", "2026-03-15", "2026-04-15")
  expect refusal([award_json("sickness", "2026-04-01", "2026-04-30"), other, march]) == ""
  expect refusal([award_json("sickness", "2026-03-31", "2026-04-30"), other, march])
    .contains("share a day")
}

test "an award may last one day, but can't run backward" {
  expect refusal([award_json("sickness", "2026-03-02", "2026-03-02")]) == ""
  expect refusal([award_json("sickness", "2026-03-02", "2026-03-01")]).contains("before it begins")
}

test "there has to be something to compare" {
  expect refusal([]).contains("at least one award")
  expect json.decode_strict<CaseFile>(`{"cases":[]}`) fails json.Error { .. }
}

test "a date that Python can't hold is refused" {
  expect refusal([award_json("sickness", "0000-01-01", "0000-01-01")]).contains("the year 0")
}
