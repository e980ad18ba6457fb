import json
import ./helpers { month }

fn lowering(reference: Str, up_to: Kroner?) -> Approval {
  Approval { reference, change: :new_precedence, may: :lower, benefits: [:unemployment], up_to }
}

fn cover_of(listed: [Approval], effect: Movement, in_month: Str = "2026-03") -> Cover? {
  best_cover(listed, :new_precedence, month(in_month), :unemployment, effect)
}

test "an approval is for one change, one direction and its own benefits" {
  listed = [lowering("A", none)]
  expect cover_of(listed, -700) == Cover { reference: "A", amount: -700 }
  expect cover_of(listed, 700) is none
  expect best_cover(listed, :dated_offsets, month("2026-03"), :unemployment, -700) is none
  expect best_cover(listed, :new_precedence, month("2026-03"), :disability, -700) is none
  expect cover_of([], -700) is none
}

test "a limit covers up to its last krone" {
  expect cover_of([lowering("A", 700)], each(-700, -701)) == Cover { reference: "A", amount: -700 }
  expect cover_of([lowering("A", 0)], -1) is none
}

test "limits don't add up, and the first of equals is named" {
  listed = [lowering("A", 300), lowering("B", 400), lowering("C", 400)]
  expect cover_of(listed, -700) == Cover { reference: "B", amount: -400 }
}

// Which of four months around a new year the approval covers in full.
fn covered_months(from_month: YearMonth?, to_month: YearMonth?) -> List<Bool> {
  listed = [Approval { ..lowering("A", 700), from_month, to_month }]
  ["2026-11", "2026-12", "2027-01", "2027-02"].map(in_month => {
    cover = cover_of(listed, -700, in_month) else return false
    expect cover.amount == -700
    true
  })
}

test "both of an approval's months are included, and an end that's left out is open" {
  expect covered_months(month("2026-12"), month("2027-01")) == [false, true, true, false]
  expect covered_months(month("2026-12"), month("2026-12")) == [false, true, false, false]
  expect covered_months(month("2026-12"), none) == [false, true, true, true]
  expect covered_months(none, month("2027-01")) == [true, true, true, false]
  expect covered_months(none, none) == [true, true, true, true]
}

test "an approval that has expired doesn't stand in the way of a smaller one" {
  listed = [Approval { ..lowering("A", none), to_month: month("2026-03") }, lowering("B", 400)]
  expect cover_of(listed, -700, "2026-03") == Cover { reference: "A", amount: -700 }
  expect cover_of(listed, -700, "2026-04") == Cover { reference: "B", amount: -400 }
}

// An approvals file whose one approval ends with these fields.
fn file_with(fields: Str) -> Text {
  `{"approved":[{"change":"new_precedence","may":"lower","benefits":["unemployment"],`
    + fields
    + "}]}"
}

// std/json also reads an integer in quotes, from 2^53 up.
fn kroner_in(written: Str) -> Kroner? {
  quoted = json.unquote(written) else return Kroner.of(try written.to_int())
  number = try quoted.parse_digits(10)
  if number >= 1 << 53 and quoted == "{number}" { number } else { none }
}

test "whatever is written as a limit is kept as that number of kroner, or refused" (
  limit: json.Sample,
) {
  written = limit.tree().json()
  kroner = kroner_in(written)
  found = json.decode_strict<ApprovalFile>(
    file_with(`"reference":"A","up_to":` + written)
  ) catch e {
    expect kroner is none and e.path.starts_with("approved[0].up_to")
    return
  }

  expect kroner is not none and found.approved == [lowering("A", kroner)]
}

test "a huge limit in quotes is still a limit" {
  source = file_with(`"reference":"A","up_to":"9222036854775807"`)
  expect json.decode_strict<ApprovalFile>(source).approved == [lowering("A", 9222036854775807)]
}

// Returns why an approval with these fields is refused, or "" if it's accepted.
fn refusal(fields: Str) -> Text {
  _ = json.decode_strict<ApprovalFile>(file_with(`"reference":"A",` + fields)) catch e {
    return "{e}"
  }

  ""
}

test "a month that doesn't exist or isn't in its form is refused, and its field is named" {
  field = each("from_month", "to_month")
  wrong_texts = [
    "2026-00", "2026-13", "2026-3", "26-03", "202603", "2026/03", "2026-03-01", "02026-03",
    "+2026-03", "-026-03", "2026-+3", " 2026-03", "2026-03 ", "2026-03\n", "2026", "",
  ]
  wrong_values: List<Text> = ["null", "202603", "true", "[2026,3]", `{"year":2026,"month":3}`]
  for written in wrong_texts.map(text => json.quote(text)) + wrong_values {
    expect refusal("\"{field}\":{written}").starts_with("\"approved[0].{field}\": ")
  }

  expect refusal("\"{field}\":\"2026-03\"") == ""
}

test "an approval may last one month, but can't run backward" {
  expect refusal(`"from_month":"2026-03","to_month":"2026-03"`) == ""
  expect refusal(`"from_month":"2026-12","to_month":"2027-01"`) == ""
  expect refusal(`"from_month":"2027-01","to_month":"2026-12"`)
    == `"approved[0]": to_month can't be before from_month`
}
