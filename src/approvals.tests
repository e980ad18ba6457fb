import json

fn lowering(reference: Str, up_to: Kroner?) -> Approval {
  Approval { reference, change: :new_precedence, may: :lower, benefits: [:unemployment], up_to }
}

fn cover_of(listed: [Approval], effect: Movement) -> Cover? {
  best_cover(listed, :new_precedence, :unemployment, effect)
}

test "an approval is for one change, one direction and its own benefits" {
  listed = [lowering("A", none)]
  expect cover_of(listed, -700) == Cover { reference: "A", amount: -700 }
  expect cover_of(listed, 700) is none
  expect best_cover(listed, :dated_offsets, :unemployment, -700) is none
  expect best_cover(listed, :new_precedence, :disability, -700) is none
  expect cover_of([], -700) is none
}

test "a limit covers up to its last krone" {
  expect cover_of([lowering("A", 700)], each(-700, -701)) == Cover { reference: "A", amount: -700 }
  expect cover_of([lowering("A", 0)], -1) is none
}

test "limits don't add up, and the first of equals is named" {
  listed = [lowering("A", 300), lowering("B", 400), lowering("C", 400)]
  expect cover_of(listed, -700) == Cover { reference: "B", amount: -400 }
}

// An approvals file whose one approval ends with these fields.
fn file_with(fields: Str) -> Text {
  `{"approved":[{"change":"new_precedence","may":"lower","benefits":["unemployment"],`
    + fields
    + "}]}"
}

// std/json also reads an integer in quotes, from 2^53 up.
fn kroner_in(written: Str) -> Kroner? {
  quoted = json.unquote(written) else return Kroner.of(try written.to_int())
  number = try quoted.parse_digits(10)
  if number >= 1 << 53 and quoted == "{number}" { number } else { none }
}

test "whatever is written as a limit is kept as that number of kroner, or refused" (
  limit: json.Sample,
) {
  written = limit.tree().json()
  kroner = kroner_in(written)
  found = json.decode_strict<ApprovalFile>(
    file_with(`"reference":"A","up_to":` + written)
  ) catch e {
    expect kroner is none and e.path.starts_with("approved[0].up_to")
    return
  }

  expect kroner is not none and found.approved == [lowering("A", kroner)]
}

test "a huge limit in quotes is still a limit" {
  source = file_with(`"reference":"A","up_to":"9222036854775807"`)
  expect json.decode_strict<ApprovalFile>(source).approved == [lowering("A", 9222036854775807)]
}
