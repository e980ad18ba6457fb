fn lowering(reference: Str, up_to: Kroner?) -> Approval {
  Approval { reference, change: :new_precedence, may: :lower, benefits: [:unemployment], up_to }
}

fn cover_of(listed: [Approval], effect: Movement) -> Cover? {
  best_cover(listed, :new_precedence, :unemployment, effect)
}

test "an approval is for one change, one direction and its own benefits" {
  listed = [lowering("A", none)]
  expect cover_of(listed, -700) == Cover { reference: "A", amount: -700 }
  expect cover_of(listed, 700) is none
  expect best_cover(listed, :dated_offsets, :unemployment, -700) is none
  expect best_cover(listed, :new_precedence, :disability, -700) is none
  expect cover_of([], -700) is none
}

test "a limit covers up to its last krone" {
  expect cover_of([lowering("A", 700)], each(-700, -701)) == Cover { reference: "A", amount: -700 }
  expect cover_of([lowering("A", 0)], -1) is none
}

test "limits don't add up, and the first of equals is named" {
  listed = [lowering("A", 300), lowering("B", 400), lowering("C", 400)]
  expect cover_of(listed, -700) == Cover { reference: "B", amount: -400 }
}
