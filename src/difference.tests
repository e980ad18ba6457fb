import ./helpers { month }

const listed: List<Approval> = [
  Approval {
    reference: "A",
    change: :dated_offsets,
    may: :raise,
    benefits: [:parental],
    up_to: none,
  },
  Approval {
    reference: "B",
    change: :new_precedence,
    may: :lower,
    benefits: [:parental],
    up_to: 300,
  },
]

// In each of these, the model says that the shortcut pays 1,000.
fn verdict_on(old_amount: Kroner, after: [Kroner; 4], new_amount: Kroner) -> Verdict {
  model = Stages { shortcut: 1000, after }
  Difference(month("2026-03"), :parental, old_amount, new_amount, model, listed).verdict()
}

test "approved changes pass, even if they cancel out" {
  expect verdict_on(1000, [1000; 4], 1000) == :same
  expect verdict_on(1000, [1500; 4], 1500) == :approved
  expect verdict_on(1000, [1000, 700, 700, 700], 700) == :approved
  expect verdict_on(1000, [1200, 1000, 1000, 1000], 1000) == :approved
}

test "one krone more than is approved fails" {
  expect verdict_on(1000, [1000, 699, 699, 699], 699) == :failed  // It's over the limit.
  expect verdict_on(1000, [1000, 700, 699, 699], 699) == :failed  // That change isn't listed.
  expect verdict_on(1001, [1000, 700, 700, 700], 700) == :failed  // The old module strayed.
  expect verdict_on(1000, [1000, 800, 800, 800], 799) == :failed  // The new calculation strayed.
}

test "a reduction can't hide behind an increase" {
  expect verdict_on(1000, [1500, 1500, 1400, 1400], 1400) == :failed
  expect verdict_on(1100, [1000; 4], 1100) == :failed
}

test "a reduction that's smaller than the approved one isn't accounted for either" {
  expect verdict_on(1000, [1000, 700, 700, 700], 701) == :failed
}

test "an increase that isn't accounted for is flagged" {
  expect verdict_on(1000, [1000, 1000, 1000, 1100], 1100) == :review
  expect verdict_on(900, [1000; 4], 1000) == :review
}
