import ./helpers { award, month }
import ./timeline { describe, timeline_of }

test "segments and gaps are cut at a month's edges, and no day is added" {
  whole = timeline_of([
    award(:sickness, "2027-12-31", "2028-02-10"),
    award(:parental, "2028-04-30", "2028-05-01"),
  ])

  for (shown, expected) in [
    ("2027-11", ""),
    ("2027-12", "2027-12-31 2027-12-31 [1000]"),
    ("2028-01", "2028-01-01 2028-01-31 [1000]"),
    ("2028-02", "2028-02-01 2028-02-10 [1000], 2028-02-11 2028-02-29 []"),
    ("2028-03", "2028-03-01 2028-03-31 []"),
    ("2028-04", "2028-04-01 2028-04-29 [], 2028-04-30 2028-04-30 [800]"),
    ("2028-05", "2028-05-01 2028-05-01 [800]"),
    ("2028-12", ""),
  ] {
    expect cut_to(whole, month(shown)).map(describe).join(", ") == expected
  }
}
