// Settles benefits that have these rates and minimums, in this order.
fn settled(terms: [(DailyRate, Kroner)]) -> Settlement {
  var entitlements = List<Entitlement>()
  for at, (rate, minimum) in terms {
    entitlements.push(Entitlement { benefit: Benefit.all[at], rate, minimum })
  }

  settle(entitlements)
}

test "the later benefit is reduced, down to its minimum" {
  expect settled([]).paid.is_empty()
  expect settled([(500, 0), (620, 0)]).paid == [500, 120]
  expect settled([(620, 0), (620, 0)]).paid == [620, 0]
  expect settled([(500, 0), (620, 200)]).paid == [500, 200]
}

test "a rate below the minimum is neither reduced nor topped up" {
  expect settled([(500, 0), (150, 200)]).paid == [500, 150]
}

test "income that one benefit has used up doesn't reduce the next" {
  day = settled([(500, 0), (300, 0), (620, 0)])
  expect day.paid == [500, 0, 420]
  expect day.offsets
    == [Offset { source: 0, target: 1, amount: 300 }, Offset { source: 0, target: 2, amount: 200 }]
}

test "a reduced benefit only counts for what it still pays" {
  expect settled([(500, 0), (800, 0), (620, 0)]).paid == [500, 300, 320]
}

test "protecting one benefit doesn't lower the total" {
  expect settled([(1000, 0), (600, 0), (900, 0)]).paid == [1000, 0, 500]
  expect settled([(1000, 0), (600, 200), (900, 0)]).paid == [1000, 200, 300]
}
