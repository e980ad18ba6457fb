import ./helpers { award, date, month }

test "awards in any order are laid out with their gaps and overlaps" {
  calendar = Calendar.of([
    award(:unemployment, "2026-09-14", "2026-09-15"),
    award(:sickness, "2026-09-11", "2026-09-12"),
    award(:sickness, "2026-09-15", "2026-09-16", degree: 50),
  ])

  expect calendar.first == date("2026-09-11").day_number()
  expect calendar.days.map(day => day.get(:sickness)) == [1000, 1000, none, none, 500, 500]
  expect calendar.days.map(day => day.get(:unemployment)) == [none, none, none, 620, 650, none]
}

test "months are cut to the case, and know about leap years" {
  calendar = Calendar.of([award(:sickness, "2027-12-30", "2028-03-01")])
  months = month("2027-11").through(month("2028-04"))
  expect months.map(one => calendar.days_in(one).size) == [0, 2, 31, 29, 1, 0]
}

test "the last possible day has a month" {
  calendar = Calendar.of([award(:sickness, "9999-12-31", "9999-12-31")])
  expect calendar.days_in(month_of(calendar.last)).size == 1
}
