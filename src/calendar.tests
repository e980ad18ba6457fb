import ./helpers { award, date }

test "awards in any order are laid out with their gaps and overlaps" {
  calendar = Calendar.of([
    award(:unemployment, "2026-09-14", "2026-09-15"),
    award(:sickness, "2026-09-11", "2026-09-12"),
    award(:sickness, "2026-09-15", "2026-09-16", degree: 50),
  ])

  expect calendar.first == date("2026-09-11").day_number()
  expect calendar.days.map(day => day.get(:sickness)) == [1000, 1000, none, none, 500, 500]
  expect calendar.days.map(day => day.get(:unemployment)) == [none, none, none, 620, 650, none]
}
