import ./fixtures { day, span }

expect "{date_of(dawn)}" == "1900-01-01"
expect "{date_of(end_of_time)}" == "2300-01-01"

test "a span includes its first and last days" {
  leap_year = span("2020-01-01", "2020-12-31")
  expect leap_year.days() == 366
  expect leap_year.has(day("2020-01-01")) and leap_year.has(day("2020-12-31"))
  expect not leap_year.has(day("2021-01-01"))
  expect leap_year.overlaps(span("2020-12-31", ""))
  expect not leap_year.overlaps(span("2021-01-01", ""))
}

test "a date outside the register's years has no day" {
  expect day_of(time.Date { year: 1899, month: 12, day: 31 }) is none
  expect day_of(time.Date { year: 2200, month: 1, day: 1 }) is none
  expect day_of(time.Date { year: 2199, month: 12, day: 31 }) is not none
}
