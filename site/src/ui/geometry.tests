import ../service/fixtures { day, leave, work }

test "the axis has whole years, and reaches dates that are still to come" {
  periods = [work(1, 100, "2021-03-01", ""), leave(1, :study, "2024-01-01", "2024-12-31")]
  scale = scale_for(periods, day("2022-05-01"))
  expect scale.ticks().map(tick => tick.0) == [2021, 2022, 2023, 2024]
  expect scale.at(day("2021-01-01")) == 0.0 and scale.at(end_of_time) == 100.0
  expect scale_over(day("1987-10-01"), day("2027-01-01")).ticks().map(tick => tick.0)
    == [1990, 1995, 2000, 2005, 2010, 2015, 2020, 2025]
}

test "periods share a row only if they don't overlap" {
  (first, second) = (work(1, 100, "2001-01-01", "2001-12-31"), work(1, 50, "2002-01-01", ""))
  (away, other) = (leave(1, :study, "2001-06-01", "2001-06-30"), work(2, 50, "2003-01-01", ""))
  expect lanes_of([other, away, second, first]).map(lane => lane.rows)
    == [[[first, second], [away]], [[other]]]
}
