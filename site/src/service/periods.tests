import ./fixtures { day, leave, work }

test "a day's facts don't depend on the order of entry" {
  job = work(1, 60, "2020-01-01", "2020-12-31")
  away = leave(1, :study, "2020-06-01", "2020-06-30")
  expect facts_on([away, job], day("2020-06-30")) == [job.fact, away.fact]
  expect facts_on([job, away], day("2020-06-30")) == [job.fact, away.fact]
  expect facts_on([job, away], day("2020-07-01")) == [job.fact]
  expect facts_on([job, away], day("2021-01-01")).is_empty()
}

test "a split leaves two periods that meet" {
  expect split([work(1, 60, "2020-01-01", "")], 0, day("2020-03-01")) == [
    work(1, 60, "2020-01-01", "2020-02-29"),
    work(1, 60, "2020-03-01", ""),
  ]
}
