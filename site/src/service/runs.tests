import ./fixtures { day, span, work }

fn spans_on_record(periods: [Period]) -> List<Span> {
  cut(periods, day("2022-01-01"))[1..].map(run => run.span)
}

test "overlapping jobs are cut wherever one begins or ends" {
  periods = [work(2, 40, "2020-06-01", "2021-03-31"), work(1, 60, "2020-01-01", "2020-12-31")]
  expect spans_on_record(periods) == [
    span("2020-01-01", "2020-05-31"),
    span("2020-06-01", "2020-12-31"),
    span("2021-01-01", "2021-03-31"),
    span("2021-04-01", "2021-12-31"),
  ]
}

test "reports that meet and agree make one run" {
  periods = [work(1, 60, "2020-01-01", "2020-12-31"), work(1, 60, "2021-01-01", "")]
  expect spans_on_record(periods) == [span("2020-01-01", "2021-12-31")]
}

test "an empty record is one empty run" {
  expect cut([], day("2022-01-01")) == [Run { span: span("1900-01-01", "2021-12-31"), facts: [] }]
}
