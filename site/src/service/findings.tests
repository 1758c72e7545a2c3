import ./fixtures { leave, span, transfer, work }
import ./rules { usual_rules }

fn found(periods: [Period]) -> List<(Concern, Span)> {
  findings_of(periods, usual_rules()).map(finding => (finding.concern, finding.span))
}

test "a gap is listed once it's over 14 days, and leaving isn't a gap" {
  first = work(1, 100, "2001-01-01", "2001-12-31")
  expect found([]).is_empty() and found([first]).is_empty()
  expect found([first, work(1, 100, "2002-01-15", "")]).is_empty()
  expect found([first, work(1, 100, "2002-01-16", "")])
    == [(:gap, span("2002-01-01", "2002-01-15"))]
}

test "an employer that contradicts itself is one finding, whatever else goes on" {
  periods = [
    work(1, 80, "2001-01-01", "2001-12-31"),
    work(1, 60, "2001-07-01", ""),
    work(2, 20, "2001-09-01", "2001-09-30"),
  ]
  expect found(periods)
    == [(:shares_differ(:employer(1), [6000, 8000]), span("2001-07-01", "2001-12-31"))]
}

test "a report that's only repeated contradicts nothing" {
  expect found([work(1, 80, "2001-01-01", ""), work(1, 80, "2001-07-01", "")]).is_empty()
}

test "leave needs a job with that employer, and one reason" {
  job = work(1, 100, "2001-01-01", "")
  june = span("2001-06-01", "2001-06-30")
  study = leave(1, :study, "2001-06-01", "2001-06-30")
  expect found([job, study]).is_empty()
  expect found([job, leave(2, :study, "2001-06-01", "2001-06-30")])
    == [(:leave_without_job(2), june)]
  expect found([job, study, leave(1, :medical, "2001-06-01", "")])
    == [(:reasons_differ(1, [:medical, :study]), june)]
}

test "jobs are overbooked past 150%, unless one is on leave" {
  (job, second) = (work(1, 100, "2001-01-01", ""), work(2, 51, "2002-01-01", ""))
  expect found([job, work(2, 50, "2002-01-01", "")]).is_empty()
  expect found([job, second]) == [(:overbooked(15_100), span("2002-01-01", ""))]
  expect found([job, second, leave(1, :personal, "2002-01-01", "")]).is_empty()
}

test "a transfer shouldn't overlap other service" {
  periods = [transfer("Old", 100, "2000-01-01", "2001-01-31"), work(1, 100, "2001-01-01", "")]
  expect found(periods) == [(:transfer_overlaps("Old"), span("2001-01-01", "2001-01-31"))]
}

test "a last day's review leaves out a report that was over before that day" {
  (goes_on, ends) = (work(1, 100, "2001-01-01", ""), work(1, 100, "2001-01-01", "2001-06-30"))
  periods = [goes_on, work(1, 100, "2001-01-01", "2001-06-29"), ends]
  expect findings_of(periods, usual_rules()).map(it => it.evidence(periods)) == [[goes_on, ends]]
}
