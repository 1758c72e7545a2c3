import ../service/fixtures { amended, day, span, work }
import ../service/rules { RuleSet, usual_set }
import ./funds { fund_with }

test topic_of {
  :gap                                       => :gap
  :shares_differ(:employer(1), [6000, 8000]) => :conflict
  :reasons_differ(1, [:medical, :study])     => :conflict
  :ends_differ(:work(1, 6000), day("2022-06-30")) => :conflict
  :leave_without_job(1)                      => :stray_leave
  :overbooked(20_000)                        => :overbooked
  :transfer_overlaps("Old")                  => :overlap
}

test "a gap is on the worklist whether or not an amendment stops it being bridged" {
  rules = amended(each("2023-01-01", "2022-12-22"), RuleSet { ..usual_set(), bridge_days: 0 })
  jobs = [work(1, 100, "2019-01-01", "2022-12-21"), work(1, 100, "2023-01-11", "")]
  expect worklist_of(fund_with(rules, [jobs])).map(item => item.finding)
    == [Finding { concern: :gap, span: span("2022-12-22", "2023-01-10") }]
}

test "a break is on the worklist whether or not an amendment makes it forfeit" {
  rules =
    amended(each("2018-01-02", "2018-01-01"), RuleSet { ..usual_set(), forfeiture: :forfeited })
  jobs = [work(1, 100, "2015-01-01", "2017-12-31"), work(1, 100, "2019-07-01", "")]
  expect worklist_of(fund_with(rules, [jobs])).map(item => item.finding)
    == [Finding { concern: :gap, span: span("2018-01-01", "2019-06-30") }]
}
