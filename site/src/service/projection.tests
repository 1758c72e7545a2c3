import ./fixtures { day, leave, work }
import ./model { Choices, Entry, Small, count_by_day, history }
import ./rules { usual_rules }

// The milestones are 5 and 20 years of eligibility, and 30 of benefit service.
fn statuses(periods: [Period], as_of: Str, plan: Plan = :as_recorded) -> List<Status> {
  rules = usual_rules()
  counted = ledger_of(periods, rules, day(as_of) + 1)
  project(periods, rules, counted, plan).forecasts.map(forecast => forecast.status)
}

test "half time vests on time, and takes twice as long over the benefit" {
  expect statuses([work(1, 50, "2001-01-01", "")], "2010-06-30") == [
    :reached(day("2005-12-30")),
    :expected(day("2020-12-26")),
    :expected(day("2060-12-16")),
  ]
}

test "a milestone is reached on its own day, and not before" {
  job = [work(1, 100, "2001-01-01", "")]
  expect statuses(job, "2005-12-29")[0] == :expected(day("2005-12-30"))
  expect statuses(job, "2005-12-30")[0] == :reached(day("2005-12-30"))
}

test "leave that's already booked puts the date back" {
  periods = [work(1, 100, "2001-01-01", ""), leave(1, :study, "2004-01-01", "2004-01-10")]
  expect statuses(periods, "2002-01-01")[0] == :expected(day("2006-01-09"))
}

test "someone who has left gets no further, unless the plan is to come back" {
  left = [work(1, 100, "2001-01-01", "2002-12-31")]
  expect statuses(left, "2003-12-31") == [:out_of_reach, :out_of_reach, :out_of_reach]
  expect statuses(left, "2003-12-31", plan: :working(10_000))[0] == :expected(day("2006-12-30"))

  // By 2005 those two years have been forfeited.
  expect statuses(left, "2004-12-31", plan: :working(10_000))[0] == :expected(day("2009-12-30"))
}

test "a date is the first on which a daily count has enough" (
  entries: List<Entry>,
  choices: Choices,
  measure: Measure,
  when: Small,
) {
  (periods, as_of) = (history(entries), when * 73)
  rules = Rules {
    ..choices.rules(),
    vesting_years: 2,
    milestones: [Milestone { name: "One", years: 1, measure }],
  }

  has_enough = count_by_day(periods, rules).map(((eligibility, benefit)) => {
    (if measure is :benefit { benefit } else { eligibility }) >= 3_650_000
  })

  expected: Status = if has_enough[as_of] {
    :reached((has_enough[..as_of].find_last_where(it => not it) else -1) + 1)
  } else if has_enough[as_of..].find(true) is some(wait) {
    :expected(as_of + wait)
  } else {
    :out_of_reach
  }

  counted = ledger_of(periods, rules, as_of + 1)
  expect project(periods, rules, counted, :as_recorded).forecasts[1].status == expected
}
