import ./fixtures { amended, day, leave, work }
import ./model {
  Amending, Career, Count, Entry, Fund, Pick, Small, count_by_day, history, horizon_of, set_on,
}
import ./rules { Amendment, RuleSet, usual_rules, usual_set }

// The milestones are 5 and 20 years of eligibility, and 30 of benefit service.
fn statuses(
  periods: [Period],
  as_of: Str,
  plan: Plan = :as_recorded,
  rules: Rules = usual_rules(),
) -> List<Status> {
  counted = ledger_of(periods, rules, day(as_of) + 1)
  project(periods, rules, counted, plan).forecasts.map(forecast => forecast.status)
}

test "half time vests on time, and takes twice as long over the benefit" {
  expect statuses([work(1, 50, "2001-01-01", "")], "2010-06-30") == [
    :reached(day("2005-12-30")),
    :expected(day("2020-12-26")),
    :expected(day("2060-12-16")),
  ]
}

test "a milestone is reached on its own day, and not before" {
  job = [work(1, 100, "2001-01-01", "")]
  expect statuses(job, "2005-12-29")[0] == :expected(day("2005-12-30"))
  expect statuses(job, "2005-12-30")[0] == :reached(day("2005-12-30"))
}

test "leave that's already booked puts the date back" {
  periods = [work(1, 100, "2001-01-01", ""), leave(1, :study, "2004-01-01", "2004-01-10")]
  expect statuses(periods, "2002-01-01")[0] == :expected(day("2006-01-09"))
}

test "someone who has left gets no further, unless the plan is to come back" {
  left = [work(1, 100, "2001-01-01", "2002-12-31")]
  expect statuses(left, "2003-12-31") == [:out_of_reach, :out_of_reach, :out_of_reach]
  expect statuses(left, "2003-12-31", plan: :working(10_000))[0] == :expected(day("2006-12-30"))

  // By 2005 those two years have been forfeited.
  expect statuses(left, "2004-12-31", plan: :working(10_000))[0] == :expected(day("2009-12-30"))
}

test "a date is the first on which a daily count has enough" (
  entries: List<Entry>,
  fund: Fund,
  measure: Measure,
  when: Small,
) {
  (periods, as_of) = (history(entries), when * 73)
  rules = Rules { ..fund.rules(), milestones: [Milestone { name: "One", years: 1, measure }] }

  has_enough = count_by_day(periods, rules).map(it => {
    (if measure is :benefit { it.benefit } else { it.eligibility }) >= 3_650_000
  })

  expected: Status = if has_enough[as_of] {
    :reached((has_enough[..as_of].find_last_where(it => not it) else -1) + 1)
  } else if has_enough[as_of..].find(true) is some(wait) {
    :expected(as_of + wait)
  } else {
    :out_of_reach
  }

  counted = ledger_of(periods, rules, as_of + 1)
  expect project(periods, rules, counted, :as_recorded).forecasts[1].status == expected
}

type Elapsed = Int where 0 <= it <= 2400

// `totals` is the daily count, as it's planned to go on after `as_of`.
fn modeled_status(milestone: Milestone, totals: [Count], as_of: Int) -> Status {
  has_enough = totals.map(it => {
    (if milestone.measure is :benefit { it.benefit } else { it.eligibility })
      >= milestone.years * 3_650_000
  })

  if has_enough[as_of] {
    return :reached((has_enough[..as_of].find_last_where(it => not it) else -1) + 1)
  }

  :expected(as_of + (has_enough[as_of..].find(true) else return :out_of_reach))
}

fn modeled_vesting(rules: Rules, totals: [Count], as_of: Int) -> Forecast {
  day = totals[totals.size - 1].vested_on
  years = set_on(day else as_of, rules).vesting_years
  milestone = Milestone { name: "Vesting", years, measure: :eligibility }
  first = day else return Forecast { milestone, status: :out_of_reach }
  Forecast { milestone, status: if first <= as_of { :reached(first) } else { :expected(first) } }
}

test "a career's milestones fall as a daily count says, at its own hours or at others" (
  career: Career,
  fund: Fund,
  years: Pick,
  hours: Pick?,
  as_of: Elapsed,
) {
  periods = career.periods()
  size = Milestone { name: "Size", years: 1 + years, measure: :benefit }
  rules = Rules { ..fund.rules(), milestones: [size] }

  var plan = Plan.as_recorded, to_come = copy periods
  if hours is some(choice) {
    share = [2500, 5000, 10_000][choice]
    plan = :working(share)
    to_come.retain(it => it.span.from <= as_of)
    for edit period in to_come { period.span.until = min(period.span.until, as_of + 1) }
    to_come.push(Period {
      span: Span { from: as_of + 1, until: end_of_time },
      fact: :work(2, share),
    })
  }

  // Whatever goes on earns a quarter of each day or nothing, so three years take twelve at most.
  settled = max(max(as_of, horizon_of(periods)), rules.amendments.last()?.from else 0)
  totals = count_by_day(to_come, rules, last: settled + 12 * 365)
  expected = [
    modeled_vesting(rules, totals, as_of),
    Forecast { milestone: size, status: modeled_status(size, totals, as_of) },
  ]

  projection = project(periods, rules, ledger_of(periods, rules, as_of + 1), plan)
  expect projection.forecasts == expected

  days = expected.filter(it => it.status is :expected(_)).filter_map(it => it.status.day())
  expect projection.next().map(((_, day)) => day) == days.min()
}

test "a projection looks sixty years ahead, and no further" {
  job = [work(1, 50, "2001-01-01", "")]
  expect statuses(job, "2000-12-16")[2] == :expected(day("2060-12-16"))
  expect statuses(job, "2000-12-15")[2] == :out_of_reach
}

test "a projection uses future amendments, at other hours too" {
  rules = amended("2030-01-01", RuleSet { ..usual_set(), whole_day_percent: 75 })
  job = [work(1, 60, "2019-01-01", "")]
  expect statuses(job, "2026-12-31", rules: rules)[1..]
    == [:expected(day("2044-12-22")), :expected(day("2068-12-18"))]
  for (share, date) in [(7000, "2042-11-02"), (7500, "2038-12-26")] {
    expect statuses(job, "2026-12-31", plan: :working(share), rules: rules)[1]
      == :expected(day(date))
  }
}

// The milestones are near enough to fall among the amendments.
fn Fund.with_milestones(self) -> Rules {
  Rules {
    ..@rules(),
    milestones: [
      Milestone { id: 1, name: "Time", years: 2, measure: :eligibility },
      Milestone { id: 2, name: "Size", years: 1, measure: :benefit },
    ],
  }
}

fn outlook(periods: [Period], rules: Rules, as_of: Int, plan: Plan) -> Projection {
  project(periods, rules, ledger_of(periods, rules, as_of + 1), plan)
}

test "an amendment that repeats the rules before it moves no milestone, at any hours" (
  career: Career,
  fund: Fund,
  from: Elapsed,
  as_of: Elapsed,
) {
  (periods, rules) = (career.periods(), fund.with_milestones())
  if rules.has_amendment_from(from) { return }
  repeated = rules.adding(Amendment { from, rules: set_on(from - 1, rules) })
  for plan in [Plan.as_recorded, :working(4000)] {
    expect outlook(periods, repeated, as_of, plan).forecasts
      == outlook(periods, rules, as_of, plan).forecasts
  }
}

test "no later amendment moves a milestone that was reached, or the vesting period that applied" (
  career: Career,
  fund: Fund,
  later: Amending,
) {
  (periods, rules, from) = (career.periods(), fund.with_milestones(), later.day())
  if rules.has_amendment_from(from) { return }
  changed = rules.adding(Amendment { from, rules: later.choices.rules().original.value })
  was = outlook(periods, rules, from - 1, :as_recorded).forecasts
  now = outlook(periods, changed, from - 1, :as_recorded).forecasts
  for i, forecast in was {
    if forecast.status is :reached(_) { expect now[i] == forecast }
  }

  if was[0].status is :reached(_) {
    expect outlook(periods, changed, from + 5000, :as_recorded).forecasts[0] == was[0]
  }
}
