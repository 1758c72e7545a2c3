import ./fixtures { amended, day, leave, span, transfer, unamended, work }
import ./rules { RuleSet, usual_rules, usual_set }
import ./stretches { Kind }

fn ledger_to(last: Str, periods: [Period], rules: Rules = usual_rules()) -> Ledger {
  ledger_of(periods, rules, day(last) + 1)
}

// Returns the whole days of eligibility and of benefit service.
fn Ledger.days(self) -> (Int, Int) { (@total.eligibility / full_day, @total.benefit / full_day) }

fn Ledger.kinds(self) -> List<Kind> { @stretches.map(stretch => stretch.kind) }

// A year's work in 2001, a gap of this many days, and ten more days of work.
fn after_gap(days: Int, rules: Rules = usual_rules(), since: Str = "2001-01-01") -> Ledger {
  var back = work(1, 100, "2002-01-01", "")
  back.span.from += days
  ledger_of([work(1, 100, since, "2001-12-31"), back], rules, back.span.from + 10)
}

test "nothing on record, or nothing yet, is no service" {
  expect ledger_to("2020-12-31", []).stretches.is_empty()
  expect ledger_to("2020-12-31", [work(1, 100, "2021-01-01", "")]).stretches.is_empty()
  expect ledger_to("2021-01-01", [work(1, 100, "2021-01-01", "")]).days() == (1, 1)
}

test "three full-time reports of one year earn one year" {
  year = [
    work(1, 100, "2021-01-01", ""), work(2, 100, "2021-01-01", ""),
    transfer("Old", 100, "2021-01-01", ""),
  ]
  expect ledger_to("2021-12-31", year).days() == (365, 365)
}

test "a short gap is bridged for eligibility, and never for the benefit" {
  expect after_gap(31).kinds() == [:on_record, :bridged, :on_record]
  expect after_gap(31).days() == (406, 375)
  expect after_gap(32).kinds() == [:on_record, :gap, :on_record]
  expect after_gap(32).days() == (375, 375)
}

test "a gap isn't bridged until the member is back" {
  periods = [work(1, 100, "2001-01-01", "2001-12-31"), work(1, 100, "2002-01-11", "")]
  expect ledger_to("2002-01-10", periods).kinds() == [:on_record, :away]
  expect ledger_to("2002-01-10", periods).days() == (365, 365)
  expect ledger_to("2002-01-11", periods).days() == (376, 366)
}

test "by parity, a break forfeits service that's no longer than it" {
  expect after_gap(364).days() == (375, 375)
  expect after_gap(365).kinds()[1] == :service_break(:forfeited)
  expect after_gap(365).days() == (10, 10)
  expect after_gap(365).is_forfeited(0) and not after_gap(365).is_forfeited(2)
  expect after_gap(365, since: "2000-12-31").kinds()[1] == :service_break(:longer_than_break)
}

test "a fund can keep all service over a break, or only vested service" {
  expect after_gap(9000, rules: unamended(RuleSet { ..usual_set(), forfeiture: :kept })).days()
    == (375, 375)

  // From 2 January 1997 to the end of 2001 is 1,825 days, which is just five years.
  strict = unamended(RuleSet { ..usual_set(), forfeiture: :forfeited })
  expect after_gap(365, rules: strict, since: "1997-01-02").days() == (1835, 1835)
  expect after_gap(365, rules: strict, since: "1997-01-03").days() == (10, 10)
}

test "a leave's limit runs on across reports, and starts again after a day back" {
  job = work(1, 100, "2021-01-01", "")
  first_half = leave(1, :medical, "2021-01-01", "2021-04-30")
  unbroken = ledger_to("2021-12-31", [job, first_half, leave(1, :medical, "2021-05-01", "")])
  expect unbroken.days() == (180, 0)
  expect unbroken.stretches.map(stretch => stretch.span) == [
    span("2021-01-01", "2021-06-29"),
    span("2021-06-30", "2021-12-31"),
  ]

  broken = ledger_to("2021-12-31", [job, first_half, leave(1, :medical, "2021-05-02", "")])
  expect broken.days() == (120 + 1 + 180, 1)
}

test "years of leave that earn nothing are still not a break" {
  periods = [work(1, 100, "2001-01-01", ""), leave(1, :study, "2002-01-01", "2009-12-31")]
  expect ledger_to("2010-01-10", periods).days() == (375, 375)
}

test "a leave's limit is shared across employers, even one with no job on record" {
  job = work(1, 100, "2021-01-01", "")
  leaves = [leave(2, :medical, "2021-01-01", "2021-04-30"), leave(1, :medical, "2021-05-01", "")]
  expect ledger_to("2021-12-31", [job] + leaves).days() == (180, 120)
}

test "leave with no job, or a transfer that counts for nothing, still prevents a break" {
  rules = unamended(RuleSet { ..usual_set(), transfers: :nothing })
  jobs = [work(1, 100, "2001-01-01", "2001-12-31"), work(1, 100, "2010-01-01", "")]
  between = each(
    leave(2, :military, "2002-01-06", "2009-12-31"),
    transfer("Old", 100, "2002-01-06", "2009-12-31"),
  )
  expect ledger_to("2010-01-10", jobs, rules: rules).days() == (10, 10)
  expect ledger_to("2010-01-10", jobs + [between], rules: rules).days() == (365 + 5 + 10, 375)
}

test "each day earns by the rules in force on it, and its stretch ends where an amendment begins" {
  job = [work(1, 60, "2019-01-01", "")]
  rules = amended("2023-01-01", RuleSet { ..usual_set(), whole_day_percent: 75 })
  ledger = ledger_to("2026-12-31", job, rules: rules)
  expect ledger.total == Credit { eligibility: 2337_6000, benefit: 1753_2000 }
  expect ledger.stretches.map(stretch => stretch.span.days()) == [1461, 1461]
  expect ledger_to("2022-12-31", job, rules: rules) == ledger_to("2022-12-31", job)
}

fn with_medical_limit(first: Str, limit: Int) -> Ledger {
  var rules = usual_set()
  rules.leave[1].limit = limit
  periods = [work(1, 100, "2019-01-01", ""), leave(1, :medical, "2022-01-01", "2022-12-31")]
  ledger_to("2026-12-31", periods, rules: amended(first, rules))
}

test "a spell of leave runs on across an amendment, and each day is held to its own limit" {
  raised = with_medical_limit("2022-10-01", 300)
  expect raised.days() == (2764, 2557)
  expect raised.stretches[1..5].map(stretch => (stretch.span, stretch.rate.eligibility)) == [
    (span("2022-01-01", "2022-06-29"), full_day),
    (span("2022-06-30", "2022-09-30"), 0),
    (span("2022-10-01", "2022-10-27"), full_day),
    (span("2022-10-28", "2022-12-31"), 0),
  ]
  expect with_medical_limit("2022-05-01", 90).days() == (2677, 2557)
  expect with_medical_limit("2022-05-01", 180).days() == (2737, 2557)
}

test "the rules on a gap's first day decide whether it forfeits" {
  jobs = [work(1, 100, "2015-01-01", "2017-12-31"), work(1, 100, "2019-07-01", "")]
  strict = RuleSet { ..usual_set(), forfeiture: :forfeited }
  spared = ledger_to("2026-12-31", jobs, rules: amended("2018-01-02", strict))
  expect spared.days() == (3837, 3837) and spared.stretches[1].span.days() == 546
  expect ledger_to("2026-12-31", jobs, rules: amended("2018-01-01", strict)).days() == (2741, 2741)
}

test "the rules on a gap's first day decide whether it's bridged" {
  jobs = [work(1, 100, "2019-01-01", "2022-12-21"), work(1, 100, "2023-01-11", "")]
  strict = RuleSet { ..usual_set(), bridge_days: 0 }
  expect ledger_to("2026-12-31", jobs, rules: amended("2023-01-01", strict)).days() == (2922, 2902)
  expect ledger_to("2026-12-31", jobs, rules: amended("2022-12-22", strict)).days() == (2902, 2902)
}

test "a longer vesting period unvests nobody" {
  rules =
    amended("2025-01-01", RuleSet { ..usual_set(), vesting_years: 10, forfeiture: :forfeited })
  vested = ledger_to("2026-12-31", [work(1, 100, "2019-01-01", "2025-06-30")], rules: rules)
  expect vested.days() == (2373, 2373) and vested.vested_on == day("2023-12-30")
  expect ledger_to("2026-12-31", [work(1, 100, "2021-01-01", "2025-06-30")], rules: rules).days()
    == (0, 0)
}

test "a shorter vesting period reaches someone who's away only when they're back" {
  rules = amended("2025-01-01", RuleSet { ..usual_set(), vesting_years: 3 })
  stayed = [work(1, 100, "2021-01-01", "")]
  expect not ledger_to("2024-12-31", stayed, rules: rules).is_vested()
  expect ledger_to("2025-01-01", stayed, rules: rules).vested_on == day("2025-01-01")

  left = [work(1, 100, "2021-01-01", "2024-12-31")]
  expect ledger_to("2028-12-30", left, rules: rules).days() == (1461, 1461)
  expect ledger_to("2028-12-31", left, rules: rules).days() == (0, 0)
  back = ledger_to("2026-12-31", left + [work(1, 100, "2026-03-01", "")], rules: rules)
  expect back.days() == (1767, 1767) and back.vested_on == day("2026-03-01")
}

test "a day on record vests even if it earns nothing, and a bridged one doesn't" {
  rules = amended("2025-01-01", RuleSet { ..usual_set(), vesting_years: 3 })
  left = work(1, 100, "2021-01-01", "2024-12-31")
  for first in ["2025-01-01", "2025-01-11"] {
    expect ledger_to("2026-12-31", [left, leave(1, :study, first, "")], rules: rules).vested_on
      == day(first)
  }
}
