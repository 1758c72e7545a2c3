import ../service/fixtures { amended, day, leave, unamended, work }
import ../service/periods { Period }
import ../service/rules { RuleSet, usual_rules, usual_set }
import ./funds { fund_with }
import ./register { Person }
import ./sample { sample_register }

fn activity_of(periods: List<Period>) -> Activity {
  activity_in(
    ledger_to(Member { person: Person { name: "Ada" }, periods }, usual_rules(), day("2020-06-30"))
  )
}

test "a member is on leave only when away from every job" {
  (job, away) = (work(1, 50, "2020-01-01", ""), leave(1, :study, "2020-06-01", ""))
  expect activity_of([]) == :not_working
  expect activity_of([work(1, 50, "2020-01-01", "2020-06-29")]) == :not_working
  expect activity_of([work(1, 50, "2020-01-01", "2020-06-30")]) == :working
  expect activity_of([job, away]) == :on_leave
  expect activity_of([job, away, work(2, 10, "2020-01-01", "")]) == :working
}

test "a gap that has been explained isn't counted as open" {
  rows = standings(sample_register(), day("2026-12-31"))
  expect rows.map(row => row.open_findings) == [1, 1, 1, 0, 0, 1, 1, 1, 1, 0]
}

test "a stricter rule lists whoever would lose their vesting first, and then the largest loss" {
  var register = Register()
  library = register.add_employer("Library")
  for (id, period) in [
    ("unaffected", work(library, 100, "2001-01-01", "")),
    ("loses a little", work(library, 50, "2026-01-01", "")),
    ("loses most", work(library, 50, "2001-01-01", "")),
    ("loses vesting", work(library, 50, "2021-01-01", "")),
  ] {
    register.add_member(id, Person { name: "Ada" })
    register.add_period(id, period)
  }

  shifts = shifts_under(
    unamended(RuleSet { ..usual_set(), whole_day_percent: 60 }),
    register,
    day("2026-12-31"),
  )
  expect shifts.map(it => it.id) == ["loses vesting", "loses most", "loses a little"]
}

test "those who would only have other dates come after those who would gain" {
  register = fund_with(usual_rules(), [
    [work(1, 40, "2027-01-01", "")],
    [work(1, 40, "2026-01-01", "")],
    [work(1, 100, "2026-01-01", "")],
  ])
  rules = amended("2026-06-01", RuleSet { ..usual_set(), whole_day_percent: 40 })
  expect shifts_under(rules, register, day("2026-12-31")).map(it => it.id) == ["B-2", "A-1"]
}
