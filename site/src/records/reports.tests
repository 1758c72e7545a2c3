import ../service/fixtures { day, leave, transfer, work }
import ./funds { register_with }
import ./standing { ledger_to }

fn report(first: Str, last: Str) -> Report {
  Report { source: "library", first: time.Date.parse(first), last: time.Date.parse(last) }
}

test "a period's report reads back as that period" {
  register = register_with([])
  for period in [
    work(1, 60, "2001-01-01", ""),
    leave(2, :study, "2001-01-01", "2001-01-01"),
    transfer("Old", 0, "2001-01-01", "2001-12-31"),
  ] {
    expect report_of(period, register).period(register, "M-1") == period
  }
}

test "a report that makes no sense is refused" {
  register = register_with([])
  good = report("2001-01-01", "")
  expect report("", "").period(register, "M-1") fails Refusal.no_first_day
  expect report("2001-01-02", "2001-01-01").period(register, "M-1") fails Refusal.ends_too_soon
  expect report("2001-01-01", "9999-12-31").period(register, "M-1") fails Refusal.year_out_of_range
  expect report("1980-06-14", "").period(register, "M-1") fails Refusal.before_birth
  expect Report { ..good, source: " " }.period(register, "M-1") fails Refusal.no_employer_named
  expect Report { ..good, kind: :transfer }.period(register, "M-1") fails Refusal.open_transfer
  for percent in [none, some(Percent.units(0)), some(Percent.units(10_001))] {
    expect Report { ..good, percent }.period(register, "M-1") fails Refusal.bad_share
  }
}

test "service can begin on the day of birth, and a transfer can't buy over 100%" {
  register = register_with([])
  expect report("1980-06-15", "").period(register, "M-1") == work(1, 100, "1980-06-15", "")
  bought = Report { ..report("2001-01-01", "2001-12-31"), kind: :transfer }
  for percent in [none, some(Percent.units(-1)), some(Percent.units(10_001))] {
    expect Report { ..bought, percent }.period(register, "M-1") fails Refusal.bad_transfer_share
  }
}

test "filing a report adds its employer only if that's new" {
  var register = register_with([])
  file_report(edit register, "M-1", report("2001-01-01", ""), none)
  file_report(edit register, "M-1", Report { ..report("2002-01-01", ""), source: " Zoo " }, none)
  expect register.employers.values() == ["Library", "School", "Zoo"]
  expect register.member("M-1").periods
    == [work(1, 100, "2001-01-01", ""), work(3, 100, "2002-01-01", "")]
}

test "a fund's name in another case is the same fund" {
  bought = transfer("Old Fund", 50, "2001-01-01", "2001-12-31")
  var register = register_with([bought])
  file_report(
    edit register,
    "M-1",
    Report { ..report_of(bought, register), source: "OLD FUND" },
    none,
  )
  total = ledger_to(register.member("M-1"), register.rules, day("2001-12-31")).total
  expect total.benefit == 365 * 5000
}

test "a correction can respell a fund's only transfer, or join it to the fund's others" {
  (loud, usual) = (
    transfer("OLD", 50, "2001-01-01", "2001-12-31"),
    transfer("Old", 50, "2001-01-01", "2001-12-31"),
  )
  for (periods, typed) in [([loud].list(), "Old"), ([loud, usual].list(), "old")] {
    var register = register_with(periods)
    file_report(edit register, "M-1", Report { ..report_of(loud, register), source: typed }, loud)
    expect register.member("M-1").periods == periods.map(_ => usual)
  }
}
