import test_tabs { css }
import ../pages { download, exact_totals, open_sample, open_with, totals, vesting }
import ../records/funds { fund_with, register_with }
import ../records/register { Person }
import ../service/fixtures { amended, work }
import ../service/rules { RuleSet, usual_set }

with test_tabs

test "each stretch has its days and credit, and they add up to the totals" {
  tab = open_sample("/")
  tab.click("Amara Okafor")
  expect tab.texts(css(".dates small")) == [
    "1,461 days", "1,277 days", "365 days", "184 days", "731 days", "852 days", "1,642 days",
    "915 days", "273 days", "1,553 days",
  ]
  expect tab.texts(css(".earned.eligibility .amount"))
    == ["1,461", "1,277", "365", "0", "731", "852", "1,642", "915", "0", "1,553"]
  expect tab.texts(css(".earned.benefit .amount"))
    == ["1,095.75", "1,277", "0", "0", "731", "511.2", "1,642", "549", "0", "1,242.4"]
  expect tab.texts(css(".figure .exact"))
    == ["8,796 days to Dec 31, 2026", "7,048.35 days to Dec 31, 2026"]
  expect totals(tab) == ["24 y 36 d", "19 y 113 d"]
  expect tab.texts(css(".dates span"))[2] == "Mar 1, 2009 – Feb 28, 2010"
  expect tab.texts(css(".earned small"))[..2] == ["at 100%", "at 75%"]
  expect tab.is_visible("Vested")
}

test "forfeited service is struck out, and left out of the totals" {
  periods = [work(1, 100, "2020-01-01", "2020-12-31"), work(2, 100, "2026-01-01", "")]
  tab = open_with(register_with(periods), "/members/M-1")
  expect tab.texts(css(".earned .is-forfeited")) == ["366", "366"]
  expect totals(tab) == ["1 y 0 d", "1 y 0 d"]
  expect not tab.is_visible("Vested")

  // Halfway through 2021, the gap wasn't yet a break.
  tab.type("Counted to", "2021-06-30")
  expect tab.count(css(".earned .is-forfeited")) == 0
  expect totals(tab) == ["1 y 1 d", "1 y 1 d"]
}

test "a number with odd characters still has an address" {
  var register = register_with([])
  register.add_member("7/B #2?", Person { name: "Bo" })
  tab = open_with(register, "/")
  tab.click("Bo")
  tab.reload()
  expect tab.texts(css("h1")) == ["Bo"]
}

test "an unknown number says so" {
  expect open_sample("/members/X-9").is_visible("No member has the number X-9")
}

test "a stretch names its rules on the screen and in print" {
  rules = amended("2023-01-01", RuleSet { ..usual_set(), whole_day_percent: 75 })
  tab = open_with(fund_with(rules, [[work(1, 60, "2019-01-01", "")]]), "/members/A-1")
  expect tab.texts(css(".story p"))[0].ends_with("Under the rules from Jan 1, 2023.")
  tab.set_printing(true)
  expect tab.texts(css(".dates small")) == ["1,461 days", "1,461 days"]
  [first, second] = tab.texts(css(".why small")) else panic("there should be two")
  expect first.ends_with("Under the original rules.")
    and second.ends_with("Under the rules from Jan 1, 2023.")
}

test "after a longer vesting period, the record, the list and the CSV agree on who is vested" {
  rules =
    amended("2025-01-01", RuleSet { ..usual_set(), vesting_years: 10, forfeiture: :forfeited })
  register = fund_with(rules, [
    [work(1, 100, "2019-01-01", "2025-06-30")],
    [work(1, 100, "2021-01-01", "2025-06-30")],
    [work(1, 100, "2021-01-01", "")],
  ])
  tab = open_with(register, "/")
  expect tab.texts(css(".stats dd"))[1] == "1"
  expect tab.texts(css(".members .two-lines.next > *")) == ["Vesting", "Dec 29, 2030"]
  expect download(tab, "Download service as CSV").lines()[1..] == [
    "A-1,Ann,2026-12-31,2373.0000,2373.0000,yes,0",
    "B-2,Bo,2026-12-31,0.0000,0.0000,no,0",
    "C-3,Cy,2026-12-31,2191.0000,2191.0000,no,0",
  ]

  tab.click("Ann")
  expect exact_totals(tab) == ["2,373", "2,373"] and tab.is_visible("Vested")
  expect vesting(tab) == ["5 years of eligibility service", "Reached Dec 30, 2023"]
  tab.back()
  tab.click("Cy")
  expect exact_totals(tab) == ["2,191", "2,191"] and not tab.is_visible("Vested")
  expect vesting(tab) == ["10 years of eligibility service", "Expected Dec 29, 2030"]
}

test "vesting that's out of reach gives the period in force on the day counted to" {
  rules = amended("2025-01-01", RuleSet { ..usual_set(), vesting_years: 3 })
  tab = open_with(fund_with(rules, [[work(1, 100, "2021-01-01", "2024-12-31")]]), "/members/A-1")
  expect exact_totals(tab) == ["1,461", "1,461"] and not tab.is_visible("Vested")
  for (date, years) in [("2026-12-31", 3), ("2025-01-01", 3), ("2024-12-31", 5)] {
    tab.type("Counted to", date)
    expect vesting(tab) == ["{years} years of eligibility service", "Not within 60 years"]
  }
}
