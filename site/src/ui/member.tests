import test_tabs { css }
import ../pages { open_sample, open_with, register_with, totals }
import ../records/register { Person }
import ../service/fixtures { work }

with test_tabs

test "each stretch has its days and credit, and they add up to the totals" {
  tab = open_sample("/")
  tab.click("Amara Okafor")
  expect tab.texts(css(".dates small")) == [
    "1,461 days", "1,277 days", "365 days", "184 days", "731 days", "852 days", "1,642 days",
    "915 days", "273 days", "1,553 days",
  ]
  expect tab.texts(css(".earned.eligibility .amount"))
    == ["1,461", "1,277", "365", "0", "731", "852", "1,642", "915", "0", "1,553"]
  expect tab.texts(css(".earned.benefit .amount"))
    == ["1,095.75", "1,277", "0", "0", "731", "511.2", "1,642", "549", "0", "1,242.4"]
  expect tab.texts(css(".figure .exact"))
    == ["8,796 days to Dec 31, 2026", "7,048.35 days to Dec 31, 2026"]
  expect totals(tab) == ["24 y 36 d", "19 y 113 d"]
  expect tab.texts(css(".dates span"))[2] == "Mar 1, 2009 – Feb 28, 2010"
  expect tab.texts(css(".earned small"))[..2] == ["at 100%", "at 75%"]
  expect tab.is_visible("Vested")
}

test "forfeited service is struck out, and left out of the totals" {
  periods = [work(1, 100, "2020-01-01", "2020-12-31"), work(2, 100, "2026-01-01", "")]
  tab = open_with(register_with(periods), "/members/M-1")
  expect tab.texts(css(".earned .is-forfeited")) == ["366", "366"]
  expect totals(tab) == ["1 y 0 d", "1 y 0 d"]
  expect not tab.is_visible("Vested")

  // Halfway through 2021, the gap wasn't yet a break.
  tab.type("Counted to", "2021-06-30")
  expect tab.count(css(".earned .is-forfeited")) == 0
  expect totals(tab) == ["1 y 1 d", "1 y 1 d"]
}

test "a number with odd characters still has an address" {
  var register = register_with([])
  register.add_member("7/B #2?", Person { name: "Bo" })
  tab = open_with(register, "/")
  tab.click("Bo")
  tab.reload()
  expect tab.texts(css("h1")) == ["Bo"]
}

test "an unknown number says so" {
  expect open_sample("/members/X-9").is_visible("No member has the number X-9")
}
