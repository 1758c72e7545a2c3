import test_tabs { css }
import ../pages { open_sample, open_with, register_with, totals }
import ../service/fixtures { work }

with test_tabs

test "the worklist has each of the sample's open findings" {
  tab = open_sample("/worklist")
  expect tab.texts(css(".finding span")) == [
    "Nothing is on record for 273 days.",
    "Nothing is on record for 22 days.",
    "St. Anne's Hospital reports 60% and 100% for the same days.",
    "Employers report 200% of full time between them.",
    "St. Anne's Hospital reports leave, but no job.",
    "Nothing is on record for 883 days.",
    "The transfer from State Health Plan covers days that have other service.",
  ]
  expect tab.texts(css(".finding small"))[3] == "Jan 4, 2016 – Sep 30, 2016"
  expect tab.texts(css("nav .badge")) == ["7"]
  tab.click("Explained (1)")
  expect tab.texts(css(".worklist a")) == ["Dana Kowalski"]
}

test "a note takes a gap off the list, until it's reopened" {
  periods = [work(1, 100, "2025-01-01", "2025-06-30"), work(1, 100, "2025-09-01", "")]
  tab = open_with(register_with(periods), "/worklist")
  tab.click("Review Ada, Jul 1, 2025 – Aug 31, 2025")
  tab.click("Save note")
  expect tab.is_visible("Write an explanation.")
  tab.type("Explanation", "Summer at sea")
  tab.click("Save note")
  expect tab.is_visible("All clear. There's nothing to review.")
    and tab.count(css("nav .badge")) == 0

  tab.visit("/members/M-1")
  tab.type("Counted to", "2026-12-31")
  expect tab.texts(css(".findings q")) == ["Summer at sea"]
    and totals(tab) == ["1 y 303 d", "1 y 303 d"]
  tab.click("Reopen Jul 1, 2025 – Aug 31, 2025")
  expect tab.texts(css("nav .badge")) == ["1"]
}

test "choosing a report takes the disputed days out of the other" {
  periods = [work(1, 100, "2025-01-01", ""), work(1, 60, "2025-07-01", "2025-07-10")]
  tab = open_with(register_with(periods), "/members/M-1")
  expect totals(tab) == ["2 y 0 d", "1 y 361 d"]
  tab.click("Review Jul 1, 2025 – Jul 10, 2025")
  tab.click(css("label", showing: "Work at 100%"))
  expect tab.texts(css(".changed")) == ["2 y 0 d (no change)", "2 y 0 d (+4 d)"]

  tab.click(css("label", showing: "Work at 60%"))
  tab.click("Settle")
  expect tab.texts(css(".periods td:first-child"))
    == ["Jan 1, 2025 – Jun 30, 2025", "Jul 1, 2025 – Jul 10, 2025", "Jul 11, 2025 onward"]
  expect totals(tab) == ["2 y 0 d", "1 y 361 d"] and tab.count(css(".findings li")) == 0
}
