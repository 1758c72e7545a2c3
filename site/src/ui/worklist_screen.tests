import test_tabs { css }
import ../pages {
  count_to_2026, exact_totals, go_to, import_return, job_ends, job_goes_on, open_days, open_record,
  open_sample, open_with, totals, totals_now,
}
import ../records/funds { register_with }
import ../records/register { Register }
import ../service/fixtures { day, work }

with test_tabs

test "the worklist has each of the sample's open findings" {
  tab = open_sample("/worklist")
  expect tab.texts(css(".finding span")) == [
    "Nothing is on record for 273 days.",
    "Nothing is on record for 22 days.",
    "St. Anne's Hospital reports 60% and 100% for the same days.",
    "Employers report 200% of full time between them.",
    "St. Anne's Hospital reports leave, but no job.",
    "Nothing is on record for 883 days.",
    "The transfer from State Health Plan covers days that have other service.",
  ]
  expect tab.texts(css(".finding small"))[3] == "Jan 4, 2016 – Sep 30, 2016"
  expect tab.texts(css("nav .badge")) == ["7"]
  tab.click("Explained (1)")
  expect tab.texts(css(".worklist a")) == ["Dana Kowalski"]
}

test "a note takes a gap off the list, until it's reopened" {
  periods = [work(1, 100, "2025-01-01", "2025-06-30"), work(1, 100, "2025-09-01", "")]
  tab = open_with(register_with(periods), "/worklist")
  tab.click("Review Ada, Jul 1, 2025 – Aug 31, 2025")
  tab.click("Save note")
  expect tab.is_visible("Write an explanation.")
  tab.type("Explanation", "Summer at sea")
  tab.click("Save note")
  expect tab.is_visible("All clear. There's nothing to review.")
    and tab.count(css("nav .badge")) == 0

  tab.visit("/members/M-1")
  count_to_2026(tab)
  expect tab.texts(css(".findings q")) == ["Summer at sea"]
    and totals(tab) == ["1 y 303 d", "1 y 303 d"]
  tab.click("Reopen Jul 1, 2025 – Aug 31, 2025")
  expect tab.texts(css("nav .badge")) == ["1"]
}

test "a double click on Reopen leaves the next finding's note" {
  periods = [(1, 60), (1, 80), (2, 100)].map(
    ((id, percent)) => work(id, percent, "2020-01-01", "2020-12-31")
  )
  tab = open_with(register_with(periods), "/worklist")
  for note in ["First", "Second"] {
    tab.click(css("tbody tr:first-child button"))
    tab.type("Explanation", note)
    tab.click("Save note")
  }

  tab.click("Explained (2)")
  tab.double_click(css("tbody tr:first-child button", text: "Reopen"))
  expect tab.texts(css(".finding q")) == ["Second"] and tab.texts(css("nav .badge")) == ["1"]
  tab.click("Undo last change")
  expect tab.texts(css(".finding q")) == ["First", "Second"]
}

test "a job that's reported as ending and as going on is asked about, in either order" {
  (first, second) = each((job_goes_on, job_ends), (job_ends, job_goes_on))
  tab = open_with(Register(), "/")
  import_return(tab, [first])
  import_return(tab, [second])
  expect totals_now(tab) == ["2,922", "2,922"]

  go_to(tab, "Worklist")
  expect tab.texts(css(".finding span"))
    == ["Library reports this job as ending on Jun 30, 2022, and as still going on."]
  expect tab.texts(css(".finding small")) == ["Jul 1, 2022 onward"]
  expect tab.texts(css(".worklist .badge")) == ["Conflicting reports"]
}

test "reports that meet have one end, and another last day undoes its note" {
  tab = open_with(Register(), "/")
  import_return(tab, [
    job_goes_on,
    "A-1,Ann,work,Library,2023-01-01,2023-12-31,100,,",
    "A-1,Ann,work,Library,2024-01-01,2024-12-31,100,,",
  ])
  open_record(tab)
  expect open_days(tab) == ["Jan 1, 2025 onward"]
  tab.click("Review Jan 1, 2025 onward")
  expect tab.texts(css(".evidence small")) == ["Jan 1, 2019 onward", "Jan 1, 2024 – Dec 31, 2024"]
  tab.type("Explanation", "A yearly return")
  tab.click("Save note")
  expect tab.count(css(".findings .is-open")) == 0 and exact_totals(tab) == ["2,922", "2,922"]

  import_return(tab, ["A-1,Ann,work,Library,2025-01-01,2025-09-30,100,,"])
  open_record(tab)
  expect open_days(tab) == ["Oct 1, 2025 onward"]
  expect tab.count(css(".findings li")) == 1
}
