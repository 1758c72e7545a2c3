// A job with more than one last day in dispute, from the returns to the clerk's answers.
import test_tabs { BrowserTab, css }
import ../pages {
  exact_totals, import_return, job_goes_on, open_days, open_record, open_with, saved,
  settle_last_day, vesting, write_note,
}
import ../records/funds { register_with }
import ../records/register { Register }
import ../service/fixtures { leave, work }

with test_tabs

const leaves = "A-1,Ann,work,Library,2019-01-01,2020-06-30,100,,"
const is_rehired = "A-1,Ann,work,Library,2023-01-01,2023-12-31,100,,"

// Imports each row as a return of its own, and opens Ann's record.
fn send(tab: BrowserTab, rows: [Str]) {
  for row in rows { import_return(tab, [row]) }
  open_record(tab)
}

test "a rehire doesn't hide the leaving date, which has to be answered first" {
  set_time_limit(120s)
  tab = open_with(Register(), "/")
  send(tab, [job_goes_on])
  if each(false, true) {
    for (part, day) in [("Jan 1, 2019", "2020-07-01"), ("Jul 1, 2020", "2023-01-01")] {
      tab.click("Split Work at 100%, {part} onward")
      tab.type(css("dialog input"), day)
      tab.click(css("dialog .primary"))
    }
  }

  send(tab, [leaves, is_rehired])
  expect open_days(tab) == ["Jul 1, 2020 onward", "Jan 1, 2024 onward"]
  expect exact_totals(tab) == ["2,922", "2,922"]

  before = saved(tab)
  settle_last_day(tab, "Jan 1, 2024 onward")
  expect tab.texts(css("dialog .warning")) == [
    "Library reports this job as ending on Jun 30, 2020, and as still going on. Review that first, since a later last day can't be accepted while it's open.",
  ]
  expect tab.texts(css("dialog .danger")) == ["Review the earlier last day first."]
  expect saved(tab) == before
  tab.click("Cancel")

  settle_last_day(tab, "Jul 1, 2020 onward")
  expect tab.texts(css(".periods td:first-child"))
    == ["Jan 1, 2019 – Jun 30, 2020", "Jan 1, 2019 – Jun 30, 2020", "Jan 1, 2023 – Dec 31, 2023"]
  expect tab.texts(css(".finding > *"))
    == ["Nothing is on record for 914 days.", "Jul 1, 2020 – Dec 31, 2022"]
  expect tab.count(css(".person .badge")) == 0
  tab.type("Counted to", "2023-12-31")
  expect exact_totals(tab) == ["365", "365"]
}

test "a leaving date keeps its note when a rehire comes, whose last day can then be accepted" {
  tab = open_with(Register(), "/")
  send(tab, [job_goes_on, leaves])
  write_note(tab, "Jul 1, 2020 onward", "A yearly return")
  send(tab, [is_rehired])
  expect tab.texts(css(".findings q")) == ["A yearly return"]
  expect open_days(tab) == ["Jan 1, 2024 onward"]

  settle_last_day(tab, "Jan 1, 2024 onward")
  expect exact_totals(tab) == ["1,826", "1,826"] and vesting(tab)[1] == "Reached Dec 30, 2023"
}

test "yearly returns raise just their latest end, whether they overlap or meet" {
  firsts = each([2019, 2019, 2019], [2019, 2020, 2021])
  tab = open_with(Register(), "/")
  import_return(tab, [job_goes_on])
  for index, first in firsts {
    send(tab, ["A-1,Ann,work,Library,{first}-01-01,{2019 + index}-12-31,100,,"])
  }

  expect tab.texts(css(".finding small")) == ["Jan 1, 2022 onward"]
  settle_last_day(tab, "Jan 1, 2022 onward")
  expect tab.count(css("dialog, .findings li")) == 0
}

test "the review names the earliest last day that's open, and only for the same job or leave" {
  away = [("2020-01-01", "2020-01-31"), ("2021-01-01", "2021-01-31"), ("2022-01-01", "2022-01-31")]
  periods = away.map(((first, last)) => leave(1, :study, first, last)) + [
    leave(1, :study, "2020-01-01", ""),
    work(1, 100, "2019-01-01", ""),
    work(1, 100, "2019-01-01", "2019-06-30"),
  ]
  tab = open_with(register_with(periods), "/members/M-1")
  for year in [2020, 2021] {
    tab.click("Review Feb 1, 2022 onward")
    expect tab.has_text(css("dialog .warning"), "this leave as ending on Jan 31, {year},")
    tab.click("Cancel")
    write_note(tab, "Feb 1, {year} onward", "A yearly return")
  }

  settle_last_day(tab, "Feb 1, 2022 onward")
  expect tab.count(css("dialog")) == 0 and open_days(tab) == ["Jul 1, 2019 onward"]
}

test "a note on a later last day leaves the earlier one open" {
  tab = open_with(Register(), "/")
  send(tab, [job_goes_on, leaves, is_rehired])
  write_note(tab, "Jan 1, 2024 onward", "A yearly return")
  expect open_days(tab) == ["Jul 1, 2020 onward"]
}

test "a later report that accepting would cut short is named first" {
  tab = open_with(Register(), "/")
  import_return(tab, [job_goes_on, leaves, "A-1,Ann,work,Library,2020-01-01,2022-12-31,100,,"])
  send(tab, ["A-1,Ann,work,Library,2021-01-01,,100,,"])
  tab.click("Review Jul 1, 2020 onward")
  tab.click("Accept the last day")
  expect tab.texts(css("dialog .warning")) == [
    "But the report from Jan 1, 2021 would end on Dec 31, 2022, since it's taken to carry on from one that ends then.",
  ]
}
