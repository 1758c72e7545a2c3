import json
import test_tabs { BrowserTab, css, open_tab }
import ../pages {
  go_to, import_return, open_record, open_with, outdated, rename_employer, saved, settle_last_day,
  totals_now, vesting, write_note,
}
import ../records/changes { apply }
import ../records/funds { merge_of, misspelled_fund }
import ../service/fixtures { leave, transfer, work }
import ../service/periods { Period }

with test_tabs

const library = 1
const school = 2
const libary = 3

fn open_fund(records: [List<Period>]) -> BrowserTab {
  open_with(misspelled_fund(records), "/employers")
}

fn open_part_timer() -> BrowserTab {
  misfiled = Period { ..work(libary, 60, "2024-01-01", ""), reference: "Return 2024" }
  open_fund([[work(library, 60, "2019-01-01", ""), misfiled]])
}

fn choose_library(tab: BrowserTab) {
  go_to(tab, "Employers")
  tab.click("Merge Libary")
  tab.type("Employer to keep", "Library")
}

fn merge(tab: BrowserTab) {
  choose_library(tab)
  tab.click("Merge employers")
}

fn employers(tab: BrowserTab) -> List<Text> {
  go_to(tab, "Employers")
  tab.texts(css(".employers td:first-child"))
}

fn open_findings(tab: BrowserTab) -> List<Text> {
  go_to(tab, "Worklist")
  tab.texts(css(".finding span"))
}

// The open record's periods, each as its employer and its reference.
fn reporters(tab: BrowserTab) -> List<Text> {
  tab.texts(css(".periods td:nth-child(3), .periods td:nth-child(4)"))
}

test "a misspelled job becomes one job, and one Undo brings it back" {
  tab = open_part_timer()
  expect totals_now(tab) == ["2,922", "2,191.6"]
  choose_library(tab)
  expect tab.is_visible("This would move 1 period of 1 member.")
  expect tab.texts(css(".changed.benefit")) == ["4 y 293 d (−438.4 d)"]
  expect tab.texts(css(".move")) == ["Full pension Dec 24, 2050 → Dec 18, 2068"]
  tab.click("Merge employers")
  expect tab.is_visible("Employers merged")
  expect totals_now(tab) == ["2,922", "1,753.2"]
  expect reporters(tab) == ["Library", "", "Library", "Return 2024"]
  expect open_findings(tab) == [] and employers(tab) == ["Library", "School"]

  tab.click("Undo last change")
  expect employers(tab) == ["Libary", "Library", "School"]
  expect totals_now(tab) == ["2,922", "2,191.6"]
  expect reporters(tab) == ["Library", "", "Libary", "Return 2024"]
  expect tab.is_disabled("Undo last change")
}

test "after a merge, reports that differ are questioned, and the lowest counts" {
  tab = open_fund([
    [work(library, 80, "2019-01-01", ""), work(libary, 50, "2024-01-01", "2024-12-31")],
  ])
  expect totals_now(tab) == ["2,922", "2,410.8"] and open_findings(tab) == []
  merge(tab)
  expect totals_now(tab) == ["2,922", "2,227.8"]
  expect open_findings(tab) == ["Library reports 50% and 80% for the same days."]
}

test "after a merge, leave that had no job suspends the kept employer's" {
  tab = open_fund([
    [work(library, 100, "2019-01-01", ""), leave(libary, :medical, "2022-01-01", "2022-12-31")],
  ])
  expect totals_now(tab) == ["2,922", "2,922"]
  expect open_findings(tab) == ["Libary reports leave, but no job."]
  merge(tab)
  expect totals_now(tab) == ["2,737", "2,557"] and vesting(tab)[1] == "Reached Jul 2, 2024"
  expect open_findings(tab) == []
}

test "the form marks whoever would lose their vesting, by the employer that's chosen" {
  tab = open_fund([library, school].map(other => {
    [work(other, 30, "2019-01-01", ""), work(libary, 30, "2019-01-01", "")]
  }))

  for name in ["Ann", "Bo"] { expect totals_now(tab, name: name) == ["2,922", "1,753.2"] }
  choose_library(tab)
  expect tab.is_visible("This would move 2 periods of 2 members.")
  expect tab.texts(css(".impact strong")) == ["Ann No longer vested"]
  tab.type("Employer to keep", "School")
  expect tab.texts(css(".impact strong")) == ["Bo No longer vested"]

  tab.type("Employer to keep", "Library")
  tab.click("Merge employers")
  expect totals_now(tab) == ["876.6", "876.6"]
  expect totals_now(tab, name: "Bo") == ["2,922", "1,753.2"]
}

test "a merge can turn an overbooking into a last day that's in dispute" {
  tab = open_fund([
    [work(library, 100, "2019-01-01", ""), work(libary, 100, "2019-01-01", "2024-06-30")],
  ])
  expect open_findings(tab) == ["Employers report 200% of full time between them."]
  merge(tab)
  expect totals_now(tab) == ["2,922", "2,922"]
  expect open_findings(tab)
    == ["Library reports this job as ending on Jun 30, 2024, and as still going on."]
  settle_last_day(tab, "Ann, Jul 1, 2024 onward")
  expect totals_now(tab) == ["2,008", "2,008"]
}

test "a conflict and a gap keep their notes through a merge" {
  tab = open_fund([
    [
      work(libary, 60, "2020-01-01", "2020-12-31"),
      work(libary, 80, "2020-01-01", "2020-12-31"),
      work(library, 100, "2021-03-01", ""),
    ],
  ])
  expect totals_now(tab) == ["2,498", "2,351.6"]
  for (dates, note) in [
    ("Jan 1, 2020 – Dec 31, 2020", "Asked payroll"),
    ("Jan 1, 2021 – Feb 28, 2021", "Abroad"),
  ] {
    write_note(tab, dates, note)
  }

  merge(tab)
  expect open_findings(tab) == [] and totals_now(tab) == ["2,498", "2,351.6"]
  expect tab.texts(css(".finding span, .finding q")) == [
    "Library reports 60% and 80% for the same days.",
    "Asked payroll",
    "Nothing is on record for 59 days.",
    "Abroad",
  ]
}

test "the form counts just the merged employer's work and leave, and the members who have any" {
  tab = open_fund([
    [work(libary, 60, "2019-01-01", ""), leave(libary, :study, "2020-01-01", "2020-12-31")],
    [work(library, 60, "2019-01-01", ""), transfer("Libary", 100, "2010-01-01", "2018-12-31")],
    [work(libary, 60, "2030-01-01", ""), work(school, 60, "2019-01-01", "")],
  ])
  tab.click("Merge Libary")
  expect tab.is_visible("This would move 3 periods of 2 members.")
}

test "each of the merged employer's names means the kept one, even after a reload" {
  var register = misspelled_fund([])
  for name in ["Libery", "Libary"] { register.rename_employer(libary, name) }
  tab = open_with(register, "/employers")
  choose_library(tab)
  expect tab.is_visible("This would move 0 periods of 0 members.")
  expect tab.is_visible("Nobody's service or vesting would change.")
  tab.click("Merge employers")
  tab.reload()
  rows: [Str] = ["C-3,Cy,work,Libary,2019-01-01,,100,,", "D-4,Di,work,Libery,2019-01-01,,100,,"]
  expect import_return(tab, rows)
    == ["2 periods to add", "2 new members", "Libary is now Library.", "Libery is now Library."]
  expect employers(tab) == ["Library", "School"]
  expect tab.texts(css(".employers td:nth-child(3)")) == ["2", "0"]
}

test "one of the other employers has to be chosen" {
  tab = open_part_timer()
  tab.click("Merge Libary")
  expect tab.texts(css("dialog option")) == ["Choose one", "Library", "School"]
  if each(false, true) {
    for option in ["School", "Choose one"] { tab.type("Employer to keep", option) }
  }

  tab.click("Merge employers")
  expect tab.texts(css("dialog .danger")) == ["Choose the employer to keep."]
}

test "a merge is refused if another tab has renamed either employer" {
  (tab, other) = (open_part_timer(), open_tab("/employers"))
  choose_library(tab)
  (renamed, reporter) = each(("Library", "Libary"), ("Libary", "Annex"))
  rename_employer(other, renamed, "Annex")
  expect tab.is_visible(outdated) and tab.count(css(".impact li")) == 0
  tab.click("Merge employers")
  expect tab.texts(css("dialog .danger")) == [outdated]
  open_record(other)
  expect reporters(other)[2] == reporter
}

test "a merge is refused if another tab has merged the two the other way, even unheard of" {
  var register = misspelled_fund([[work(library, 60, "2019-01-01", "")]])
  tab = open_with(register, "/employers")
  choose_library(tab)
  apply(edit register, merge_of(register, library, libary))
  tab.store(:local, "register", json.encode(register), is_heard: false)
  tab.click("Merge employers")
  expect tab.texts(css("dialog .danger")) == ["That employer is no longer on the register."]
  expect saved(tab) == json.encode(register)
}

test "no merge is offered for the only employer" {
  tab = open_fund([])
  tab.click("Remove School")
  expect tab.is_visible("Merge Library") and tab.is_visible("Merge Libary")
  merge(tab)
  expect tab.is_visible("Rename Library") and not tab.is_visible("Merge Library")
}
