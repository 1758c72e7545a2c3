// The answers to a finding: a note, a choice between reports, and accepting a last day.
import json
import test_tabs { BrowserTab, css, open_tab }
import ../pages {
  choose_report, exact_totals, import_return, job_ends, job_goes_on, open_days, open_record,
  open_sample, open_with, outdated, saved, settle_last_day, toasts, totals, totals_now, vesting,
  write_note,
}
import ../records/funds { register_with }
import ../records/register { Register }
import ../service/findings { findings_of }
import ../service/fixtures { day, leave, work }
import ../service/rules { usual_rules }

with test_tabs

test "a note can be rewritten from its review" {
  tab = open_sample("/members/HC-1188")
  write_note(tab, "Dec 1, 2012 – Apr 2, 2017", "Studied abroad")
  expect tab.texts(css(".findings q")) == ["Studied abroad"]
}

test "a note that another tab has written meanwhile isn't overwritten" {
  periods = [work(1, 100, "2025-01-01", "2025-06-30"), work(1, 100, "2025-09-01", "")]
  (tab, other) = (open_with(register_with(periods), "/worklist"), open_tab("/members/M-1"))
  tab.click("Review Ada, Jul 1, 2025 – Aug 31, 2025")
  tab.type("Explanation", "No reply yet")
  write_note(other, "Jul 1, 2025 – Aug 31, 2025", "Summer at sea")
  tab.click("Save note")
  expect other.texts(css(".findings q")) == ["Summer at sea"]
  expect tab.is_visible(outdated)
  expect tab.value("Explanation") == "No reply yet"
}

test "the latest last day that can be entered is asked about, and its note is saved" {
  periods = [work(1, 100, "2019-01-01", ""), work(1, 100, "2199-12-31", "2199-12-31")]
  tab = open_with(register_with(periods), "/members/M-1")
  write_note(tab, "Jan 1, 2200 onward", "A placeholder")
  tab.reload()
  expect tab.texts(css(".findings q")) == ["A placeholder"]
}

test "choosing a report takes the disputed days out of the other" {
  periods = [work(1, 100, "2025-01-01", ""), work(1, 60, "2025-07-01", "2025-07-10")]
  tab = open_with(register_with(periods), "/members/M-1")
  expect totals(tab) == ["2 y 0 d", "1 y 361 d"]
  tab.click("Review Jul 1, 2025 – Jul 10, 2025")
  tab.click(css("label", showing: "Work at 100%"))
  expect tab.texts(css(".changed")) == ["2 y 0 d (no change)", "2 y 0 d (+4 d)"]

  tab.click(css("label", showing: "Work at 60%"))
  tab.click("Settle")
  expect tab.texts(css(".periods td:first-child"))
    == ["Jan 1, 2025 – Jun 30, 2025", "Jul 1, 2025 – Jul 10, 2025", "Jul 11, 2025 onward"]
  expect totals(tab) == ["2 y 0 d", "1 y 361 d"] and tab.count(css(".findings li")) == 0
}

test "choosing between two reasons for a leave counts it by the one that's chosen" {
  tab = open_with(Register(), "/")
  import_return(tab, [
    job_goes_on,
    "A-1,Ann,leave,Library,2020-01-01,2020-03-31,,parental,",
    "A-1,Ann,leave,Library,2020-01-01,2020-03-31,,personal,",
  ])
  expect totals_now(tab) == ["2,831", "2,831"]
  expect tab.texts(css(".finding span"))
    == ["Library reports parental and personal leave for the same days."]

  choose_report(tab, "Jan 1, 2020 – Mar 31, 2020", "Parental leave")
  expect toasts(tab) == ["Reports settled"] and tab.count(css(".findings li")) == 0
  expect exact_totals(tab) == ["2,922", "2,831"]
}

test "accepting a leaver's last day is previewed, stops their service, and can be undone" {
  (first, second) = each((job_goes_on, job_ends), (job_ends, job_goes_on))
  tab = open_with(Register(), "/")
  import_return(tab, [first])
  import_return(tab, [second])
  open_record(tab)
  tab.click("Review Jul 1, 2022 onward")
  expect tab.texts(css(".evidence small")).sorted()
    == ["Jan 1, 2019 onward", "Jan 1, 2019 – Jun 30, 2022"]
  expect tab.texts(css("legend")) == ["Did it end on Jun 30, 2022?"]
  tab.click("Accept the last day")
  expect tab.texts(css(".changed")) == ["0 y 0 d (−2,922 d)", "0 y 0 d (−2,922 d)"]
  expect exact_totals(tab) == ["2,922", "2,922"] and tab.is_visible("Working")
  expect tab.texts(css(".person .badge")) == ["Vested"]

  tab.click("Settle")
  expect exact_totals(tab) == ["0", "0"] and tab.is_visible("Not working")
  expect tab.count(css(".person .badge, .findings li, nav .badge")) == 0
  expect tab.texts(css(".periods td:first-child"))
    == ["Jan 1, 2019 – Jun 30, 2022", "Jan 1, 2019 – Jun 30, 2022"]
  expect tab.texts(css(".story small"))
    == ["Stretch 2 of 2 · Jul 1, 2022 – Dec 31, 2026 · 1,645 days"]
  tab.type("Counted to", "2022-12-31")
  expect exact_totals(tab) == ["1,277", "1,277"]

  tab.type("Counted to", "2026-12-31")
  tab.click("Undo last change")
  expect exact_totals(tab) == ["2,922", "2,922"]
  expect open_days(tab) == ["Jul 1, 2022 onward"]
}

test "accepting the last day of a leave puts the member back at work" {
  tab = open_with(Register(), "/")
  import_return(tab, [job_goes_on, "A-1,Ann,leave,Library,2023-03-01,,,parental,"])
  import_return(tab, ["A-1,Ann,leave,Library,2023-03-01,2023-08-31,,parental,"])
  open_record(tab)
  expect tab.texts(css(".finding span"))
    == ["Library reports this leave as ending on Aug 31, 2023, and as still going on."]
  expect exact_totals(tab) == ["1,885", "1,520"] and tab.is_visible("On leave")

  tab.click("Review Sep 1, 2023 onward")
  expect tab.texts(css(".evidence small")) == ["Mar 1, 2023 onward", "Mar 1, 2023 – Aug 31, 2023"]
  tab.click("Accept the last day")
  tab.click("Settle")
  expect exact_totals(tab) == ["2,922", "2,738"] and tab.is_visible("Working")
}

test "a last day that another tab has overtaken is refused, and changes nothing" {
  periods = [work(1, 100, "2019-01-01", ""), work(1, 100, "2019-01-01", "2022-06-30")]
  tab = open_with(register_with(periods), "/worklist")
  tab.click("Review Ada, Jul 1, 2022 onward")
  tab.click("Accept the last day")

  newer = json.encode(register_with(periods + [work(1, 100, "2022-07-01", "2023-12-31")]))
  tab.store(:local, "register", newer, is_heard: each(true, false))
  tab.click("Settle")
  expect tab.is_visible(outdated)
  expect saved(tab) == newer
}

const leaves = "A-1,Ann,work,Library,2019-01-01,2020-06-30,100,,"
const is_rehired = "A-1,Ann,work,Library,2023-01-01,2023-12-31,100,,"

// Imports each row as a return of its own, and opens Ann's record.
fn send(tab: BrowserTab, rows: [Str]) {
  for row in rows { import_return(tab, [row]) }
  open_record(tab)
}

test "a rehire doesn't hide the leaving date, which has to be answered first" {
  set_time_limit(120s)
  tab = open_with(Register(), "/")
  send(tab, [job_goes_on])
  if each(false, true) {
    for (part, day) in [("Jan 1, 2019", "2020-07-01"), ("Jul 1, 2020", "2023-01-01")] {
      tab.click("Split Work at 100%, {part} onward")
      tab.type(css("dialog input"), day)
      tab.click(css("dialog .primary"))
    }
  }

  send(tab, [leaves, is_rehired])
  expect open_days(tab) == ["Jul 1, 2020 onward", "Jan 1, 2024 onward"]
  expect exact_totals(tab) == ["2,922", "2,922"]

  before = saved(tab)
  settle_last_day(tab, "Jan 1, 2024 onward")
  expect tab.texts(css("dialog .warning")) == [
    "Library reports this job as ending on Jun 30, 2020, and as still going on. Review that first, since a later last day can't be accepted while it's open.",
  ]
  expect tab.texts(css("dialog .danger")) == ["Review the earlier last day first."]
  expect saved(tab) == before
  tab.click("Cancel")

  settle_last_day(tab, "Jul 1, 2020 onward")
  expect tab.texts(css(".periods td:first-child"))
    == ["Jan 1, 2019 – Jun 30, 2020", "Jan 1, 2019 – Jun 30, 2020", "Jan 1, 2023 – Dec 31, 2023"]
  expect tab.texts(css(".finding > *"))
    == ["Nothing is on record for 914 days.", "Jul 1, 2020 – Dec 31, 2022"]
  expect tab.count(css(".person .badge")) == 0
  tab.type("Counted to", "2023-12-31")
  expect exact_totals(tab) == ["365", "365"]
}

test "a leaving date keeps its note when a rehire comes, whose last day can then be accepted" {
  tab = open_with(Register(), "/")
  send(tab, [job_goes_on, leaves])
  write_note(tab, "Jul 1, 2020 onward", "A yearly return")
  send(tab, [is_rehired])
  expect tab.texts(css(".findings q")) == ["A yearly return"]
  expect open_days(tab) == ["Jan 1, 2024 onward"]

  settle_last_day(tab, "Jan 1, 2024 onward")
  expect exact_totals(tab) == ["1,826", "1,826"] and vesting(tab)[1] == "Reached Dec 30, 2023"
}

test "a leaving date that's reopened has to be answered first again, until that's undone" {
  tab = open_with(Register(), "/")
  import_return(tab, [job_goes_on, leaves, is_rehired])
  open_record(tab)
  write_note(tab, "Jul 1, 2020 onward", "A yearly return")
  tab.click("Reopen Jul 1, 2020 onward")
  settle_last_day(tab, "Jan 1, 2024 onward")
  expect tab.texts(css("dialog .danger")) == ["Review the earlier last day first."]
  tab.click("Cancel")

  tab.click("Undo last change")
  expect toasts(tab) == ["Undone: Put back on the worklist"]
  settle_last_day(tab, "Jan 1, 2024 onward")
  expect toasts(tab)[0] == "Last day accepted" and exact_totals(tab) == ["1,826", "1,826"]
}

test "of two reports that could take over, accepting ends the one with the same reference" {
  leaver: List<Text> = [
    "Jan 1, 2019 – Dec 31, 2019",
    "Leaver",
    "Jan 1, 2019 – Dec 31, 2019",
    "Payroll",
  ]
  cases: [(Str, Str, List<Text>)] = [
    ("Payroll", "Rehired", ["Jan 1, 2023 onward", "Rehired"]),
    (
      "Rehired",
      "Payroll",
      ["Jan 1, 2023 – Dec 31, 2024", "Rehired", "Jan 1, 2025 onward", "Rehired"],
    ),
  ]
  (in_two_rows, in_one_row, rehire) = cases[each(0, 1)]
  tab = open_with(Register(), "/")
  import_return(tab, [
    "A-1,Ann,work,Library,2019-01-01,2019-12-31,100,,Leaver",
    "A-1,Ann,work,Library,2019-01-01,2022-12-31,100,,Payroll",
    "A-1,Ann,work,Library,2023-01-01,2024-12-31,100,,{in_two_rows}",
    "A-1,Ann,work,Library,2025-01-01,,100,,{in_two_rows}",
    "A-1,Ann,work,Library,2023-01-01,,100,,{in_one_row}",
  ])
  open_record(tab)
  settle_last_day(tab, "Jan 1, 2020 onward")
  expect tab.texts(css(".periods td:first-child, .periods td:nth-child(4)")) == leaver + rehire
  expect exact_totals(tab) == ["1,461", "1,461"]
}

test "yearly returns raise just their latest end, whether they overlap or meet" {
  firsts = each([2019, 2019, 2019], [2019, 2020, 2021])
  tab = open_with(Register(), "/")
  import_return(tab, [job_goes_on])
  for index, first in firsts {
    send(tab, ["A-1,Ann,work,Library,{first}-01-01,{2019 + index}-12-31,100,,"])
  }

  expect tab.texts(css(".finding small")) == ["Jan 1, 2022 onward"]
  settle_last_day(tab, "Jan 1, 2022 onward")
  expect tab.count(css("dialog, .findings li")) == 0
}

test "the review names the earliest last day that's open, and only for the same job or leave" {
  away = [("2020-01-01", "2020-01-31"), ("2021-01-01", "2021-01-31"), ("2022-01-01", "2022-01-31")]
  periods = away.map(((first, last)) => leave(1, :study, first, last)) + [
    leave(1, :study, "2020-01-01", ""),
    work(1, 100, "2019-01-01", ""),
    work(1, 100, "2019-01-01", "2019-06-30"),
  ]
  tab = open_with(register_with(periods), "/members/M-1")
  for year in [2020, 2021] {
    tab.click("Review Feb 1, 2022 onward")
    expect tab.has_text(css("dialog .warning"), "this leave as ending on Jan 31, {year},")
    tab.click("Cancel")
    write_note(tab, "Feb 1, {year} onward", "A yearly return")
  }

  settle_last_day(tab, "Feb 1, 2022 onward")
  expect tab.count(css("dialog")) == 0 and open_days(tab) == ["Jul 1, 2019 onward"]
}

test "a note on a later last day leaves the earlier one open" {
  tab = open_with(Register(), "/")
  send(tab, [job_goes_on, leaves, is_rehired])
  write_note(tab, "Jan 1, 2024 onward", "A yearly return")
  expect open_days(tab) == ["Jul 1, 2020 onward"]
}

test "a later report that accepting would cut short is named first" {
  tab = open_with(Register(), "/")
  import_return(tab, [job_goes_on, leaves, "A-1,Ann,work,Library,2020-01-01,2022-12-31,100,,"])
  send(tab, ["A-1,Ann,work,Library,2021-01-01,,100,,"])
  tab.click("Review Jul 1, 2020 onward")
  tab.click("Accept the last day")
  expect tab.texts(css("dialog .warning")) == [
    "But the report from Jan 1, 2021 would end on Dec 31, 2022, since it's taken to carry on from one that ends then.",
  ]
}

// A job that's reported as ending on 30 June 2022 and as going on, and a report of it at 60%.
fn open_conflict_beside_an_end(first: Str, last: Str) -> BrowserTab {
  periods = [
    work(1, 100, "2019-01-01", ""),
    work(1, 100, "2019-01-01", "2022-06-30"),
    work(1, 60, first, last),
  ]
  tab = open_with(register_with(periods), "/members/M-1")
  row = tab.texts(css(".finding span")).find_where(it => it.contains("60%"))
    else panic("no conflict")
  tab.click(css(".findings li:nth-child({row + 1}) button"))
  tab
}

test "a choice that would take a disputed last day off the worklist says so first" {
  tab = open_conflict_beside_an_end("2024-01-01", "2024-01-31")
  tab.click(css("label", showing: "Work at 60%"))
  expect tab.texts(css("dialog .warning")) == [
    "Library reports this job as ending on Jun 30, 2022, and as still going on. This choice would take that off the worklist unanswered, so review it first.",
  ]
}

const choice_hides_last_day = "Review the disputed last day first."

fn saved_periods(tab: BrowserTab) -> List<Period> {
  json.decode<Register>(saved(tab)).member("M-1").periods
}

test "a choice is warned of and refused just when a last day would go while the job runs on" {
  first = each("2021-01-01", "2022-06-30", "2022-07-01", "2022-07-02")
  last = each("2021-01-31", "2022-06-30", "2022-07-01", "2024-01-31", "")
  if last != "" and last < first { return }

  tab = open_conflict_beside_an_end(first, last)
  before = saved_periods(tab)
  (report, share) = each(("Work at 60%", 6000), ("Jan 1, 2019 onward", 10_000))
  tab.click(css("label", showing: report))
  was_warned = tab.count(css("dialog .warning")) == 1
  tab.click("Settle")

  conflict = findings_of(before, usual_rules()).first_where(it => it.concern.is_a_choice())
    else panic("no conflict")
  settled = settle(before, conflict, :work(1, share))
  runs_on = settled.any(it => it.fact == :work(1, 10_000) and it.span.last() > day("2022-06-30"))
  is_asked = findings_of(settled, usual_rules())
    .any(it => it.concern == :ends_differ(:work(1, 10_000), day("2022-06-30")))
  expect was_warned == (runs_on and not is_asked)
  expect tab.is_visible(choice_hides_last_day) == was_warned
  expect saved_periods(tab) == if was_warned { before } else { settled }
}

// A leaver may have come back at 20% for the first quarter of 2023.
fn open_a_doubtful_leaver() -> BrowserTab {
  periods = [
    work(1, 100, "2019-01-01", ""),
    work(1, 100, "2019-01-01", "2022-06-30"),
    work(1, 20, "2023-01-01", "2023-03-31"),
  ]
  open_with(register_with(periods), "/members/M-1")
}

test "a choice that would drop a disputed last day is refused, until that day has a note" {
  tab = open_a_doubtful_leaver()
  before = saved(tab)
  expect exact_totals(tab) == ["2,850", "2,850"] and tab.count(css(".findings .is-open")) == 2
  choose_report(tab, "Jan 1, 2023 – Mar 31, 2023", "Work at 20%")
  expect tab.is_visible(choice_hides_last_day) and saved(tab) == before
  tab.click("Cancel")

  write_note(tab, "Jul 1, 2022 onward", "A yearly return")
  choose_report(tab, "Jan 1, 2023 – Mar 31, 2023", "Work at 20%")
  expect exact_totals(tab) == ["2,850", "2,850"] and tab.count(css("dialog, .findings li")) == 0
}

test "accepting a last day leaves only a gap before a later report at another percent" {
  tab = open_a_doubtful_leaver()
  settle_last_day(tab, "Jul 1, 2022 onward")
  expect exact_totals(tab) == ["0", "0"]
  expect tab.texts(css(".finding span")) == ["Nothing is on record for 184 days."]
}

test "a choice that ends the old hours on their disputed last day is allowed" {
  periods = [
    work(1, 60, "2019-01-01", ""),
    work(1, 60, "2019-01-01", "2021-12-31"),
    work(1, 100, "2022-01-01", ""),
  ]
  tab = open_with(register_with(periods), "/members/M-1")
  expect tab.count(css(".findings .is-open")) == 2
  tab.click(css(".findings li:nth-child(2) button"))
  tab.click(css("label", showing: "Work at 100%"))
  tab.click("Settle")
  expect exact_totals(tab) == ["2,922", "2,483.6"] and tab.count(css("dialog, .findings li")) == 0
}
