import json
import test_tabs { BrowserTab, css }
import ../pages {
  choose_in_files, choose_return, count_to_2026, exact_totals, import_return, job_ends, job_goes_on,
  open_days, open_record, open_with, open_with_text, restore, return_heading, settle_last_day,
  take_backup, totals_now, vesting, write_note,
}
import ../records/funds { register_with }
import ../records/register { Register }
import ../service/rules { usual_rules }

with test_tabs

const good_rows = "number,name,employer,first_day,last_day,percent\nM-1,Ada,Library,2026-01-01,,100\nM-2,Bo,Zoo,2025-01-01,,50\n"

fn open_return(text: Str) -> BrowserTab {
  tab = open_with(register_with([]), "/")
  choose_return(tab, text)
  tab
}

test "a return is previewed, imported, and undone in one step" {
  tab = open_return(good_rows)
  expect tab.texts(css(".preview li")) == ["2 periods to add", "1 new member", "New employers: Zoo"]
  tab.click("Import periods")
  expect tab.texts(css(".members .amount")) == ["1 y 0 d", "1 y 0 d", "2 y 0 d", "1 y 0 d"]
  tab.click("Undo last change")
  expect tab.texts(css(".members .amount")) == ["0 y 0 d", "0 y 0 d"]
}

test "the example that the form offers is imported, and raises no finding" {
  tab = open_with(Register(), "/")
  tab.click("Import a return")
  tab.click("Download an example")
  tab.click("Cancel")
  expect choose_return(tab, tab.downloads()[0].text())
    == ["3 periods to add", "1 new member", "New employers: City Library"]
  tab.click("Import periods")
  expect totals_now(tab, name: "Sam Example") == ["4,505", "3,794.8"]
  expect vesting(tab)[1] == "Reached Aug 30, 2019" and tab.count(css(".findings li")) == 0
}

test "one bad row keeps the whole file out" {
  tab = open_return(good_rows + "M-3,Cy,Zoo,2025-01-01,2024-01-01,50\n")
  expect tab.texts(css(".preview li")) == ["Line 4: The last day can't be before the first."]
  tab.click("Import periods")
  expect tab.is_visible("Nothing was imported. Mend the file, and choose it again.")
  tab.click("Cancel")
  expect tab.texts(css(".members .amount")) == ["0 y 0 d", "0 y 0 d"]
}

test "the preview names the first six bad rows, and counts any others" {
  named = List.filled_by(6, i => "Line {i + 2}: The last day can't be before the first.")
  (count, lines) = each((8, named + ["And 2 more."]), (6, named))
  rows = "A-1,Ann,work,Library,2020-01-01,2019-12-31,100,,\n".repeat(count)
  expect choose_return(open_with(Register(), "/"), "{return_heading}\n{rows}") == lines
}

test "a percent with three decimals is refused for that, and one over 100 for its size" {
  (percent, said, is_imported) = each(
    ("33.333", "Line 4: A percent can have at most two decimals.", false),
    ("33.33", "3 periods to add", true),
    ("101", "Line 4: The share of full time has to be over 0%, and at most 100%.", false),
  )
  tab = open_return(good_rows + "M-3,Cy,Zoo,2025-01-01,,{percent}\n")
  expect tab.texts(css(".preview li"))[0] == said
  tab.click("Import periods")
  expect tab.count(css(".members tbody tr")) == if is_imported { 3 } else { 1 }
}

test "an empty file says so" {
  tab = open_return("")
  tab.click("Import periods")
  expect tab.is_visible("It's empty, or it wasn't saved as UTF-8.")
    and tab.is_visible("Choose a file to import.")
}

const the_job = "Work at 100%, Jan 1, 2019 onward"

const left_out =
  "Line 2: A-1 had this row before, and it has since been changed or removed. It's left out."

fn correct_first_day(tab: BrowserTab) {
  open_record(tab)
  tab.click("Correct {the_job}")
  tab.type("First day", "2021-01-01")
  tab.click("Save period")
}

fn type_the_job(tab: BrowserTab) {
  open_record(tab)
  tab.click("Add period")
  tab.type("Employer", "Library")
  tab.type("First day", "2019-01-01")
  tab.click("Save period")
}

// The job has been imported as going on and as ending. That had a note, and was then accepted.
fn open_a_leaver() -> BrowserTab {
  tab = open_with(Register(), "/")
  import_return(tab, [job_goes_on])
  import_return(tab, [job_ends])
  open_record(tab)
  write_note(tab, "Jul 1, 2022 onward", "Asked the Library")
  settle_last_day(tab, "Jul 1, 2022 onward")
  tab
}

type Meanwhile = nothing | reload | backup

test "an old return doesn't undo an accepted last day, even after a reload or from a backup" {
  set_time_limit(120s)
  tab = open_a_leaver()
  match each(Meanwhile.nothing, :reload, :backup) {
    :nothing => {}
    :reload => {
      tab.reload()
      count_to_2026(tab)
    }
    :backup => {
      backup = take_backup(tab)
      choose_in_files(tab, "Start an empty register")
      tab.click("Replace")
      restore(tab, backup)
    }
  }

  expect import_return(tab, [job_goes_on]) == ["0 periods to add", left_out]
  expect totals_now(tab) == ["0", "0"] and tab.count(css(".findings li")) == 0
  tab.type("Counted to", "2022-12-31")
  expect exact_totals(tab) == ["1,277", "1,277"]
}

test "a leaver's job can still be typed in, and its last day is then asked about afresh" {
  set_time_limit(120s)
  tab = open_a_leaver()
  expect import_return(tab, [job_goes_on]) == ["0 periods to add", left_out]
  type_the_job(tab)
  expect exact_totals(tab) == ["2,922", "2,922"]
  expect open_days(tab) == ["Jul 1, 2022 onward"]
  expect tab.count(css(".findings q")) == 0
}

test "a row whose period was corrected, or split and cut short, is left out, and the rest is filed" {
  set_time_limit(120s)
  tab = open_with(Register(), "/")
  import_return(tab, [job_goes_on])
  if each(true, false) {
    correct_first_day(tab)
  } else {
    open_record(tab)
    tab.click("Split {the_job}")
    tab.type("The second part begins on", "2021-01-01")
    tab.click("Split period")
    tab.click("Remove Work at 100%, Jan 1, 2019 – Dec 31, 2020")
  }

  expect exact_totals(tab) == ["2,191", "2,191"]
  rows: [Str] = [
    "{job_goes_on}Return 2026",
    "A-1,Ann,leave,Library,2023-01-01,2023-12-31,,personal,",
  ]
  expect import_return(tab, rows) == ["1 period to add", left_out]
  expect totals_now(tab) == ["1,826", "1,826"]
}

test "an import is forgotten when it's undone, and when its member is removed" {
  set_time_limit(120s)
  tab = open_with(Register(), "/")
  import_return(tab, [job_goes_on])
  tab.click("Undo last change")
  expect import_return(tab, [job_goes_on])[0] == "1 period to add"
  expect totals_now(tab) == ["2,922", "2,922"]

  tab.click("More for this member")
  tab.click("Remove member")
  tab.click("Remove")
  expect import_return(tab, [job_goes_on]) == ["1 period to add", "1 new member"]
  expect totals_now(tab) == ["2,922", "2,922"]
}

// Ann and her job, as they were saved before imports were remembered.
fn open_an_older_register() -> BrowserTab {
  tab = open_with_text(`{"fund":"Mine","rules":` + json.encode(usual_rules()) + older_records, "/")
  count_to_2026(tab)
  tab
}

const older_records = `,"is_sample":false,"employers":[[1,"Library"]],"members":{"A-1":{"person":{"name":"Ann"},"periods":[{"span":{"from":17897,"until":120530},"fact":{"work":[1,10000]},"reference":""}],"notes":[]}},"next_employer":2}`

test "a row that's found on record is remembered too, whether it was typed or saved long ago" {
  set_time_limit(120s)
  tab = open_an_older_register()
  if each(true, false) {
    open_record(tab)
    tab.click("Remove {the_job}")
    type_the_job(tab)
  }

  expect import_return(tab, [job_goes_on])
    == ["0 periods to add", "1 already on record, to leave out"]
  correct_first_day(tab)
  expect import_return(tab, [job_goes_on]) == ["0 periods to add", left_out]
  expect totals_now(tab) == ["2,191", "2,191"]
}

test "the preview names every row that's left out, however many there are" {
  rows = List.filled_by(9, i => "A-1,Ann,work,Library,201{i}-01-01,201{i}-12-31,100,,")
  var register = Register()
  _ = file_return(edit register, "{return_heading}\n{rows.join("\n")}")
  for period in copy register.member("A-1").periods { register.replace_period("A-1", period, []) }
  expect import_return(open_with(register, "/"), rows.map(row => row[..]))[1..]
    == List.filled_by(9, i => left_out.replace("Line 2", "Line {i + 2}"))
}
