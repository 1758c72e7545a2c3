import test_tabs { BrowserTab, css }
import ../pages {
  exact_totals, go_to, import_return, job_at_school, job_goes_on, open_record, open_sample,
  open_with, toasts, totals, totals_now,
}
import ../records/funds { register_with }
import ../records/register { Register }
import ../service/fixtures { work }

with test_tabs

test "the palette goes from one member to another, and leaves the first's choices behind" {
  tab = open_sample("/members/HC-1042")
  tab.click("Try different hours")
  tab.press("control+k")
  tab.type(css("dialog input"), "1310")
  tab.press("enter")
  expect tab.texts(css("h1")) == ["Chen Wei"] and not tab.is_checked("Try different hours")
}

test "the keys undo and redo" {
  tab = open_with(register_with([work(1, 100, "2026-01-01", "")]), "/members/M-1")
  tab.click("Remove Work at 100%, Jan 1, 2026 onward")
  tab.press("control+z")
  expect totals(tab) == ["1 y 0 d", "1 y 0 d"]
  tab.press("control+shift+z")
  expect totals(tab) == ["0 y 0 d", "0 y 0 d"]
}

fn open_with_two_imports() -> BrowserTab {
  tab = open_with(Register(), "/")
  for row in [job_goes_on, job_at_school] { import_return(tab, [row]) }
  tab
}

test "Ctrl+Z in the Rules form doesn't take back an import" {
  tab = open_with_two_imports()
  go_to(tab, "Rules")
  if each(true, false) {
    tab.click("Remove Early retirement")
  } else {
    tab.type("Transfers count toward", "Nothing")
  }

  tab.press("control+z")
  tab.click("Adopt rules")
  expect totals_now(tab) == ["6,209", "6,209"]
}

test "on a record it does, and says so, as Redo does" {
  tab = open_with_two_imports()
  open_record(tab)
  tab.press("control+z")
  expect exact_totals(tab) == ["2,922", "2,922"] and toasts(tab) == ["Undone: Return imported"]
  tab.click("Redo")
  expect exact_totals(tab) == ["6,209", "6,209"] and toasts(tab)[0] == "Redone: Return imported"
}
