import test_tabs { css, open_tab }
import ../pages {
  add_employer, go_to, import_return, open_sample, open_with, outdated, rename_employer, totals_now,
}
import ../records/funds { register_with }
import ../records/register { Register }

with test_tabs

fn column(number: Int) -> Text { css(".employers td:nth-child({number})") }

test "each employer has its members now, its members ever and its open findings" {
  tab = open_sample("/employers")
  expect tab.texts(column(1)) == [
    "City Library",
    "Harbor Authority",
    "Northside School",
    "St. Anne's Hospital",
    "Water Board",
  ]
  expect tab.texts(column(2)) == ["2", "2", "1", "3", "2"]
  expect tab.texts(column(3)) == ["3", "4", "2", "3", "4"]
  expect tab.texts(column(4)) == ["0", "1", "0", "3", "1"]
}

test "a new name shows on every record, but can't be another employer's" {
  tab = open_sample("/employers")
  rename_employer(tab, "Water Board", "city library")
  expect tab.is_visible("Another employer has that name.")
  tab.type("Name", "Waterworks")
  tab.click("Save employer")
  tab.visit("/members/HC-1602")
  expect tab.texts(css(".why strong")) == ["Waterworks at 100%"]
}

test "only an employer with no periods can be removed" {
  tab = open_sample("/employers")
  tab.click("Remove Water Board")
  expect tab.is_visible("That employer still has periods on record.")
  add_employer(tab, "Zoo")
  expect tab.count(column(1)) == 6
  tab.click("Remove Zoo")
  expect tab.count(column(1)) == 5
}

test "a name that another tab has changed meanwhile isn't overwritten" {
  (tab, other) = (open_with(register_with([]), "/employers"), open_tab("/employers"))
  tab.click("Rename School")
  rename_employer(other, "School", "College")
  tab.click("Save employer")
  expect other.is_visible("Rename College")
  expect tab.is_visible(outdated)
}

test "a return may use an employer's former names, until another employer is given one" {
  set_time_limit(120s)
  tab = open_with(Register(), "/")
  import_return(tab, ["A-1,Ann,work,Library,2019-01-01,,50,,"])
  go_to(tab, "Employers")
  rename_employer(tab, "Library", "City Library")
  rename_employer(tab, "City Library", "Town Library")
  preview = import_return(tab, [
    "A-1,Ann,work,LIBRARY,2019-01-01,,50,,",
    "A-1,Ann,leave,City Library,2020-01-01,2020-12-31,,personal,",
  ])
  expect preview == [
    "1 period to add",
    "1 already on record, to leave out",
    "Library is now Town Library.",
    "City Library is now Town Library.",
  ]
  expect totals_now(tab) == ["2,556", "1,278"]

  go_to(tab, "Employers")
  add_employer(tab, "Library")
  expect import_return(tab, ["B-2,Bo,work,Library,2019-01-01,,100,,"])
    == ["1 period to add", "1 new member"]
  go_to(tab, "Employers")
  expect tab.texts(column(1)) == ["Library", "Town Library"] and tab.texts(column(3)) == ["1", "1"]
}

test "a former name that's typed for a period means that employer, even after a reload" {
  tab = open_with(register_with([]), "/employers")
  rename_employer(tab, "Library", "City Library")
  tab.visit("/members/M-1")
  tab.click("Add period")
  tab.type("Employer", "library")
  expect tab.is_visible("Library is now City Library.")
  tab.type("First day", "2025-01-01")
  tab.click("Save period")
  expect tab.texts(css(".periods td"))[2] == "City Library"
}
