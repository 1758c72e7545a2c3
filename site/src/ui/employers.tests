import test_tabs { css, open_tab }
import ../pages { open_sample, open_with, register_with }

with test_tabs

fn column(number: Int) -> Text { css(".employers td:nth-child({number})") }

test "each employer has its members now, its members ever and its open findings" {
  tab = open_sample("/employers")
  expect tab.texts(column(1)) == [
    "City Library",
    "Harbor Authority",
    "Northside School",
    "St. Anne's Hospital",
    "Water Board",
  ]
  expect tab.texts(column(2)) == ["2", "2", "1", "3", "2"]
  expect tab.texts(column(3)) == ["3", "4", "2", "3", "4"]
  expect tab.texts(column(4)) == ["0", "1", "0", "3", "1"]
}

test "a new name shows on every record, but can't be another employer's" {
  tab = open_sample("/employers")
  tab.click("Rename Water Board")
  tab.type("Name", "city library")
  tab.click("Save employer")
  expect tab.is_visible("Another employer has that name.")
  tab.type("Name", "Waterworks")
  tab.click("Save employer")
  tab.visit("/members/HC-1602")
  expect tab.texts(css(".why strong")) == ["Waterworks at 100%"]
}

test "only an employer with no periods can be removed" {
  tab = open_sample("/employers")
  tab.click("Remove Water Board")
  expect tab.is_visible("That employer still has periods on record.")
  tab.click("Add employer")
  tab.type("Name", "Zoo")
  tab.click("Save employer")
  expect tab.count(column(1)) == 6
  tab.click("Remove Zoo")
  expect tab.count(column(1)) == 5
}

test "a name that another tab has changed meanwhile isn't overwritten" {
  (tab, other) = (open_with(register_with([]), "/employers"), open_tab("/employers"))
  tab.click("Rename School")
  other.click("Rename School")
  other.type("Name", "College")
  other.click("Save employer")
  tab.click("Save employer")
  expect other.is_visible("Rename College")
  expect tab.is_visible("That has been changed since you opened it. Close this and look again.")
}
