import test_tabs { css, open_tab }
import ../pages { open_sample, open_with, outdated, totals }
import ../records/funds { register_with }
import ../service/fixtures { work }

with test_tabs

test "a new member needs a name and a number of their own" {
  tab = open_sample("/")
  tab.click("Add member")
  tab.click("Save member")
  expect tab.is_visible("Enter a name.")
  tab.type("Name", " Kim Park ")
  tab.type("Member number", "hc-1042")
  tab.click("Save member")
  expect tab.is_visible("Another member has that number.")

  tab.type("Member number", "hc-2000")
  tab.click("Save member")
  expect tab.address() == "/members/HC-2000" and tab.texts(css("h1")) == ["Kim Park"]
  expect tab.is_visible(
    "Nothing is on record yet. Add a period of work, or service transferred in."
  )
}

test "a number that no address can hold is refused" {
  tab = open_with(register_with([]), "/")
  tab.click("Add member")
  tab.type("Name", "Kim")
  tab.type("Member number", "12/./345")
  tab.click("Save member")
  expect tab.has_text(css("dialog .danger"), "Enter a member number")
  expect tab.is_disabled("Undo last change")
}

test "a record follows its member to a new number" {
  tab = open_with(register_with([work(1, 100, "2026-01-01", "")]), "/members/M-1")
  tab.click("More for this member")
  tab.click("Change details")
  tab.type("Member number", "M-2")
  tab.type("Date of birth (optional)", "2026-01-02")
  tab.click("Save member")
  expect tab.is_visible("Service can't begin before the member was born.")

  tab.type("Date of birth (optional)", "1990-01-02")
  tab.click("Save member")
  expect tab.address() == "/members/M-2" and totals(tab) == ["1 y 0 d", "1 y 0 d"]
  expect tab.is_visible("Born Jan 2, 1990")
}

test "removing a member is confirmed first, and can be undone" {
  tab = open_sample("/members/HC-1042")
  for answer in ["Cancel", "Remove"] {
    tab.click("More for this member")
    tab.click("Remove member")
    expect tab.is_visible("Their 6 periods will be removed too.")
    tab.click(answer)
  }

  expect tab.address() == "/" and not tab.is_visible("Amara Okafor")
  tab.click("Undo last change")
  expect tab.is_visible("Amara Okafor")
}

test "details that another tab has changed meanwhile aren't overwritten" {
  tab = open_with(register_with([]), "/members/M-1")
  other = open_tab("/members/M-1")
  for each_tab in [tab, other] {
    each_tab.click("More for this member")
    each_tab.click("Change details")
  }

  other.type("Date of birth (optional)", "1990-01-02")
  other.click("Save member")
  tab.type("Name", "Ada King")
  tab.click("Save member")
  expect other.is_visible("Born Jan 2, 1990")
  expect tab.is_visible(outdated)
}
