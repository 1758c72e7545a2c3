import test_tabs { BrowserTab, css, role }
import ../pages { open_with, totals }
import ../records/funds { register_with }
import ../service/fixtures { work }

with test_tabs

const job = "Work at 100%, Jan 1, 2025 onward"

fn open_ada() -> BrowserTab {
  open_with(register_with([work(1, 100, "2025-01-01", "")]), "/members/M-1")
}

test "a period's effect is shown, and then saved" {
  tab = open_with(register_with([]), "/members/M-1")
  tab.click("Add period")
  tab.type("Employer", "Zoo")
  expect tab.is_visible("This will be added as a new employer.")
  tab.type("First day", "2025-01-01")
  tab.type("Percent of full time", "62.5")
  expect tab.texts(css(".changed")) == ["2 y 0 d (+730 d)", "1 y 91 d (+456.25 d)"]

  tab.click("Save period")
  expect totals(tab) == ["2 y 0 d", "1 y 91 d"]
  tab.reload()
  expect tab.texts(css(".periods td"))[..3] == ["Jan 1, 2025 onward", "Work at 62.5%", "Zoo"]
}

test "leave and transfers have fields of their own" {
  tab = open_ada()
  tab.click("Add period")
  tab.click(role(:button, "Unpaid leave"))
  tab.type("Employer", "Lib")
  tab.click(role(:option, "Library"))
  tab.type("First day", "2026-01-01")
  tab.type("Last day", "2026-01-31")
  tab.type("Reason", "Medical")
  tab.click("Save period")
  expect totals(tab) == ["2 y 0 d", "1 y 334 d"]

  tab.click("Add period")
  tab.click("Transfer in")
  tab.type("From which fund", "Old Fund")
  tab.type("First day", "2024-12-22")
  tab.type("Last day", "2024-12-31")
  tab.type("Percent toward the benefit", "50")
  tab.click("Save period")
  expect totals(tab) == ["2 y 10 d", "1 y 339 d"]
}

test "a mistake is explained, and what was typed stays" {
  tab = open_ada()
  tab.click("Correct {job}")
  tab.type("Last day", "2024-12-31")
  tab.click("Save period")
  expect tab.is_visible("The last day can't be before the first.")

  tab.type("Last day", "2025-12-31")
  expect not tab.is_visible("The last day can't be before the first.")
  tab.type("Percent of full time", "lots")
  tab.click("Save period")
  expect tab.value("Last day") == "2025-12-31"

  tab.click("Cancel")
  expect totals(tab) == ["2 y 0 d", "2 y 0 d"] and tab.is_disabled("Undo last change")
}

test "a second report of the same job gets a warning" {
  tab = open_ada()
  tab.click("Add period")
  tab.type("First day", "2026-01-01")
  tab.type("Employer", "School")
  expect tab.count(css("dialog .warning")) == 0
  tab.type("Employer", "Library")
  expect tab.has_text(css("dialog .warning"), "only the lowest report counts")
}

test "a correction replaces the period" {
  tab = open_ada()
  tab.click("Correct {job}")
  expect tab.texts(css(".changed")) == ["2 y 0 d (no change)", "2 y 0 d (no change)"]
  tab.type("Percent of full time", "40")
  expect tab.texts(css(".changed")) == ["0 y 292 d (−438 d)", "0 y 292 d (−438 d)"]
  tab.click("Save period")
  expect totals(tab) == ["0 y 292 d", "0 y 292 d"] and tab.count(css(".periods tbody tr")) == 1
}

test "a double click on Remove takes one period" {
  periods = [
    work(1, 100, "2025-01-01", ""), work(2, 50, "2026-01-01", ""), work(2, 20, "2026-06-01", ""),
  ]
  tab = open_with(register_with(periods), "/members/M-1")
  tab.double_click("Remove {job}")
  expect tab.count(css(".periods tbody tr")) == 2
}
