// The example in README.md, followed step by step.
import test_tabs { css, open_tab }
import ./pages { choose_report, choose_return, count_to_2026, exact_totals }

with test_tabs

const readme: Str = embed "../../README.md"

fn between(text: Str, start: Str, end: Str) -> Text {
  rest = text.cut_text(start).1 else panic("README.md has no {start}")
  rest.cut_text(end).0
}

test "the README's example runs as shown" {
  example = between(readme, "## An example", "\n## ")
  tab = open_tab("/")
  tab.click("Start my own register")
  count_to_2026(tab)

  preview = choose_return(tab, between(example, "```csv\n", "```"))
  expect preview == ["3 periods to add", "1 new member", "New employers: Library"]
  tab.click("Import periods")

  // Of 2,922 days, 181 are leave, 366 count at 60%, and the other 2,375 at 80%.
  tab.click("Ann Lee")
  (before, findings) = (exact_totals(tab), tab.texts(css(".finding span")))
  expect before == ["2,922", "2,119.6"]
  expect findings == ["Library reports 60% and 80% for the same days."]

  choose_report(tab, "Jan 1, 2024 – Dec 31, 2024", "Work at 80%")
  after = exact_totals(tab)
  expect after == ["2,922", "2,192.8"] and tab.count(css(".findings li")) == 0

  for shown in preview + findings + (before + after).map(total => "{total} days") {
    expect example.contains("\"{shown}\"")
  }
}
