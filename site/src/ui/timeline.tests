import test_tabs { BrowserTab, css }
import ../pages { open_with }
import ../records/funds { register_with }
import ../service/fixtures { leave, work }

with test_tabs

// The axis runs from 2023 to the end of 2026, so each year is about a quarter of it.
fn open_history() -> BrowserTab {
  periods = [
    work(1, 60, "2023-01-01", "2023-12-31"), work(2, 100, "2025-01-01", ""),
    leave(2, :study, "2026-01-01", ""),
  ]
  open_with(register_with(periods), "/members/M-1")
}

// Returns where each element begins and ends along the axis, in whole percent.
fn extents(tab: BrowserTab, target: Str) -> List<(F64, F64)> {
  axis = tab.bounding_box(css(".backdrop"))
  tab.bounding_boxes(target).map(box => {
    (
      ((box.x - axis.x) * 100.0 / axis.width).round().abs(),
      ((box.x + box.width - axis.x) * 100.0 / axis.width).round(),
    )
  })
}

test "bars and credit are drawn over their own dates, at their own heights" {
  tab = open_history()
  expect tab.texts(css(".bar")) == ["60%", "100%", "Study"]
  expect extents(tab, css(".bar")) == [(0.0, 25.0), (50.0, 100.0), (75.0, 100.0)]
  expect extents(tab, css(".column")) == [(0.0, 25.0), (25.0, 50.0), (50.0, 75.0), (75.0, 100.0)]

  full = tab.bounding_boxes(css(".band"))[0].height
  expect tab.bounding_boxes(css(".column:first-child .level"))
      .map(box => (box.height * 10.0 / full).round())
    == [10.0, 6.0]
  expect tab.count(css(".column.is-forfeited")) == 2 and tab.count(css(".column.is-break")) == 1
}

test "a stretch is explained when it's chosen" {
  tab = open_history()
  expect tab.texts(css(".story strong")) == ["Study leave from School"]
  expect tab.is_disabled("Later stretch")

  tab.click("Stretch 1: Jan 1, 2023 – Dec 31, 2023")
  expect tab.texts(css(".gain .amount")) == ["+365 d", "+219 d"]
  expect tab.has_text(css(".story"), "A later break forfeited this credit.")

  tab.click("Later stretch")
  expect tab.texts(css(".story strong")) == ["Break in service"]
  expect tab.texts(css(".gain .amount")) == ["−365 d", "−219 d"]
  expect tab.texts(css(".gain small:last-child")) == ["making 0 y 0 d", "making 0 y 0 d"]
}

test "an open finding is marked over its days, and a bar opens its period" {
  tab = open_history()
  expect extents(tab, css(".flag")) == [(25.0, 50.0)]
  tab.click(css(".bar", text: "60%"))
  expect tab.value("Last day") == "2023-12-31"
}
