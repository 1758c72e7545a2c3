import test_tabs { css, open_tab }
import ../pages { open_sample, open_with }
import ../records/funds { register_with }
import ../records/register { Register }
import ../service/fixtures { day, work }

with test_tabs

test "a first visit shows the sample fund" {
  tab = open_tab("/")
  expect tab.texts(css("h1")) == ["Harbor Counties Pension Fund"]
  expect tab.count(css(".members .person")) == 10
}

test "the list has each member's service, counted to the chosen day" {
  // 2023 to 2026 is 1,461 days, and 60% of that is 876.6.
  tab = open_with(register_with([work(1, 60, "2023-01-01", "")]), "/")
  expect tab.texts(css(".members .amount")) == ["4 y 1 d", "2 y 146 d"]
  expect tab.texts(css(".members .next > *")) == ["Vesting", "Dec 30, 2027"]
  expect tab.texts(css(".stats dd")) == ["1", "0", "1", "0"]

  tab.type("Counted to", "2027-12-30")
  expect tab.texts(css(".members .amount")) == ["5 y 0 d", "3 y 0 d"]
  expect tab.texts(css(".members .next > span")) == ["Early retirement"]
  expect tab.texts(css(".stats dd")) == ["1", "1", "0", "0"]
}

test "a date that's cleared or centuries out leaves the count where it was" {
  tab = open_sample("/")
  for typed in ["", "0202-01-01"] {
    tab.type("Counted to", typed)
    tab.focus("Search")
    expect tab.is_visible("Credited service to Dec 31, 2026")
    expect tab.value("Counted to") == "2026-12-31"
  }
}

test "a member is found by number" {
  tab = open_sample("/")
  tab.type("Search", "1310")
  expect tab.texts(css(".members .row-link")) == ["Chen Wei"]
}

test "an empty register says so" {
  expect open_with(Register(), "/").is_visible("Nobody is on the register yet.")
}

test "a row has its findings, and its history in miniature" {
  periods = [
    work(1, 100, "2023-01-01", "2023-09-30"), work(1, 100, "2024-01-01", "2025-09-30"),
    work(1, 100, "2026-01-01", ""),
  ]
  tab = open_with(register_with(periods), "/")
  expect tab.texts(css(".members .badge")) == ["2"] and tab.texts(css(".stats dd"))[3] == "2"

  // The strip is four years wide, and each stretch is a whole number of quarters.
  whole = tab.bounding_box(css(".strip")).width
  expect tab.bounding_boxes(css(".strip .column")).map(box => (box.width * 16.0 / whole).round())
    == [3.0, 1.0, 7.0, 1.0, 4.0]
}
