import test_tabs { css }
import ../pages { open_with, totals }
import ../records/funds { register_with }
import ../service/fixtures { work }

with test_tabs

test "milestones have their dates, and different hours move them without saving anything" {
  tab = open_with(register_with([work(1, 100, "2017-01-01", "")]), "/members/M-1")
  expect tab.texts(css(".when span"))
    == ["Reached Dec 30, 2021", "Expected Dec 26, 2036", "Expected Dec 24, 2046"]
  expect tab.texts(css(".when small"))
    == ["at age 41", "at age 56, 9 y 363 d to go", "at age 66, 19 y 363 d to go"]

  // The 7,298 days of benefit service that are missing take 14,596 at half time.
  tab.click("Try different hours")
  tab.type("Percent of full time from now on", "50")
  expect tab.texts(css(".when span"))
    == ["Reached Dec 30, 2021", "Expected Dec 26, 2036", "Expected Dec 17, 2066"]
  expect tab.texts(css(".figure.next dd"))[..2] == ["Dec 26, 2036", "Early retirement"]
  expect totals(tab) == ["10 y 2 d", "10 y 2 d"] and tab.is_disabled("Undo last change")
}

test "someone who has left has no milestone ahead" {
  tab = open_with(register_with([work(1, 100, "2024-01-01", "2025-12-31")]), "/members/M-1")
  expect tab.texts(css(".when span")) == List.filled(3, "Not within 60 years")
  expect tab.is_visible("None ahead") and tab.count(css(".dot")) == 0
}

test "the chart has each kind of service on its own line" {
  // The axis is the 21,915 days from 2017 to 2076, and 65 years tall.
  tab = open_with(register_with([work(1, 50, "2017-01-01", "")]), "/members/M-1")
  expect tab.attribute(css(".past.eligibility"), "points") == "0.00,100.00 16.66,84.61"
  expect tab.attribute(css(".past.benefit"), "points") == "0.00,100.00 16.66,92.30"
  expect tab.attribute(css(".ahead.benefit"), "points") == "16.66,92.30 100.00,53.81"
}

test "a forfeiture takes the line back to nothing" {
  // The axis is the 1,461 days from 2024 to 2027, and 5 years tall.
  tab = open_with(register_with([work(1, 100, "2024-01-01", "2024-12-31")]), "/members/M-1")
  expect tab.attribute(css(".past.eligibility"), "points")
    == "0.00,100.00 25.05,79.95 25.05,100.00 75.02,100.00"
}

test "part of a day that's still to serve is shown as a day" {
  // Half time from 2 January 2025 is 364.5 days, which is 10,585.5 short of 30 years.
  tab = open_with(register_with([work(1, 50, "2025-01-02", "")]), "/members/M-1")
  expect tab.texts(css(".when small"))[2] == "at age 104, 29 y 1 d to go"
}

test "each milestone's dot is at its date and its years" {
  tab = open_with(register_with([work(1, 50, "2017-01-01", "")]), "/members/M-1")
  chart = tab.bounding_box(css(".growth"))

  // The chart is 60 years wide and 65 tall.
  places = tab.bounding_boxes(css(".dot")).map(dot => {
    (x, y) = (dot.x + dot.width / 2.0 - chart.x, chart.y + chart.height - dot.y - dot.height / 2.0)
    ((x * 60.0 / chart.width).round(), (y * 65.0 / chart.height).round())
  })

  expect places == [(5.0, 5.0), (20.0, 20.0), (60.0, 30.0)]
}
