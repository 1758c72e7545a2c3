import test_tabs { css }
import ../pages { open_with }
import ../records/funds { register_with }
import ../service/fixtures { leave, work }

with test_tabs

test "splitting a leave doesn't start its limit again, or change any stretch" {
  periods = [work(1, 100, "2025-01-01", ""), leave(1, :medical, "2026-01-01", "2026-12-31")]
  tab = open_with(register_with(periods), "/members/M-1")
  stretches = tab.texts(css(".stretches td"))
  tab.click("Split Medical leave, Jan 1, 2026 – Dec 31, 2026")
  tab.type("The second part begins on", "2026-06-01")
  expect tab.texts(css(".changed")) == ["1 y 180 d (no change)", "1 y 0 d (no change)"]

  tab.click("Split period")
  expect tab.texts(css(".periods td:first-child"))
    == ["Jan 1, 2025 onward", "Jan 1, 2026 – May 31, 2026", "Jun 1, 2026 – Dec 31, 2026"]
  expect tab.texts(css(".stretches td")) == stretches
}

test "a split has to leave a day on each side" {
  tab = open_with(register_with([work(1, 100, "2025-01-01", "2025-12-31")]), "/members/M-1")
  tab.click("Split Work at 100%, Jan 1, 2025 – Dec 31, 2025")
  for date in ["", "2025-01-01", "2026-01-01"] {
    tab.type("The second part begins on", date)
    tab.click("Split period")
    expect tab.is_visible("Choose a day in the period, after its first.")
  }
}
