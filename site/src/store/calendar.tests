import test_tabs { wait }
import ../pages { open_with }
import ../records/funds { register_with }
import ../service/fixtures { day, work }

with test_tabs

test "the next morning, Today counts one more day" {
  tab = open_with(register_with([work(1, 100, "2026-01-01", "")]), "/")
  tab.click("Today")
  yesterday = tab.value("Counted to")
  wait(24h)
  expect tab.value("Counted to") == yesterday
  tab.click("Today")
  expect day(tab.value("Counted to")) == day(yesterday) + 1
}
