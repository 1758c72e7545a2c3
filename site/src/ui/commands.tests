import test_tabs { css }
import ../pages { open_sample, open_with, register_with, totals }
import ../service/fixtures { work }

with test_tabs

test "the palette goes from one member to another, and leaves the first's choices behind" {
  tab = open_sample("/members/HC-1042")
  tab.click("Try different hours")
  tab.press("control+k")
  tab.type(css("dialog input"), "1310")
  tab.press("enter")
  expect tab.texts(css("h1")) == ["Chen Wei"] and not tab.is_checked("Try different hours")
}

test "the keys undo and redo" {
  tab = open_with(register_with([work(1, 100, "2026-01-01", "")]), "/members/M-1")
  tab.click("Remove Work at 100%, Jan 1, 2026 onward")
  tab.press("control+z")
  expect totals(tab) == ["1 y 0 d", "1 y 0 d"]
  tab.press("control+shift+z")
  expect totals(tab) == ["0 y 0 d", "0 y 0 d"]
}
