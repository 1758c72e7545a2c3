import test_tabs { css }
import ../pages { open_sample }

with test_tabs

test "the palette goes from one member to another, and leaves the first's choices behind" {
  tab = open_sample("/members/HC-1042")
  tab.click("Try different hours")
  tab.press("control+k")
  tab.type(css("dialog input"), "1310")
  tab.press("enter")
  expect tab.texts(css("h1")) == ["Chen Wei"] and not tab.is_checked("Try different hours")
}
