import test_tabs { BrowserTab, css }
import ../pages { open_with, register_with }

with test_tabs

const good_rows = "number,name,employer,first_day,last_day,percent\nM-1,Ada,Library,2026-01-01,,100\nM-2,Bo,Zoo,2025-01-01,,50\n"

fn choose_return(text: Str) -> BrowserTab {
  tab = open_with(register_with([]), "/")
  tab.click("Import a return")
  tab.add_file("return.csv", "text/csv", text.bytes)
  tab.drop_files(css(".drop-zone"), ["return.csv"])
  tab
}

test "a return is previewed, imported, and undone in one step" {
  tab = choose_return(good_rows)
  expect tab.texts(css(".preview li")) == ["2 periods to add", "1 new member", "New employers: Zoo"]
  tab.click("Import periods")
  expect tab.texts(css(".members .amount")) == ["1 y 0 d", "1 y 0 d", "2 y 0 d", "1 y 0 d"]
  tab.click("Undo last change")
  expect tab.texts(css(".members .amount")) == ["0 y 0 d", "0 y 0 d"]
}

test "one bad row keeps the whole file out" {
  tab = choose_return(good_rows + "M-3,Cy,Zoo,2025-01-01,2024-01-01,50\n")
  expect tab.texts(css(".preview li")) == ["Line 4: The last day can't be before the first."]
  tab.click("Import periods")
  expect tab.is_visible("Nothing was imported. Mend the file, and choose it again.")
  tab.click("Cancel")
  expect tab.texts(css(".members .amount")) == ["0 y 0 d", "0 y 0 d"]
}

test "an empty file says so" {
  tab = choose_return("")
  tab.click("Import periods")
  expect tab.is_visible("It's empty, or it wasn't saved as UTF-8.")
    and tab.is_visible("Choose a file to import.")
}
