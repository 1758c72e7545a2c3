import test_tabs { css, open_blank_tab, open_tab, wait }
import ../pages { download, open_sample, open_with_text }

with test_tabs

test "a saved register that can't be read is reported" {
  tab = open_with_text("not a register", "/")
  expect tab.has_text(css("main > .danger"), "can't be read")
}

test "an unreadable register's warning is as wide as the sample's notice, with as much room below" {
  tab = open_with_text("not a register", "/")
  [warning, heading, notice, figures] =
    tab.bounding_boxes(css("main > :is(.alert, header, .stats)")) else panic("each is shown once")
  expect warning.width == notice.width
  expect (heading.y - warning.y - warning.height).round()
    == (figures.y - notice.y - notice.height).round()
}

const download_unreadable = "Download the unreadable register"

test "an unreadable register can be downloaded, even after a fresh start and a reload" {
  text = `{"fund":"Mine","members":`
  tab = open_with_text(text, "/")
  expect tab.has_text(css("main > .danger"), "choose “{download_unreadable}” in the Files menu")
  expect download(tab, download_unreadable) == text

  tab.click("Start my own register")
  tab.click("Add member")
  tab.type("Name", "Ann")
  tab.type("Member number", "A-1")
  tab.click("Save member")
  tab.reload()
  expect download(tab, download_unreadable) == text and tab.downloads().size == 2
}

// What comes after the page has found a text that it can't read.
type Sequel = nothing | save | failed_save | save_in_another_tab

test "each text that couldn't be read is offered just as it was, the latest first, whatever follows" {
  set_time_limit(120s)
  odd_texts: List<Text> = ["", " Zoé\r\n\t", `{"members": 3}`]
  texts = (odd_texts + List.filled_by(8, i => "Text {i}"))[..each(1, 3, 11)]
  tab = open_blank_tab()
  for index, text in texts {
    tab.store(:local, "register", text)
    tab.visit("/")
    if index < texts.size - 1 { tab.click("Start my own register") }
  }

  match each(Sequel.nothing, :save, :failed_save, :save_in_another_tab) {
    :nothing => {}
    :save => tab.click("Start my own register")
    :failed_save => {
      tab.set_storage_full(true)
      tab.click("Start my own register")
    }
    :save_in_another_tab => open_tab("/").click("Start my own register")
  }

  tab.click("Files")
  items = tab.texts(css("[role=menuitem]")).filter(item => item.contains("unreadable"))
  tab.press("escape")
  expect items.first() == download_unreadable
  downloaded = items.map(item => {
    wait(200ms)  // Only ten downloads can begin every 1.2 s.
    download(tab, item)
  })

  expect downloaded == texts.reversed()
}

test "the Files menu offers no unreadable register if the browser has never held one" {
  tab = open_sample("/")
  tab.click("Start my own register")
  tab.click("Files")
  expect tab.is_visible("Download a backup") and not tab.is_visible(download_unreadable)
}
