import test_tabs { BrowserTab, css }
import time
import ../pages { go_to, open_with }
import ../records/funds { register_with }
import ../service/fixtures { work }

with test_tabs

type Preview = rules | amendment | correction | split | choice | last_day

fn open_preview(tab: BrowserTab, preview: Preview) {
  job = "Work at 100%, Jan 1, 2001 onward"
  match preview {
    :rules => {
      go_to(tab, "Rules")
      tab.type("A gap is a break from", "400")
    }
    :amendment => {
      go_to(tab, "Rules")
      tab.click("Add amendment")
      tab.type("First day", "2020-01-01")
    }
    :correction => tab.click("Correct Work at 50%, Jan 1, 1999 – Dec 31, 1999")
    :split => {
      tab.click("Split {job}")
      tab.type("The second part begins on", "2005-01-01")
    }
    :choice => {
      tab.click("Review Jan 1, 2002 – Jan 31, 2002")
      tab.click(css("label", showing: "Work at 60%"))
    }
    :last_day => {
      tab.click("Review Jan 1, 2004 onward")
      tab.click("Accept the last day")
    }
  }
}

test "each preview says so if it stops short of today, and only then" {
  set_time_limit(120s)
  periods = [
    work(2, 50, "1999-01-01", "1999-12-31"),
    work(1, 100, "2001-01-01", ""),
    work(1, 100, "2001-01-01", "2003-12-31"),
    work(1, 60, "2002-01-01", "2002-01-31"),
  ]
  tab = open_with(register_with(periods), "/members/M-1")
  tab.click("Today")
  today = time.Date.parse(tab.value("Counted to")) else panic("it shows a date")
  days_on = each(-1, 0, 1)
  tab.type("Counted to", "{today.plus_days(days_on) else panic("it's in range")}")

  open_preview(tab, each(Preview.all))
  notices = tab.texts(css(".alert")).count(it => it.contains("leaves out any effect since then"))
  expect notices == Int(days_on < 0)
}
