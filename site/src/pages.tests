// What the page tests share.
import json
import test_tabs { BrowserTab, css, open_blank_tab }
import ./records/register { Register }
import ./records/sample { sample_register }

// Opens the page on a saved register, with service counted to the end of 2026.
pub fn open_with(register: Register, address: Str) -> BrowserTab {
  tab = open_blank_tab()
  tab.store(:local, "register", json.encode(register))
  tab.visit(address)
  tab.type("Counted to", "2026-12-31")
  tab.click(css("h1"))
  tab
}

pub fn open_sample(address: Str) -> BrowserTab { open_with(sample_register(), address) }

pub fn totals(tab: BrowserTab) -> List<Text> {
  tab.texts(css(".figure.eligibility .amount, .figure.benefit .amount"))
}

// The Vesting milestone's period and its day.
pub fn vesting(tab: BrowserTab) -> List<Text> {
  [tab.texts(css(".milestones small"))[0], tab.texts(css(".when span"))[0]]
}

// Eligibility and benefit service, in days.
pub fn exact_totals(tab: BrowserTab) -> List<Text> {
  tab.texts(css(".figure.eligibility .exact, .figure.benefit .exact")).map(it => it.cut(' ').0)
}

// Rules as they were saved before there were amendments. None of them is the usual one.
pub const older_rules = `{"whole_day_percent":70,"overlap":"largest","transfers":"eligibility","leave":[{"reason":"parental","counts":"both"},{"reason":"medical","counts":"both","limit":100},{"reason":"military","counts":"nothing"},{"reason":"study","counts":"eligibility"},{"reason":"personal","counts":"eligibility","limit":5}],"bridge_days":60,"break_days":200,"forfeiture":"forfeited","vesting_years":4,"milestones":[{"id":7,"name":"Long service","years":10,"measure":"benefit"}],"query_gap_days":90,"query_percent":110}`

pub const return_heading = "number,name,kind,employer,first_day,last_day,percent,reason,reference"
pub const job_goes_on = "A-1,Ann,work,Library,2019-01-01,,100,,"
pub const job_ends = "A-1,Ann,work,Library,2019-01-01,2022-06-30,100,,"
pub const job_at_school = "A-1,Ann,work,School,2010-01-01,2018-12-31,100,,"

// Presses Import periods, and returns what the preview said.
pub fn import_return(tab: BrowserTab, rows: [Str]) -> ignorable List<Text> {
  tab.click(css("nav a", showing: "Members"))
  tab.click("Import a return")
  tab.add_file("return.csv", "text/csv", "{return_heading}\n{rows.join("\n")}\n".bytes)
  tab.drop_files(css(".drop-zone"), ["return.csv"])
  preview = tab.texts(css(".preview li"))
  tab.click("Import periods")
  preview
}

pub fn open_record(tab: BrowserTab) {
  tab.click(css("nav a", showing: "Members"))
  tab.click("Ann")
}

// What each toast says, the latest first.
pub fn toasts(tab: BrowserTab) -> List<Text> { tab.texts(css(".toast > span")) }

pub fn choose(tab: BrowserTab, item: Str) {
  tab.click("Files")
  tab.click(item)
}

pub fn restore(tab: BrowserTab, contents: [u8]) {
  choose(tab, "Restore a backup")
  tab.add_file("backup.json", "application/json", contents)
  tab.drop_files(css(".drop-zone"), ["backup.json"])
}
