// What the page tests share.
import json
import test_tabs { BrowserTab, css, open_blank_tab }
import ./records/register { Register }
import ./records/sample { sample_register }

pub const outdated = "That has been changed since you opened it. Close this and look again."

pub const return_heading = "number,name,kind,employer,first_day,last_day,percent,reason,reference"
pub const job_goes_on = "A-1,Ann,work,Library,2019-01-01,,100,,"
pub const job_ends = "A-1,Ann,work,Library,2019-01-01,2022-06-30,100,,"
pub const job_at_school = "A-1,Ann,work,School,2010-01-01,2018-12-31,100,,"

// Opens the page on a saved register, with service counted to the end of 2026.
pub fn open_with(register: Register, address: Str) -> BrowserTab {
  tab = open_with_text(json.encode(register), address)
  count_to_2026(tab)
  tab
}

pub fn open_sample(address: Str) -> BrowserTab { open_with(sample_register(), address) }

// Opens the page on whatever a browser might have saved, with service counted to today.
pub fn open_with_text(text: Str, address: Str) -> BrowserTab {
  tab = open_blank_tab()
  tab.store(:local, "register", text)
  tab.visit(address)
  tab
}

// A page that's loaded again goes back to today.
pub fn count_to_2026(tab: BrowserTab) {
  tab.type("Counted to", "2026-12-31")
  tab.click(css("h1"))
}

pub fn go_to(tab: BrowserTab, screen: Str) { tab.click(css("nav a", showing: screen)) }

pub fn open_record(tab: BrowserTab, name: Str = "Ann") {
  go_to(tab, "Members")
  tab.click(name)
}

// The open record's eligibility and benefit service, in years and days.
pub fn totals(tab: BrowserTab) -> List<Text> {
  tab.texts(css(".figure.eligibility .amount, .figure.benefit .amount"))
}

// The same in days.
pub fn exact_totals(tab: BrowserTab) -> List<Text> {
  tab.texts(css(".figure.eligibility .exact, .figure.benefit .exact")).map(it => it.cut(' ').0)
}

// Goes to a member's record, and returns its exact totals.
pub fn totals_now(tab: BrowserTab, name: Str = "Ann") -> List<Text> {
  open_record(tab, name: name)
  exact_totals(tab)
}

// The Vesting milestone's period and its day.
pub fn vesting(tab: BrowserTab) -> List<Text> {
  [tab.texts(css(".milestones small"))[0], tab.texts(css(".when span"))[0]]
}

// The days of each of the open record's findings that has no note.
pub fn open_days(tab: BrowserTab) -> List<Text> { tab.texts(css(".is-open .finding small")) }

// What each toast says, the latest first.
pub fn toasts(tab: BrowserTab) -> List<Text> { tab.texts(css(".toast > span")) }

// The register's text, as the browser has it.
pub fn saved(tab: BrowserTab) -> Text {
  tab.stored(:local, "register") else panic("nothing is saved")
}

// Opens Import a return on a file with this text, and returns what the preview says.
pub fn choose_return(tab: BrowserTab, text: Str) -> ignorable List<Text> {
  go_to(tab, "Members")
  tab.click("Import a return")
  tab.add_file("return.csv", "text/csv", text.bytes)
  tab.drop_files(css(".drop-zone"), ["return.csv"])
  tab.texts(css(".preview li"))
}

// Presses Import periods too.
pub fn import_return(tab: BrowserTab, rows: [Str]) -> ignorable List<Text> {
  preview = choose_return(tab, "{return_heading}\n{rows.join("\n")}\n")
  tab.click("Import periods")
  preview
}

// `finding` is what follows "Review" on its button: its days, and on the worklist a name first.
pub fn write_note(tab: BrowserTab, finding: Str, note: Str) {
  tab.click("Review {finding}")
  tab.type("Explanation", note)
  tab.click("Save note")
}

pub fn choose_report(tab: BrowserTab, finding: Str, report: Str) {
  tab.click("Review {finding}")
  tab.click(css("label", showing: report))
  tab.click("Settle")
}

pub fn settle_last_day(tab: BrowserTab, finding: Str) {
  tab.click("Review {finding}")
  tab.click("Accept the last day")
  tab.click("Settle")
}

// This and `rename_employer` begin on the Employers screen.
pub fn add_employer(tab: BrowserTab, name: Str) {
  tab.click("Add employer")
  tab.type("Name", name)
  tab.click("Save employer")
}

pub fn rename_employer(tab: BrowserTab, was: Str, name: Str) {
  tab.click("Rename {was}")
  tab.type("Name", name)
  tab.click("Save employer")
}

pub fn choose_in_files(tab: BrowserTab, item: Str) {
  tab.click("Files")
  tab.click(item)
}

// Chooses an item in the Files menu, and returns the text that it downloads.
pub fn download(tab: BrowserTab, item: Str) -> Text {
  earlier = tab.downloads().size
  choose_in_files(tab, item)
  tab.downloads().get(earlier)?.text() else panic("nothing was downloaded")
}

pub fn take_backup(tab: BrowserTab) -> Text { download(tab, "Download a backup") }

pub fn restore(tab: BrowserTab, backup: Str) {
  choose_in_files(tab, "Restore a backup")
  tab.add_file("backup.json", "application/json", backup.bytes)
  tab.drop_files(css(".drop-zone"), ["backup.json"])
}
