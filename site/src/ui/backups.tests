import test_tabs { css }
import ../pages {
  choose_in_files, download, open_sample, open_with, restore, take_backup, totals_now,
}
import ../records/funds { register_with }
import ../records/register { Person }
import ../service/fixtures { work }

with test_tabs

test "a backup brings the register back" {
  tab = open_with(register_with([work(1, 60, "2023-01-01", "")]), "/")
  backup = take_backup(tab)
  choose_in_files(tab, "Start an empty register")
  tab.click("Replace")
  expect tab.is_visible("Nobody is on the register yet.")

  restore(tab, backup)
  expect tab.texts(css(".members .amount")) == ["4 y 1 d", "2 y 146 d"]
}

// Rules as they were saved before there were amendments. None of them is the usual one.
const older_rules = `{"whole_day_percent":70,"overlap":"largest","transfers":"eligibility","leave":[{"reason":"parental","counts":"both"},{"reason":"medical","counts":"both","limit":100},{"reason":"military","counts":"nothing"},{"reason":"study","counts":"eligibility"},{"reason":"personal","counts":"eligibility","limit":5}],"bridge_days":60,"break_days":200,"forfeiture":"forfeited","vesting_years":4,"milestones":[{"id":7,"name":"Long service","years":10,"measure":"benefit"}],"query_gap_days":90,"query_percent":110}`

// A year's work in 2010 is forfeited. Then come a transfer in 2018, a bridged gap of 40 days, 60%
// at the Library, medical leave for all of 2022, and 20% at the School as well from 2025.
const older_records = `"is_sample":false,"employers":[[1,"Library"],[2,"School"]],"members":{"A-1":{"person":{"name":"Ann"},"periods":[{"span":{"from":14610,"until":14975},"fact":{"work":[1,10000]},"reference":""},{"span":{"from":17532,"until":17857},"fact":{"transfer":["Old",10000]},"reference":""},{"span":{"from":17897,"until":120530},"fact":{"work":[1,6000]},"reference":""},{"span":{"from":18993,"until":19358},"fact":{"leave":[1,"medical"]},"reference":""},{"span":{"from":20089,"until":120530},"fact":{"work":[2,2000]},"reference":""}],"notes":[],"imported":[]}},"next_employer":3,"former_names":[]`

test "a backup from before there were amendments has the totals and dates that it had" {
  tab = open_sample("/")
  restore(tab, `{"fund":"Mine","rules":` + older_rules + "," + older_records + "}")
  expect totals_now(tab) == ["2,251.2", "1,594.2"]
  expect tab.texts(css(".when span")) == ["Reached Sep 20, 2024", "Expected May 19, 2036"]
  expect not tab.has_text(css(".stretches"), "Under the")
}

test "a clerk's own register is replaced only if they agree" {
  tab = open_with(register_with([]), "/")
  choose_in_files(tab, "Load the sample fund")
  tab.click("Cancel")
  expect tab.is_visible("Ada")
}

test "the untouched sample goes without a question" {
  tab = open_sample("/")
  tab.click("Start my own register")
  expect tab.is_visible("Nobody is on the register yet.")
    and not tab.is_visible("Start my own register")
}

test "a file that isn't a backup changes nothing" {
  tab = open_sample("/")
  restore(tab, `{"members": 3}`)
  expect tab.has_text(css("dialog"), "That isn't a backup") and tab.is_disabled("Undo last change")
}

test "the CSV has exact days, and no name in it can run as a formula" {
  var register = register_with([work(1, 60, "2021-01-01", "")])
  register.add_member("M-2", Person { name: "=1+1" })
  tab = open_with(register, "/")
  expect download(tab, "Download service as CSV").lines()[1..] == [
    "M-1,Ada,2026-12-31,2191.0000,1314.6000,yes,0",
    `"M-2","'=1+1","2026-12-31","0.0000","0.0000","no","0"`,
  ]
}

test "the CSV marks just the member numbers that a spreadsheet would alter" {
  var register = Register()
  for id in ["001043", "1042", "12-345", "2019/044"] {
    register.add_member(id, Person { name: "Bo" })
  }

  tab = open_with(register, "/")
  expect download(tab, "Download service as CSV").lines()[1..].map(line => line.cut(',').0)
    == [`"'001043"`, "1042", `"'12-345"`, `"'2019/044"`]
}

test "the CSV is in order of number, and counts each member's open findings" {
  var register = register_with([work(1, 100, "2026-01-01", ""), work(2, 100, "2026-01-01", "")])
  register.add_member("A-1", Person { name: "Bo" })
  tab = open_with(register, "/")
  expect download(tab, "Download service as CSV").lines()[1..] == [
    "A-1,Bo,2026-12-31,0.0000,0.0000,no,0",
    "M-1,Ada,2026-12-31,365.0000,365.0000,no,1",
  ]
}
