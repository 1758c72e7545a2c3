import test_tabs { BrowserTab, css, open_tab }
import ../pages {
  count_to_2026, exact_totals, go_to, open_record, open_with, outdated, restore, saved, take_backup,
  totals_now, vesting,
}
import ../records/funds { fund_with }
import ../records/register { Register }
import ../service/fixtures { amended, transfer, work }
import ../service/rules { LeaveRule, usual_rules, usual_set }

with test_tabs

const threshold = "A whole day of eligibility needs"

fn open_part_timer() -> BrowserTab {
  open_with(fund_with(usual_rules(), [[work(1, 60, "2019-01-01", "")]]), "/rules")
}

fn draft(tab: BrowserTab, first: Str, fields: [(Str, Str)]) {
  go_to(tab, "Rules")
  tab.click("Add amendment")
  tab.type("First day", first)
  for (label, typed) in fields { tab.type(label, typed) }
}

fn add(tab: BrowserTab, first: Str, fields: [(Str, Str)]) {
  draft(tab, first, fields)
  tab.click("Save amendment")
}

fn remove(tab: BrowserTab, first: Str) {
  go_to(tab, "Rules")
  tab.click("Remove the amendment from {first}")
  tab.click("Remove amendment")
}

// The amendments as the list gives them.
fn listed(tab: BrowserTab) -> List<Text> { tab.texts(css(".set > *"))[2..] }

test "an amendment leaves earlier service alone, and can be redated and removed" {
  tab = open_part_timer()
  expect totals_now(tab) == ["2,922", "1,753.2"]
  draft(tab, "2023-01-01", [(threshold, "75")])
  expect tab.texts(css(".changed")) == ["6 y 147 d (−584.4 d)"]
  tab.click("Save amendment")
  expect listed(tab) == ["From Jan 1, 2023", "{threshold}: 50% → 75%"]
  expect totals_now(tab) == ["2,337.6", "1,753.2"] and vesting(tab)[1] == "Reached Aug 29, 2024"
  tab.type("Counted to", "2022-12-31")
  expect exact_totals(tab) == ["1,461", "876.6"]

  tab.type("Counted to", "2026-12-31")
  go_to(tab, "Rules")
  tab.click("Correct the amendment from Jan 1, 2023")
  tab.type("First day", "2025-01-01")
  expect tab.texts(css(".changed")) == ["7 y 75 d (+292.4 d)"]
  tab.click("Save amendment")
  expect totals_now(tab)[0] == "2,630" and vesting(tab)[1] == "Reached Dec 30, 2023"

  remove(tab, "Jan 1, 2025")
  expect totals_now(tab)[0] == "2,922"
  expect tab.texts(css(".why small"))
    == ["60% meets the 50% that makes a whole day of eligibility."]
}

test "a new amendment copies the set before it, and correcting one set alters no other" {
  periods = [
    transfer("Old", 100, "2014-01-01", "2018-12-31"),
    work(1, 60, "2019-01-01", ""),
    work(2, 40, "2019-01-01", ""),
  ]
  tab = open_with(fund_with(usual_rules(), [periods]), "/rules")
  add(tab, "2017-01-01", [("Transfers count toward", "Eligibility only")])
  add(tab, "2023-01-01", [("Overlapping jobs, for the benefit", "Only the largest counts")])
  first: List<Text> = [
    "From Jan 1, 2017",
    "Transfers count toward: Eligibility and benefit → Eligibility only",
  ]
  second: List<Text> = [
    "From Jan 1, 2023",
    "Overlapping jobs, for the benefit: Add up, to a full day at most → Only the largest counts",
  ]
  expect listed(tab) == first + second
  expect totals_now(tab) == ["4,748", "3,433.6"] and vesting(tab)[1] == "Reached Dec 30, 2018"

  go_to(tab, "Rules")
  tab.type("A member is vested after", "3")
  tab.click("Adopt rules")
  expect listed(tab) == first + ["A member is vested after: 3 years → 5 years"] + second
  expect totals_now(tab) == ["4,748", "3,433.6"]
  expect vesting(tab) == ["3 years of eligibility service", "Reached Dec 30, 2016"]
}

test "a new amendment follows its first day, but for the rules that the clerk has changed" {
  var later = RuleSet { ..usual_set(), whole_day_percent: 75, bridge_days: 10 }
  later.leave[0].limit = 100
  tab = open_with(fund_with(amended("2023-01-01", later), []), "/rules")
  draft(tab, "2020-01-01", [("Medical leave limit", "90"), ("Bridge a gap of up to", "10")])
  expect tab.value(threshold) == "50" and tab.value("Parental leave limit") == "365"
  for half_typed in ["", "0202-01-01", "2021-01-01"] { tab.type("First day", half_typed) }
  expect tab.value("Bridge a gap of up to") == "10"

  tab.type("First day", "2024-01-01")
  expect tab.value(threshold) == "75" and tab.value("Parental leave limit") == "100"
  tab.click("Save amendment")
  expect listed(tab)[4..] == ["From Jan 1, 2024", "Medical leave limit: 180 days → 90 days"]

  // One that's redated keeps its own rules.
  tab.click("Correct the amendment from Jan 1, 2024")
  tab.type("First day", "2020-01-01")
  tab.click("Save amendment")
  expect listed(tab).size == 7 and listed(tab)[1] == "{threshold}: 50% → 75%"
}

test "a rule that was typed stays, though another first day has the same value" {
  rules = amended("2020-01-01", RuleSet { ..usual_set(), vesting_years: 3, bridge_days: 60 })
  tab = open_with(fund_with(rules, [[work(1, 100, "2024-01-01", "")]]), "/rules")
  draft(tab, "2025-01-01", [("A member is vested after", "5")])
  for (first, bridged) in [("2015-01-01", "31"), ("2025-01-01", "60")] {
    tab.type("First day", first)
    expect tab.value("A member is vested after") == "5"
    expect tab.value("Bridge a gap of up to") == bridged
  }

  tab.click("Save amendment")
  open_record(tab)
  expect vesting(tab)[1] == "Expected Dec 29, 2028"
}

// Each field's label, with what it shows under the usual rules and under `unusual_set`.
const every_field: List<(Text, Text, Text)> = [
  (threshold, "50", "70"),
  ("Overlapping jobs, for the benefit", "add_up", "largest"),
  ("Transfers count toward", "both", "nothing"),
  ("Parental leave counts toward", "eligibility", "both"),
  ("Parental leave limit", "365", ""),
  ("Medical leave counts toward", "eligibility", "nothing"),
  ("Medical leave limit", "180", "1"),
  ("Military leave counts toward", "both", "eligibility"),
  ("Military leave limit", "", "2"),
  ("Study leave counts toward", "nothing", "both"),
  ("Study leave limit", "", "3"),
  ("Personal leave counts toward", "nothing", "eligibility"),
  ("Personal leave limit", "", "4"),
  ("Bridge a gap of up to", "31", "60"),
  ("A gap is a break from", "365", "200"),
  ("A member is vested after", "5", "3"),
  ("At a break, unvested service", "parity", "kept"),
]

// Its kinds of leave are in another order, as a restored backup's can be.
const unusual_set = RuleSet {
  whole_day_percent: 70,
  overlap: :largest,
  transfers: :nothing,
  leave: [
    LeaveRule { reason: :personal, counts: :eligibility, limit: 4 },
    LeaveRule { reason: :study, counts: :both, limit: 3 },
    LeaveRule { reason: :military, counts: :eligibility, limit: 2 },
    LeaveRule { reason: :medical, counts: :nothing, limit: 1 },
    LeaveRule { reason: :parental, counts: :both },
  ],
  bridge_days: 60,
  break_days: 200,
  forfeiture: :kept,
  vesting_years: 3,
}

fn shown_under(is_unusual: Bool) -> List<Text> {
  every_field.map(((_, usual, unusual)) => if is_unusual { unusual } else { usual })
}

fn shown_in(tab: BrowserTab) -> List<Text> { every_field.map(((label, _, _)) => tab.value(label)) }

test "any rule that's typed or chosen is saved so, whatever first days follow, and no other stays" {
  set_time_limit(120s)
  tab = open_with(fund_with(amended("2020-01-01", unusual_set), []), "/rules")
  draft(tab, "2025-01-01", [])
  expect tab.count(css("dialog fieldset :is(input, select)")) == every_field.size

  // The second entry puts back what the field had, which is still the clerk's choice.
  (entered, is_put_back) = (each(0..every_field.size), each(false, true))
  (label, usual, unusual) = every_field[entered]
  tab.type(label, usual)
  if is_put_back { tab.type(label, unusual) }

  var expected = List<Text>()
  for year in [2015, 2025, 2016, if is_put_back { 2017 } else { 2026 }] {
    tab.type("First day", "{year}-01-01")
    expected = shown_under(year >= 2020)
    expected[entered] = if is_put_back { unusual } else { usual }
    expect shown_in(tab) == expected
  }

  tab.click("Save amendment")
  tab.click("Correct the amendment from Jan 1, {if is_put_back { 2017 } else { 2026 }}")
  expect shown_in(tab) == expected
}

test "a kind of leave keeps what was chosen, though the new first day's set leaves that kind out" {
  tab = open_with(
    fund_with(amended("2020-01-01", RuleSet { ..usual_set(), leave: [] }), []),
    "/rules",
  )
  draft(tab, "2015-01-01", [("Medical leave counts toward", "Eligibility and benefit")])
  tab.type("First day", "2025-01-01")
  tab.click("Save amendment")
  expect listed(tab).last() == "Medical leave counts toward: Nothing → Eligibility and benefit"
}

test "a typed rule stays even if it doesn't fit, while the others follow another tab's correction" {
  (tab, other) = (open_part_timer(), open_tab("/rules"))
  draft(tab, "2025-01-01", [("A member is vested after", "five")])
  other.type(threshold, "75")
  other.click("Adopt rules")
  expect tab.value("A member is vested after") == "five" and tab.value(threshold) == "75"
}

test "a future amendment's preview has the dates that it would move, which the record then gives" {
  tab = open_part_timer()
  draft(tab, "2030-01-01", [(threshold, "75")])
  expect tab.texts(css(".impact li > *"))
    == ["Ann", "No change in either total", "Early retirement Dec 26, 2038 → Dec 22, 2044"]
  tab.click("Save amendment")
  open_record(tab)
  expect tab.texts(css(".when span"))[1..] == ["Expected Dec 22, 2044", "Expected Dec 18, 2068"]
  tab.click("Try different hours")
  for (percent, date) in [("70", "Nov 2, 2042"), ("75", "Dec 26, 2038")] {
    tab.type("Percent of full time from now on", percent)
    expect tab.texts(css(".when span"))[1] == "Expected {date}"
  }
}

fn open_twice_amended() -> BrowserTab {
  tab = open_part_timer()
  add(tab, "2023-01-01", [(threshold, "75")])
  add(tab, "2030-01-01", [])
  tab
}

const twice_amended: List<Text> = [
  "From Jan 1, 2023",
  "{threshold}: 50% → 75%",
  "From Jan 1, 2030",
  "Changes nothing",
]

test "an amendment that doesn't fit is refused with its reason, whether it's new or corrected" {
  tab = open_twice_amended()
  before = saved(tab)
  button = each("Add amendment", "Correct the amendment from Jan 1, 2030")
  for (first, bridged, reason) in [
    ("2023-01-01", "31", "There's already an amendment from that day."),
    ("", "31", "Enter the first day."),
    ("1899-12-31", "31", "Dates have to be in the years 1900 to 2199."),
    ("2025-01-01", "400", "A break has to be longer than a gap that's bridged."),
  ] {
    tab.click(button)
    tab.type("First day", first)
    tab.type("Bridge a gap of up to", bridged)
    tab.click("Save amendment")
    expect tab.texts(css("dialog :is(.danger, .form-error, .field-error)")) == [reason]
    tab.click("Cancel")
  }

  expect listed(tab) == twice_amended and saved(tab) == before
}

test "in place of a preview, the form says that a rule is blank or that the day is taken" {
  tab = open_with(Register(), "/rules")
  preview = css("dialog aside p")
  draft(tab, "2025-01-01", [("A member is vested after", "")])
  expect tab.texts(preview)
    == ["Some of the rules are blank or don't fit. Press Save amendment to see which."]
  tab.type("A member is vested after", "4")
  expect tab.texts(preview)[0] == "Nobody's service or vesting would change."
  tab.click("Save amendment")

  draft(tab, "2025-01-01", [])
  expect tab.texts(preview) == ["There's already an amendment from that day."]
}

test "a correction to the original rules keeps an amendment that was added meanwhile" {
  tab = open_part_timer()
  tab.type("A gap is a break from", "400")
  add(if each(true, false) { tab } else { open_tab("/rules") }, "2023-01-01", [])
  tab.click("Adopt rules")
  expect listed(tab) == ["From Jan 1, 2023", "A gap is a break from: 400 days → 365 days"]
}

test "a removal's effect is shown first" {
  rules =
    amended("2025-01-01", RuleSet { ..usual_set(), vesting_years: 10, forfeiture: :forfeited })
  register = fund_with(rules, [
    [work(1, 100, "2019-01-01", "2025-06-30")],
    [work(1, 100, "2021-01-01", "2025-06-30")],
    [work(1, 100, "2021-01-01", "")],
  ])
  tab = open_with(register, "/rules")
  tab.click("Remove the amendment from Jan 1, 2025")
  expect tab.texts(css(".impact strong")) == ["Cy Newly vested", "Bo"]
  expect tab.texts(css(".changed")) == ["4 y 182 d (+1,642 d)", "4 y 182 d (+1,642 d)"]
  expect tab.texts(css(".move")) == ["Vesting Dec 29, 2030 → Dec 30, 2025"]
  tab.click("Cancel")
  expect listed(tab)[0] == "From Jan 1, 2025" and tab.is_disabled("Undo last change")
}

test "amendments outlast a reload and are in a backup, and Undo brings one back" {
  set_time_limit(120s)
  tab = open_twice_amended()
  tab.reload()
  count_to_2026(tab)
  expect listed(tab) == twice_amended and totals_now(tab)[0] == "2,337.6"

  backup = take_backup(tab)
  remove(tab, "Jan 1, 2023")
  expect listed(tab) == ["From Jan 1, 2030", "{threshold}: 50% → 75%"]
  tab.click("Undo last change")
  expect listed(tab) == twice_amended

  remove(tab, "Jan 1, 2023")
  restore(tab, backup)
  tab.click("Replace")
  expect totals_now(tab)[0] == "2,337.6"
}

test "a correction is refused once another tab has removed the amendment, which stays removed" {
  (tab, other) = (open_twice_amended(), open_tab("/rules"))
  tab.click("Correct the amendment from Jan 1, 2023")
  tab.type(threshold, "80")
  remove(other, "Jan 1, 2023")
  tab.click("Save amendment")
  expect tab.texts(css("dialog .danger")) == [outdated]
  tab.click("Cancel")
  expect listed(tab) == ["From Jan 1, 2030", "{threshold}: 50% → 75%"]
  expect listed(other) == listed(tab)
}

test "an amendment can't be removed once another tab has corrected it, or added once its day is taken" {
  (tab, other) = (open_twice_amended(), open_tab("/rules"))
  tab.click("Remove the amendment from Jan 1, 2030")
  other.click("Correct the amendment from Jan 1, 2030")
  other.type(threshold, "80")
  other.click("Save amendment")
  tab.click("Remove amendment")
  expect tab.has_text(css("dialog .danger"), "That has been changed since you opened it.")
  tab.click("Cancel")

  draft(tab, "2040-01-01", [(threshold, "90")])
  add(other, "2040-01-01", [])
  tab.click("Save amendment")
  expect tab.texts(css("dialog .danger")) == ["There's already an amendment from that day."]
  expect listed(other)[2..]
    == ["From Jan 1, 2030", "{threshold}: 75% → 80%", "From Jan 1, 2040", "Changes nothing"]
}

test "the forms fit a phone and a tablet" {
  set_time_limit(120s)
  tab = open_twice_amended()
  for width in [360, 780, 1000] {
    tab.resize(width, 800)
    expect not tab.overflows_horizontally(css("html"))
    for verb in ["Correct", "Remove"] {
      tab.click("{verb} the amendment from Jan 1, 2023")
      expect not tab.overflows_horizontally(css("dialog"))
      tab.click("Cancel")
    }
  }
}
