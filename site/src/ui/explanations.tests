import messages
import ../records/funds { register_with }
import ../service/fixtures { amended, day, leave, transfer, unamended, work }
import ../service/ledger { ledger_of }
import ../service/periods { Period }
import ../service/rules { Rules, usual_rules, usual_set }

with Intl = messages.English {}

// Returns each stretch's title and reasons, up to the end of 2005.
fn told(periods: [Period], rules: Rules = usual_rules()) -> List<Text> {
  var register = register_with(periods)
  register.rules = rules
  ledger_of(periods, rules, day("2006-01-01")).stretches.map(stretch => {
    "{stretch_title(stretch, register)}: {stretch_reasons(stretch, register)}"
  })
}

test "part time and overlapping jobs are explained by the threshold and the rule for overlaps" {
  periods = [
    work(1, 30, "2001-01-01", ""), work(2, 20, "2002-01-01", "2002-12-31"),
    work(2, 80, "2003-01-01", ""),
  ]
  expect told(periods) == [
    "Library at 30%: 30% is under the 50% that makes a whole day of eligibility.",
    "Library at 30% + School at 20%: Together that's 50%. 50% meets the 50% that makes a whole day of eligibility.",
    "Library at 30% + School at 80%: Together that's 110%, but no day earns more than one day.",
  ]
  expect told(periods, rules: unamended(RuleSet { ..usual_set(), overlap: :largest }))[2]
    .ends_with(": Only the largest share counts toward the benefit.")
}

test "a stretch with repeated or conflicting reports says which of them counts" {
  job = work(1, 100, "2001-01-01", "")
  expect told([job, job])
    == ["Library at 100%: Library reports these days more than once, and they count once."]
  expect told([job, work(1, 40, "2001-01-01", "")])[0]
    .starts_with("Library at 40%: Library reports 40% and 100%, and the lowest counts")
}

test "a stretch of leave or a transfer says what it counts toward" {
  job = work(1, 100, "2001-01-01", "")
  expect told([job, leave(1, :medical, "2001-01-01", "")]) == [
    "Medical leave from Library: Medical leave counts toward eligibility only, for up to 180 days in a row.",
    "Medical leave from Library: Medical leave is past its limit of 180 days, so it earns nothing.",
  ]
  expect told([job, leave(1, :military, "2001-01-01", "")])
    == ["Military leave from Library: Military leave counts as if it were worked."]
  expect told([leave(2, :military, "2001-01-01", "")]) == [
    "Leave with no job on record: School reports leave but no job, which earns nothing and isn't a gap.",
  ]
  expect told([transfer("Old Fund", 75, "2001-01-01", "")]) == [
    "Transfer from Old Fund: The transfer counts in full toward eligibility, and at 75% toward the benefit.",
  ]
}

test "a break says what became of earlier service" {
  expect told([work(1, 50, "2001-01-01", "2001-12-31")])[1].ends_with(
    "away at least as long as they had served, so it forfeits the earlier 1 y 0 d of eligibility and 0 y 182 d of benefit service."
  )
  expect told([work(1, 50, "2001-01-01", "2003-12-31")])[1]
    .ends_with("It's shorter than the earlier 3 y 0 d of eligibility, so earlier service is kept.")
  expect told([work(1, 50, "1990-01-01", "1995-12-31")])[1]
    .ends_with("was vested, so earlier service is kept.")
}

test "where there are amendments, each stretch is explained by its own rules, and names them" {
  var stricter = RuleSet { ..usual_set(), whole_day_percent: 75, break_days: 100 }
  stricter.leave[1].limit = 90
  rules = amended("2003-01-01", stricter)
  expect told([work(1, 60, "2001-01-01", "2005-06-30")], rules: rules) == [
    "Library at 60%: 60% meets the 50% that makes a whole day of eligibility. Under the original rules.",
    "Library at 60%: 60% is under the 75% that makes a whole day of eligibility. Under the rules from Jan 1, 2003.",
    "Break in service: A gap of 100 days or more is a break. It's shorter than the earlier 3 y 182 d of eligibility, so earlier service is kept. Under the rules from Jan 1, 2003.",
  ]
  expect told(
    [work(1, 100, "2001-01-01", ""), leave(1, :medical, "2002-09-01", "")],
    rules: rules,
  )[1..]
    == [
      "Medical leave from Library: Medical leave counts toward eligibility only, for up to 180 days in a row. Under the original rules.",
      "Medical leave from Library: Medical leave is past its limit of 90 days, so it earns nothing. Under the rules from Jan 1, 2003.",
    ]

  spanning = told([work(1, 100, "1990-01-01", "2002-12-30")], rules: rules)[1]
  expect spanning.contains("A gap of 365 days") and spanning.ends_with("Under the original rules.")
}
