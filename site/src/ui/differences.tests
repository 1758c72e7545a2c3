import messages
import ../service/model { Choices }
import ../service/rules { usual_set }

with Intl = messages.English {}

test "each rule that differs has a line, with what it was and what it is" {
  var now = RuleSet {
    whole_day_percent: 75,
    overlap: :largest,
    transfers: :nothing,
    leave: usual_set().leave,
    bridge_days: 1,
    break_days: 400,
    forfeiture: :kept,
    vesting_years: 1,
  }

  (now.leave[0].counts, now.leave[1].limit) = (:both, none)
  expect differences(usual_set(), now) == [
    "A whole day of eligibility needs: 50% → 75%",
    "Overlapping jobs, for the benefit: Add up, to a full day at most → Only the largest counts",
    "Transfers count toward: Eligibility and benefit → Nothing",
    "Parental leave counts toward: Eligibility only → Eligibility and benefit",
    "Medical leave limit: 180 days → No limit",
    "Bridge a gap of up to: 31 days → 1 day",
    "A gap is a break from: 365 days → 400 days",
    "A member is vested after: 5 years → 1 year",
    "At a break, unvested service: Is forfeited if the break is at least as long → Is kept",
  ]
}

test "a set changes nothing from itself" (choices: Choices) {
  rules = choices.rules().original.value
  expect differences(rules, RuleSet { ..rules, leave: rules.leave.reversed() }).is_empty()
}
