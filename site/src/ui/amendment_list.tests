import test_tabs { css }
import ../pages { open_sample, open_with }
import ../records/funds { fund_with }
import ../service/fixtures { amended, day }
import ../service/rules { RuleSet, usual_set }

with test_tabs

test "a fund with no amendments has just its original rules" {
  expect open_sample("/rules").texts(css(".set > *")) == [
    "Original rules",
    "In force on every day, since there are no amendments. They're set out below.",
  ]
}

test "each amendment is listed by its first day, with what it changes from the set before" {
  first = RuleSet { ..usual_set(), whole_day_percent: 75, bridge_days: 0 }
  rules = amended("2017-01-01", first)
    .adding(Amendment { from: day("2030-01-01"), rules: RuleSet { ..first, bridge_days: 31 } })
    .adding(Amendment { from: day("2017-01-02"), rules: first })
  expect open_with(fund_with(rules, []), "/rules").texts(css(".set > *")) == [
    "Original rules",
    "In force before Jan 1, 2017. They're set out below.",
    "From Jan 1, 2017",
    "A whole day of eligibility needs: 50% → 75%",
    "Bridge a gap of up to: 31 days → 0 days",
    "From Jan 2, 2017",
    "Changes nothing",
    "From Jan 1, 2030",
    "Bridge a gap of up to: 0 days → 31 days",
  ]
}
