// Says in words what one set of rules changes from another.
import ../service/rules { RuleSet }
import ./rule_fields { Field, all_fields }
import ./words { days_text }

pub fn differences(was: RuleSet, now: RuleSet) -> List<Text> {
  var lines = List<Text>()
  for field in all_fields() {
    (before, after) = (value_text(field, was), value_text(field, now))
    if before != after { lines.push("{field.label()}: {before} → {after}") }
  }

  lines
}

fn value_text(field: Field, rules: RuleSet) -> Text {
  match field {
    :whole_day_percent => "{rules.whole_day_percent}%"
    :overlap => rules.overlap.label
    :transfers => rules.transfers.label
    :leave_counts(reason) => rules.for_leave(reason).counts.label
    :leave_limit(reason) => days_text(rules.for_leave(reason).limit else return "No limit")
    :bridge_days => days_text(rules.bridge_days)
    :break_days => days_text(rules.break_days)
    :vesting_years => rules.vesting_years.with_noun("year", "years")
    :forfeiture => rules.forfeiture.label
  }
}
