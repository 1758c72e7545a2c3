// Says in words what one set of rules changes from another. Each rule goes by its field's label.
import ../service/periods { Reason }
import ../service/rules { RuleSet }
import ./words { days_text }

pub fn differences(was: RuleSet, now: RuleSet) -> List<Text> {
  (before, after) = (in_words(was), in_words(now))
  var lines = List<Text>()
  for index, (label, value) in after {
    if before[index].1 != value { lines.push("{label}: {before[index].1} → {value}") }
  }

  lines
}

fn in_words(rules: RuleSet) -> List<(Text, Text)> {
  var words: List<(Text, Text)> = [
    ("A whole day of eligibility needs", "{rules.whole_day_percent}%"),
    ("Overlapping jobs, for the benefit", rules.overlap.label),
    ("Transfers count toward", rules.transfers.label),
  ]
  for reason in Reason.all {
    rule = rules.for_leave(reason)
    words.push(("{reason.label} leave counts toward", rule.counts.label))
    words.push(("{reason.label} leave limit", rule.limit.map(it => days_text(it)) else "No limit"))
  }

  words.extend([
    ("Bridge a gap of up to", days_text(rules.bridge_days)),
    ("A gap is a break from", days_text(rules.break_days)),
    ("A member is vested after", rules.vesting_years.with_noun("year", "years")),
    ("At a break, unvested service", rules.forfeiture.label),
  ])
  words
}
