// Adding, correcting and removing an amendment. The preview and the change itself both go by these.
import time
import ../service/rules { Amendment, RuleSet, Rules }
import ./refusals { Refusal }
import ./reports { day_in_range }

// Returns the rules with an amendment from `first`, in place of `was` if there's one.
pub fn with_amendment(rules: Rules, was: Amendment?, first: time.Date?, set: RuleSet) -> Rules {
  others = if was is some(earlier) { without_amendment(rules, earlier) } else { copy rules }
  from = day_in_range(first else fail Refusal.no_first_day)
  if others.has_amendment_from(from) { fail Refusal.day_taken }
  others.adding(Amendment { from, rules: set })
}

// An amendment is known by its value, so a change to one that another tab has changed is refused.
pub fn without_amendment(rules: Rules, was: Amendment) -> Rules {
  index = rules.amendments.find(was) else fail Refusal.outdated
  Rules { ..copy rules, amendments: rules.amendments[..index] + rules.amendments[index + 1..] }
}
