// Short ways to write dates and periods in tests.
import format { Flat }
import time
import ./days { Day, Span, day_of, end_of_time }
import ./periods { Period, Reason }
import ./rules { Amendment, RuleSet, Rules, usual_rules }

pub fn day(text: Str) -> Day {
  day_of(time.Date.parse(text) else panic("not a date")) else panic("out of range")
}

// Both days are included, and "" for the last means that it's still going on.
pub fn span(first: Str, last: Str) -> Span {
  Span { from: day(first), until: if last == "" { end_of_time } else { day(last) + 1 } }
}

pub fn work(employer: Int, percent: Int, first: Str, last: Str) -> Period {
  Period { span: span(first, last), fact: :work(employer, percent * 100) }
}

pub fn leave(employer: Int, reason: Reason, first: Str, last: Str) -> Period {
  Period { span: span(first, last), fact: :leave(employer, reason) }
}

pub fn transfer(fund: Str, percent: Int, first: Str, last: Str) -> Period {
  Period { span: span(first, last), fact: :transfer(fund, percent * 100) }
}

pub fn unamended(original: RuleSet) -> Rules { Rules { ..usual_rules(), original: Flat(original) } }

// The usual rules, with one amendment.
pub fn amended(first: Str, rules: RuleSet) -> Rules {
  Rules { ..usual_rules(), amendments: [Amendment { from: day(first), rules }] }
}
