// What's proved about which last days the worklist asks about.
part of last_days

// No job or leave runs on for ever, past a last day that its employer gave, without being asked
// about.
pub proof fn no_end_is_overlooked(periods: [Period], ended: Period, open: Period, rules: Rules) {
  require periods.has(ended) and periods.has(open)
  require ended.fact == open.fact and ended.fact is not :transfer(_, _)
  require open.span.is_open() and open.span.has(ended.span.until)
  require not periods.any(next => next.fact == ended.fact and next.span.from == ended.span.until)
  claim any finding in findings_of(periods, rules) {
    finding.concern.involves(ended.fact)
      and finding.span.is_open()
      and finding.span.from >= ended.span.until
  }

  last_end_is_disputed(periods, ended, open)
  prove every from: Day {
    if is_disputed(periods, ended.fact, from) {
      findings_of(periods, rules).has(end_finding(ended.fact, from))
    }
  } by {
    just_disputed_ends_are_found(periods, ended.fact, from, rules)
  }
}

// If only reports with no last day run on past an end, that very end is asked about, whatever is
// reported to begin later.
pub proof fn no_later_report_hides_an_end(
  periods: [Period],
  ended: Period,
  open: Period,
  rules: Rules,
) {
  spec from = ended.span.until

  require periods.has(ended) and periods.has(open)
  require ended.fact is not :transfer(_, _) and open.reports(ended.fact, from)
  require every it in periods {
    if it.reports(ended.fact, from) { it.span.is_open() and it.span.from < from }
  }

  claim findings_of(periods, rules).has(end_finding(ended.fact, from))

  just_disputed_ends_are_found(periods, ended.fact, from, rules)
}

// The worklist has every disputed end, and no other.
pub proof fn just_disputed_ends_are_found(periods: [Period], fact: Fact, from: Day, rules: Rules) {
  require fact is not :transfer(_, _) and from > dawn and from < end_of_time
  claim findings_of(periods, rules).has(end_finding(fact, from)) == is_disputed(periods, fact, from)

  runs = cut(periods, end_of_time)
  prove disputed_ends(runs, fact).has(from) == is_disputed(periods, fact, from)
  days_have_their_periods(periods, fact, end_of_time - 1)
  prove ends_in(runs).has(end_finding(fact, from)) == is_disputed(periods, fact, from)
}

// A last day that's on the worklist is in dispute, so accepting it ends just what ran on. That may
// still be refused, while an earlier one is open.
pub proof fn found_ends_are_disputed(periods: [Period], finding: Finding, rules: Rules) {
  require findings_of(periods, rules).has(finding)
  claim if finding.concern is :ends_differ(_, _) { is_a_disputed_end(finding, periods) }
}

// Accepting a last day leaves those of every other job or leave on the worklist.
pub proof fn other_ends_stay(periods: [Period], accepted: Finding, asked: Finding, rules: Rules) {
  require findings_of(periods, rules).has(asked) and are_ends_of_two(accepted, asked)
  claim findings_of(accept_last_day(periods, accepted), rules).has(asked)

  if (accepted.concern, asked.concern) is (:ends_differ(fact, _), :ends_differ(other, _)) {
    other_disputes_stay(periods, fact, accepted.span.from, other, asked.span.from)
    just_disputed_ends_are_found(accept_last_day(periods, accepted), other, asked.span.from, rules)
  }
}

pub spec fn are_ends_of_two(a: Finding, b: Finding) -> Bool {
  (a.concern, b.concern) is (:ends_differ(fact, _), :ends_differ(other, _)) and fact != other
}

// If a report ends while a like one is open, then that end or a later one is disputed.
pub proof fn last_end_is_disputed(periods: [Period], ended: Period, open: Period) {
  spec until = ended.span.until

  require periods.has(ended) and periods.has(open)
  require open.span.is_open() and open.reports(ended.fact, until)
  require not periods.any(next => next.fact == ended.fact and next.span.from == until)

  claim any from in until..end_of_time { is_disputed(periods, ended.fact, from) }

  search_back(periods, ended.fact, until, end_of_time - 1)
}

// Going back from `day`, the first fall in the count is a disputed end.
proof fn search_back(periods: [Period], fact: Fact, first: Int, day: Int) {
  require dawn < first <= day < end_of_time and all_go_on(periods, fact, day)
  require count_on(periods, fact, first - 1) > count_on(periods, fact, first)
  require every later in first..end_of_time { count_on(periods, fact, later) > 0 }
  claim any from in first..end_of_time { is_disputed(periods, fact, from) }
  decreases day - first

  if not is_disputed(periods, fact, day) { search_back(periods, fact, first, day - 1) }
}

spec fn is_fewest(reports: Int, periods: [Period], fact: Fact, from: Int) -> Bool {
  (every day in from..end_of_time { reports <= count_on(periods, fact, day) })
    and any day in from..end_of_time { reports == count_on(periods, fact, day) }
}
