// The rule for a disputed last day: a job or a leave that one report ends, while another like it
// goes on with no last day. Reports are alike if they have the same fact.
//
// A split ends one report and begins another on the next day. So what matters is how many like
// reports each day has, and never where one of them happens to stop.
//
// 1. The worklist asks about each end that `is_disputed`.
// 2. Accepting it ends the reports that ran on. endings.stet works out which those are.
// 3. While it's open, two answers to other findings are refused, since they'd hide it. One is
//    accepting a later last day (`open_end_before`), and the other is a choice between reports that
//    cuts a hole in what ran on (`ends_dropped_by`).
import ./days { Day, Span, dawn, end_of_time }
import ./endings { end_reports, keeps_the_rest, loses_what_ran_on, other_disputes_stay }
import ./findings { Finding, findings_of }
import ./notes { Note, has_no_note, note_on }
import ./periods { Fact, Period, count_on, days_have_their_periods }
import ./rules { Rules }
import ./runs { Run, cut, is_cut }

part proofs/last_days

// Fewer reports go on into `from` than there were the day before, and those go on for ever.
pub spec fn is_disputed(periods: [Period], fact: Fact, from: Int) -> Bool {
  dawn < from < end_of_time
    and count_on(periods, fact, from - 1) > count_on(periods, fact, from) > 0
    and all_go_on(periods, fact, from)
}

// No later day has fewer reports. Others may come and go meanwhile, as a rehire's does.
spec fn all_go_on(periods: [Period], fact: Fact, from: Int) -> Bool {
  every later in from..end_of_time {
    count_on(periods, fact, from) <= count_on(periods, fact, later)
  }
}

pub spec fn is_a_disputed_end(finding: Finding, periods: [Period]) -> Bool {
  :ends_differ(fact, last_day) = finding.concern else return false
  finding.span.from == last_day + 1 and is_disputed(periods, fact, finding.span.from)
}

// The last run has whatever goes on with no last day.
pub fn ends_in(runs: [Run]) -> List<Finding> {
  claim every fact in runs.last()?.facts else [] {
    if fact is not :transfer(_, _) {
      every from in disputed_ends(runs, fact) { result.has(end_finding(fact, from)) }
    }
  }

  claim every finding in result {
    finding.concern is :ends_differ(fact, last_day)
      and disputed_ends(runs, fact).has(finding.span.from)
      and finding.span.from == last_day + 1
      and finding.span.is_open()
      and fact is not :transfer(_, _)
  }

  var findings = List<Finding>()
  for fact in Set.of(runs.last()?.facts else []) {
    if fact is :transfer(_, _) { continue }
    findings.append(disputed_ends(runs, fact).map(from => end_finding(fact, from)))
  }

  findings
}

fn end_finding(fact: Fact, from: Day) -> Finding {
  Finding { concern: :ends_differ(fact, from - 1), span: Span { from, until: end_of_time } }
}

// Returns each day that has fewer like reports than the day before, but still has some, if no later
// day has fewer. It goes by those counts alone. So one report can't take over from two, and one
// with a last day may be among those that run on, if one with none carries on from it.
fn disputed_ends(runs: [Run], fact: Fact) -> List<Day> {
  claim every periods: List<Period> {
    if is_cut(runs, periods, end_of_time) {
      every day: Day { result.has(day) == is_disputed(periods, fact, day) }
    }
  }

  var ends = List<Day>(), fewest = runs.last()?.facts.count(it => it == fact) else 0
  for index in reverse 1..runs.size {
    invariant every periods: List<Period> {
      if is_cut(runs, periods, end_of_time) {
        is_fewest(fewest, periods, fact, min(runs[index - 1].span.until, end_of_time - 1))
          and every day: Day {
            ends.has(day) == (day >= runs[index - 1].span.until and is_disputed(periods, fact, day))
          }
      }
    }

    reports = runs[index].facts.count(it => it == fact)
    prove every periods: List<Period> {
      if is_cut(runs, periods, end_of_time) {
        (every day in runs[index].span.from..runs[index].span.until {
          count_on(periods, fact, day) == reports
        })
          and count_on(periods, fact, runs[index].span.from - 1)
            == runs[index - 1].facts.count(it => it == fact)
      }
    }

    fewest = min(fewest, reports)
    if 0 < reports == fewest and runs[index - 1].facts.count(it => it == fact) > reports {
      ends.push(runs[index].span.from)
    }
  }

  ends
}

// Settles a finding about a last day in favor of that day. No other finding has one to accept.
pub fn accept_last_day(periods: [Period], finding: Finding) -> List<Period> {
  claim if finding.concern is :ends_differ(fact, _) {
    keeps_the_rest(periods, result, fact, finding.span.from)
  } else {
    result == periods
  }

  claim if is_a_disputed_end(finding, periods) { is_accepted(periods, result, finding) }

  :ends_differ(fact, _) = finding.concern else return periods
  end_reports(periods, fact, finding.span.from)
}

// It's a finding about a last day, and just the reports that ran on past that day have ended.
pub spec fn is_accepted(before: [Period], after: [Period], finding: Finding) -> Bool {
  :ends_differ(fact, last_day) = finding.concern else return false
  from = finding.span.from
  from == last_day + 1
    and keeps_the_rest(before, after, fact, from)
    and loses_what_ran_on(before, after, fact, from)
}

// Returns the earliest open finding about a last day before this one, for the same job or leave.
// Accepting the later day would take it off the worklist, and credit the time between them.
pub fn open_end_before(
  finding: Finding,
  periods: [Period],
  notes: [Note],
  rules: Rules,
) -> Finding? {
  claim (result is none) == every asked in findings_of(periods, rules) {
    not (is_an_earlier_end(asked, finding) and has_no_note(notes, asked))
  }

  findings_of(periods, rules)
    .first_where(it => is_an_earlier_end(it, finding) and note_on(notes, it) is none)
}

// Both are about a last day of the same job or leave, and `finding`'s comes first.
pub fn is_an_earlier_end(finding: Finding, other: Finding) -> Bool {
  finding.concern is :ends_differ(fact, day)
    and other.concern is :ends_differ(same, later)
    and fact == same
    and day < later
}

// Returns the open findings about a last day that would go if the periods became `after`, though
// the job or leave is still reported after that day. A hole in the open report does that, since
// what follows it looks like a rehire.
pub fn ends_dropped_by(
  before: [Period],
  after: [Period],
  notes: [Note],
  rules: Rules,
) -> List<Finding> {
  claim result.is_empty() == not would_drop_an_end(before, after, notes, rules)

  kept = findings_of(after, rules)
  findings_of(before, rules).filter(finding => {
    finding.concern is :ends_differ(fact, last_day)
      and note_on(notes, finding) is none
      and not kept.has(finding)
      and after.any(it => it.fact == fact and it.span.last() > last_day)
  })
}

pub spec fn would_drop_an_end(
  before: [Period],
  after: [Period],
  notes: [Note],
  rules: Rules,
) -> Bool {
  any asked in findings_of(before, rules) {
    has_no_note(notes, asked)
      and runs_past(after, asked)
      and not findings_of(after, rules).has(asked)
  }
}

// It's a finding about a last day, and that job or leave is reported on some later day.
pub spec fn runs_past(periods: [Period], finding: Finding) -> Bool {
  :ends_differ(fact, last_day) = finding.concern else return false
  any period in periods { period.fact == fact and period.span.until - 1 > last_day }
}
