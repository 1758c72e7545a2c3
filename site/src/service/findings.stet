// What the worklist asks about: gaps in a record, and reports that can't both be right.
// notes.stet, choices.stet and last_days.stet have the three ways to answer it.
import ./choices { is_offered }
import ./daily { Source, parts_of, reasons_for_leave, report_in }
import ./days { Day, Span, end_of_time }
import ./last_days { ends_in }
import ./periods { EmployerId, Fact, Period, Reason, Share, count_on, facts_on }
import ./rules { Rules }
import ./runs { Run, cut, run_with }

part proofs/findings

pub type Concern =
  | gap
  | shares_differ(source: Source, shares: List<Share>)
  | reasons_differ(employer: EmployerId, reasons: List<Reason>)
  | leave_without_job(employer: EmployerId)
  | overbooked(total: Int)
  | transfer_overlaps(fund: Text)
  | ends_differ(fact: Fact, last_day: Day)

pub data Finding { concern: Concern, span: Span }

// Whether the concern is about this fact, and not just about the same days.
pub fn Concern.involves(self, fact: Fact) -> Bool {
  match self {
    :gap => false
    :shares_differ(source, _) => report_in(fact) is some((reporter, _)) and reporter == source
    :reasons_differ(employer, _) | :leave_without_job(employer) =>
      fact is :leave(from, _) and from == employer
    :overbooked(_) => fact is :work(_, _)
    :transfer_overlaps(_) => fact is not :leave(_, _)
    :ends_differ(disputed, _) => fact == disputed
  }
}

// Whether it's one source contradicting itself, so that the clerk can choose between its reports.
pub fn Concern.is_a_choice(self) -> Bool { self is :shares_differ(_, _) | :reasons_differ(_, _) }

// Returns the reports behind a finding.
pub fn Finding.evidence(self, periods: [Period]) -> List<Period> {
  // The report that gives a last day is over just before the finding begins.
  days = if @concern is :ends_differ(_, last_day) {
    Span { from: last_day, until: end_of_time }
  } else {
    @span
  }

  periods.filter(period => period.span.overlaps(days) and @concern.involves(period.fact))
}

// Two reports are rivals if one source gives them for the same thing, and they differ.
pub spec fn are_rivals(a: Fact, b: Fact) -> Bool {
  a != b and match (a, b) {
    (:work(one, _), :work(other, _)) | (:leave(one, _), :leave(other, _)) => one == other
    (:transfer(one, _), :transfer(other, _)) => one == other
    else => false
  }
}

// Returns what is odd about the whole record, past and future, in the order that it begins.
pub fn findings_of(periods: [Period], rules: Rules) -> List<Finding> {
  runs = cut(periods, end_of_time)
  (ends_in(runs) + findings_in(runs, rules)).sorted_by(finding => finding.span.from)
}

fn findings_in(runs: [Run], rules: Rules) -> List<Finding> {
  claim every finding in result { finding.concern is not :ends_differ(_, _) }
  claim lists_the_gaps(result, runs, runs.size, rules)
  claim every finding in result { is_true_of(finding, runs) }
  claim every run in runs { asks_about_rivals(result, run) }

  var findings = List<Finding>()
  for index, run in runs {
    // Each of the claims holds of the runs so far.
    invariant lists_the_gaps(findings, runs, index, rules)
    invariant every finding in findings { is_true_of(finding, runs) }
    invariant every done in runs[..index] { asks_about_rivals(findings, done) }

    if is_long_gap(runs, index, rules) { findings.push(Finding { concern: :gap, span: run.span }) }
    concerns = contradictions(run.facts, rules)
    for next, concern in concerns {
      invariant lists_the_gaps(findings, runs, index + 1, rules)
      invariant every finding in findings { is_true_of(finding, runs) }
      invariant every done in runs[..index] { asks_about_rivals(findings, done) }
      invariant every added in concerns[..next] { is_listed(findings, added, run.span) }

      add_or_extend(edit findings, concern, run.span)
    }
  }

  findings
}

// The first run and the last are the time before joining and after leaving, which aren't gaps.
fn is_long_gap(runs: [Run], index: Size, rules: Rules) -> Bool {
  0 < index < runs.size - 1
    and runs[index].facts.is_empty()
    and runs[index].span.days() > rules.query_gap_days
}

// A contradiction is one finding for as long as it lasts, whatever else changes meanwhile.
fn add_or_extend(edit findings: List<Finding>, concern: Concern, span: Span) {
  claim every other: Finding {
    if other.concern != concern { findings.has(other) == (old findings).has(other) }
  }

  claim is_listed(findings, concern, span)
  claim every was in old findings { is_listed(findings, was.concern, was.span) }
  claim every now in findings {
    every day in now.span.from..now.span.until {
      (now.concern == concern and span.has(day))
        or any was in old findings { was.concern == now.concern and was.span.has(day) }
    }
  }

  if findings.find_last_where(it => it.concern == concern and it.span.until == span.from)
      is some(index) {
    findings[index].span.until = span.until
  } else {
    findings.push(Finding { concern, span })
  }
}

fn contradictions(facts: [Fact], rules: Rules) -> List<Concern> {
  claim every concern in result { concern is not :ends_differ(_, _) | :gap }
  claim every concern in result { is_borne_out(concern, facts) }
  claim every fact in facts { covers_its_rivals(result, fact, facts) }

  // Only the parts' sources, shares and whether they're on leave matter here, so any set will do.
  parts = parts_of(facts, [], rules.original.value)
  var concerns = List<Concern>()
  for index, part in parts {
    invariant every fact in facts {
      if report_in(fact) is some((source, _)) and parts[..index].any(it => it.source == source) {
        covers_its_rivals(concerns, fact, facts)
      }
    }

    shares = shares_from(part.source, facts)
    prove every a in facts {
      every b in facts {
        if are_rivals(a, b) and report_in(a) is some((source, _)) and source == part.source {
          shares.size > 1 and is_about(:shares_differ(source, shares), a, b)
        }
      }
    } by {
      rivals_give_two_shares(facts, part.source, shares)
    }

    if shares.size > 1 { concerns.push(:shares_differ(part.source, shares)) }
    if part.source is :fund(fund) and parts.size > 1 { concerns.push(:transfer_overlaps(fund)) }
  }

  prove every fact in facts {
    fact is :leave(_, _) or covers_its_rivals(concerns, fact, facts)
  }

  on_leave = Set.of(facts.filter_map(fact => if fact is :leave(from, _) { from } else { none }))
  for employer in on_leave {
    invariant every fact in facts {
      (fact is :leave(from, _) and _rest.has(from)) or covers_its_rivals(concerns, fact, facts)
    }

    reasons = reasons_for_leave(facts, employer)
    prove every reason: Reason { reasons.has(reason) == facts.has(:leave(employer, reason)) }
    if not parts.any(part => part.source == :employer(employer)) {
      concerns.push(:leave_without_job(employer))
    } else if reasons.size > 1 {
      concerns.push(:reasons_differ(employer, reasons))
    }
  }

  jobs = parts.filter(part => part.source is :employer(_) and part.leave is none)
  total = jobs.sum(job => Int(job.share))
  if jobs.size > 1 and total > rules.query_percent * 100 { concerns.push(:overbooked(total)) }

  concerns
}

fn shares_from(source: Source, facts: [Fact]) -> List<Share> {
  claim every share: Share { result.has(share) == facts.has(fact_from(source, share)) }

  var shares = List<Share>()
  for fact in facts {
    (reporter, share) = report_in(fact) else continue
    if reporter == source and not shares.has(share) { shares.push(share) }
  }

  shares
}
