// What the worklist asks about: gaps in a record, and reports that can't both be right.
import ./choices { is_offered }
import ./daily { Source, parts_of, reasons_for_leave, report_in }
import ./days { Day, Span, end_of_time }
import ./last_days { ends_in }
import ./periods { EmployerId, Fact, Period, Reason, Share, count_on, facts_on }
import ./rules { Rules }
import ./runs { Run, cut, run_with }

pub type Concern =
  | gap
  | shares_differ(source: Source, shares: List<Share>)
  | reasons_differ(employer: EmployerId, reasons: List<Reason>)
  | leave_without_job(employer: EmployerId)
  | overbooked(total: Int)
  | transfer_overlaps(fund: Text)
  | ends_differ(fact: Fact, last_day: Day)

pub data Finding { concern: Concern, span: Span }

// Returns what is odd about the whole record, past and future, in the order that it begins.
pub fn findings_of(periods: [Period], rules: Rules) -> List<Finding> {
  runs = cut(periods, end_of_time)
  (ends_in(runs) + findings_in(runs, rules)).sorted_by(finding => finding.span.from)
}

fn findings_in(runs: [Run], rules: Rules) -> List<Finding> {
  claim every finding in result { finding.concern is not :ends_differ(_, _) }
  claim lists_the_gaps(result, runs, runs.size, rules)
  claim every finding in result { is_true_of(finding, runs) }
  claim every run in runs { asks_about_rivals(result, run) }

  var findings = List<Finding>()
  for index, run in runs {
    // Each of the claims holds of the runs so far.
    invariant lists_the_gaps(findings, runs, index, rules)
    invariant every finding in findings { is_true_of(finding, runs) }
    invariant every done in runs[..index] { asks_about_rivals(findings, done) }

    if is_long_gap(runs, index, rules) { findings.push(Finding { concern: :gap, span: run.span }) }
    concerns = contradictions(run.facts, rules)
    for next, concern in concerns {
      invariant lists_the_gaps(findings, runs, index + 1, rules)
      invariant every finding in findings { is_true_of(finding, runs) }
      invariant every done in runs[..index] { asks_about_rivals(findings, done) }
      invariant every added in concerns[..next] { is_listed(findings, added, run.span) }

      add_or_extend(edit findings, concern, run.span)
    }
  }

  findings
}

// The gaps that are listed are just the long ones among the first `count` runs.
spec fn lists_the_gaps(findings: [Finding], runs: [Run], count: Int, rules: Rules) -> Bool {
  every span: Span {
    findings.has(Finding { concern: :gap, span })
      == any i in 0..count { runs[i].span == span and is_long_gap(runs, i, rules) }
  }
}

spec fn is_listed(findings: [Finding], concern: Concern, span: Span) -> Bool {
  any finding in findings { finding.concern == concern and finding.span.covers(span) }
}

spec fn is_true_of(finding: Finding, runs: [Run]) -> Bool {
  every day in finding.span.from..finding.span.until {
    any run in runs {
      run.span.has(day) and is_borne_out(finding.concern, run.facts)
    }
  }
}

spec fn asks_about_rivals(findings: [Finding], run: Run) -> Bool {
  every a in run.facts {
    every b in run.facts {
      if are_rivals(a, b) {
        any finding in findings {
          finding.span.covers(run.span) and is_about(finding.concern, a, b)
        }
      }
    }
  }
}

// It's about what one source reports, and these two reports are among them.
spec fn is_about(concern: Concern, a: Fact, b: Fact) -> Bool {
  concern is :shares_differ(_, _) | :reasons_differ(_, _) | :leave_without_job(_)
    and concern.involves(a)
    and concern.involves(b)
}

// A choice lists two or more shares or reasons, which are just those that its source reports.
spec fn is_borne_out(concern: Concern, facts: [Fact]) -> Bool {
  match concern {
    :shares_differ(source, shares) => shares.size > 1
      and every share: Share { shares.has(share) == facts.has(fact_from(source, share)) }
    :reasons_differ(employer, reasons) => reasons.size > 1
      and every reason: Reason { reasons.has(reason) == facts.has(:leave(employer, reason)) }
    else => true
  }
}

spec fn fact_from(source: Source, share: Share) -> Fact {
  match source {
    :employer(id) => :work(id, share)
    :fund(name) => :transfer(name, share)
  }
}

// The first run and the last are the time before joining and after leaving, which aren't gaps.
fn is_long_gap(runs: [Run], index: Size, rules: Rules) -> Bool {
  0 < index < runs.size - 1
    and runs[index].facts.is_empty()
    and runs[index].span.days() > rules.query_gap_days
}

// A contradiction is one finding for as long as it lasts, whatever else changes meanwhile.
fn add_or_extend(edit findings: List<Finding>, concern: Concern, span: Span) {
  claim every other: Finding {
    if other.concern != concern { findings.has(other) == (old findings).has(other) }
  }

  claim is_listed(findings, concern, span)
  claim every was in old findings { is_listed(findings, was.concern, was.span) }
  claim every now in findings {
    every day in now.span.from..now.span.until {
      (now.concern == concern and span.has(day))
        or any was in old findings { was.concern == now.concern and was.span.has(day) }
    }
  }

  if findings.find_last_where(it => it.concern == concern and it.span.until == span.from)
      is some(index) {
    findings[index].span.until = span.until
  } else {
    findings.push(Finding { concern, span })
  }
}

fn contradictions(facts: [Fact], rules: Rules) -> List<Concern> {
  claim every concern in result { concern is not :ends_differ(_, _) | :gap }
  claim every concern in result { is_borne_out(concern, facts) }
  claim every fact in facts { covers_its_rivals(result, fact, facts) }

  // Only the parts' sources, shares and whether they're on leave matter here, so any set will do.
  parts = parts_of(facts, [], rules.original.value)
  var concerns = List<Concern>()
  for index, part in parts {
    invariant every fact in facts {
      if report_in(fact) is some((source, _)) and parts[..index].any(it => it.source == source) {
        covers_its_rivals(concerns, fact, facts)
      }
    }

    shares = shares_from(part.source, facts)
    prove every a in facts {
      every b in facts {
        if are_rivals(a, b) and report_in(a) is some((source, _)) and source == part.source {
          shares.size > 1 and is_about(:shares_differ(source, shares), a, b)
        }
      }
    } by {
      rivals_give_two_shares(facts, part.source, shares)
    }

    if shares.size > 1 { concerns.push(:shares_differ(part.source, shares)) }
    if part.source is :fund(fund) and parts.size > 1 { concerns.push(:transfer_overlaps(fund)) }
  }

  prove every fact in facts {
    fact is :leave(_, _) or covers_its_rivals(concerns, fact, facts)
  }

  on_leave = Set.of(facts.filter_map(fact => if fact is :leave(from, _) { from } else { none }))
  for employer in on_leave {
    invariant every fact in facts {
      (fact is :leave(from, _) and _rest.has(from)) or covers_its_rivals(concerns, fact, facts)
    }

    reasons = reasons_for_leave(facts, employer)
    prove every reason: Reason { reasons.has(reason) == facts.has(:leave(employer, reason)) }
    if not parts.any(part => part.source == :employer(employer)) {
      concerns.push(:leave_without_job(employer))
    } else if reasons.size > 1 {
      concerns.push(:reasons_differ(employer, reasons))
    }
  }

  jobs = parts.filter(part => part.source is :employer(_) and part.leave is none)
  total = jobs.sum(job => Int(job.share))
  if jobs.size > 1 and total > rules.query_percent * 100 { concerns.push(:overbooked(total)) }

  concerns
}

spec fn covers_its_rivals(concerns: [Concern], fact: Fact, facts: [Fact]) -> Bool {
  every other in facts {
    if are_rivals(fact, other) {
      any concern in concerns { is_about(concern, fact, other) }
    }
  }
}

fn shares_from(source: Source, facts: [Fact]) -> List<Share> {
  claim every share: Share { result.has(share) == facts.has(fact_from(source, share)) }

  var shares = List<Share>()
  for fact in facts {
    (reporter, share) = report_in(fact) else continue
    if reporter == source and not shares.has(share) { shares.push(share) }
  }

  shares
}

proof fn rivals_give_two_shares(facts: [Fact], source: Source, shares: [Share]) {
  require every share: Share { shares.has(share) == facts.has(fact_from(source, share)) }
  claim every a in facts {
    every b in facts {
      if are_rivals(a, b) and report_in(a) is some((one, _)) and one == source { shares.size > 1 }
    }
  }
}

// Whether the concern is about this fact, and not just about the same days.
pub fn Concern.involves(self, fact: Fact) -> Bool {
  match self {
    :gap => false
    :shares_differ(source, _) => report_in(fact) is some((reporter, _)) and reporter == source
    :reasons_differ(employer, _) | :leave_without_job(employer) =>
      fact is :leave(from, _) and from == employer
    :overbooked(_) => fact is :work(_, _)
    :transfer_overlaps(_) => fact is not :leave(_, _)
    :ends_differ(disputed, _) => fact == disputed
  }
}

// Returns the reports behind a finding.
pub fn Finding.evidence(self, periods: [Period]) -> List<Period> {
  // The report that gives a last day is over just before the finding begins.
  days = if @concern is :ends_differ(_, last_day) {
    Span { from: last_day, until: end_of_time }
  } else {
    @span
  }

  periods.filter(period => period.span.overlaps(days) and @concern.involves(period.fact))
}

// Whether it's one source contradicting itself, so that the clerk can choose between its reports.
pub fn Concern.is_a_choice(self) -> Bool { self is :shares_differ(_, _) | :reasons_differ(_, _) }

// Two reports are rivals if one source gives them for the same thing, and they differ.
pub spec fn are_rivals(a: Fact, b: Fact) -> Bool {
  a != b and match (a, b) {
    (:work(one, _), :work(other, _)) | (:leave(one, _), :leave(other, _)) => one == other
    (:transfer(one, _), :transfer(other, _)) => one == other
    else => false
  }
}

// The rest of this file is only for the prover.

// The worklist has every gap that's longer than the fund's limit, whole, and no other.
pub proof fn just_long_gaps_are_found(periods: [Period], span: Span, rules: Rules) {
  spec is_a_gap = (every day in span.from..span.until { facts_on(periods, day).is_empty() })
    and not facts_on(periods, span.from - 1).is_empty()
    and not facts_on(periods, span.until).is_empty()
  claim findings_of(periods, rules).has(Finding { concern: :gap, span })
    == (is_a_gap and span.until - span.from > rules.query_gap_days)

  runs = cut(periods, end_of_time)
  gap = Finding { concern: :gap, span }
  prove findings_of(periods, rules).has(gap) == (ends_in(runs) + findings_in(runs, rules)).has(gap)
  i = run_with(runs, span.from)
  prove runs[i].span.has(span.from)
  if is_a_gap {
    prove runs[i].facts.is_empty()
    prove not facts_on(periods, runs[i + 1].span.from).is_empty()
  }
}

// If one source gives two reports of a day that differ, the worklist asks about them both.
pub proof fn no_rivals_are_overlooked(
  periods: [Period],
  a: Period,
  b: Period,
  day: Day,
  rules: Rules,
) {
  require periods.has(a) and periods.has(b) and are_rivals(a.fact, b.fact)
  require a.span.has(day) and b.span.has(day)
  claim any finding in findings_of(periods, rules) {
    finding.span.has(day) and is_about(finding.concern, a.fact, b.fact)
  }

  runs = cut(periods, end_of_time)
  run = runs[run_with(runs, day)]
  prove run.facts == facts_on(periods, day)
  prove run.facts.has(a.fact) and run.facts.has(b.fact)
  prove asks_about_rivals(findings_in(runs, rules), run)
  prove every finding in findings_in(runs, rules) { findings_of(periods, rules).has(finding) }
}

// Whichever report the clerk chooses from a review is one that's given for all of its days.
pub proof fn choices_cover_their_days(
  periods: [Period],
  finding: Finding,
  chosen: Period,
  rules: Rules,
) {
  require findings_of(periods, rules).has(finding) and is_offered(chosen, finding, periods)
  claim every day in finding.span.from..finding.span.until {
    count_on(periods, chosen.fact, day) > 0
  }

  runs = cut(periods, end_of_time)
  prove (ends_in(runs) + findings_in(runs, rules)).has(finding)
  prove findings_in(runs, rules).has(finding)
  prove every day in finding.span.from..finding.span.until {
    is_borne_out(finding.concern, facts_on(periods, day))
  }

  shared = max(finding.span.from, chosen.span.from)
  prove facts_on(periods, shared).has(chosen.fact)
  prove is_borne_out(finding.concern, facts_on(periods, shared))
  prove match (finding.concern, chosen.fact) {
    (:shares_differ(source, shares), :work(_, share) | :transfer(_, share)) =>
      chosen.fact == fact_from(source, share) and shares.has(share)
    (:reasons_differ(employer, reasons), :leave(from, reason)) =>
      from == employer and reasons.has(reason)
    else => false
  }

  prove every day in finding.span.from..finding.span.until {
    facts_on(periods, day).has(chosen.fact)
  }
}
