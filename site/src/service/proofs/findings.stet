// What's proved about the search for gaps and contradictions, and the terms that its claims use.
part of findings

// The worklist has every gap that's longer than the fund's limit, whole, and no other.
pub proof fn just_long_gaps_are_found(periods: [Period], span: Span, rules: Rules) {
  spec is_a_gap = (every day in span.from..span.until { facts_on(periods, day).is_empty() })
    and not facts_on(periods, span.from - 1).is_empty()
    and not facts_on(periods, span.until).is_empty()
  claim findings_of(periods, rules).has(Finding { concern: :gap, span })
    == (is_a_gap and span.until - span.from > rules.query_gap_days)

  runs = cut(periods, end_of_time)
  gap = Finding { concern: :gap, span }
  prove findings_of(periods, rules).has(gap) == (ends_in(runs) + findings_in(runs, rules)).has(gap)
  i = run_with(runs, span.from)
  prove runs[i].span.has(span.from)
  if is_a_gap {
    prove runs[i].facts.is_empty()
    prove not facts_on(periods, runs[i + 1].span.from).is_empty()
  }
}

// If one source gives two reports of a day that differ, the worklist asks about them both.
pub proof fn no_rivals_are_overlooked(
  periods: [Period],
  a: Period,
  b: Period,
  day: Day,
  rules: Rules,
) {
  require periods.has(a) and periods.has(b) and are_rivals(a.fact, b.fact)
  require a.span.has(day) and b.span.has(day)
  claim any finding in findings_of(periods, rules) {
    finding.span.has(day) and is_about(finding.concern, a.fact, b.fact)
  }

  runs = cut(periods, end_of_time)
  run = runs[run_with(runs, day)]
  prove run.facts == facts_on(periods, day)
  prove run.facts.has(a.fact) and run.facts.has(b.fact)
  prove asks_about_rivals(findings_in(runs, rules), run)
  prove every finding in findings_in(runs, rules) { findings_of(periods, rules).has(finding) }
}

// Whichever report the clerk chooses from a review is one that's given for all of its days.
pub proof fn choices_cover_their_days(
  periods: [Period],
  finding: Finding,
  chosen: Period,
  rules: Rules,
) {
  require findings_of(periods, rules).has(finding) and is_offered(chosen, finding, periods)
  claim every day in finding.span.from..finding.span.until {
    count_on(periods, chosen.fact, day) > 0
  }

  runs = cut(periods, end_of_time)
  prove (ends_in(runs) + findings_in(runs, rules)).has(finding)
  prove findings_in(runs, rules).has(finding)
  prove every day in finding.span.from..finding.span.until {
    is_borne_out(finding.concern, facts_on(periods, day))
  }

  shared = max(finding.span.from, chosen.span.from)
  prove facts_on(periods, shared).has(chosen.fact)
  prove is_borne_out(finding.concern, facts_on(periods, shared))
  prove match (finding.concern, chosen.fact) {
    (:shares_differ(source, shares), :work(_, share) | :transfer(_, share)) =>
      chosen.fact == fact_from(source, share) and shares.has(share)
    (:reasons_differ(employer, reasons), :leave(from, reason)) =>
      from == employer and reasons.has(reason)
    else => false
  }

  prove every day in finding.span.from..finding.span.until {
    facts_on(periods, day).has(chosen.fact)
  }
}

proof fn rivals_give_two_shares(facts: [Fact], source: Source, shares: [Share]) {
  require every share: Share { shares.has(share) == facts.has(fact_from(source, share)) }
  claim every a in facts {
    every b in facts {
      if are_rivals(a, b) and report_in(a) is some((one, _)) and one == source { shares.size > 1 }
    }
  }
}

// The gaps that are listed are just the long ones among the first `count` runs.
spec fn lists_the_gaps(findings: [Finding], runs: [Run], count: Int, rules: Rules) -> Bool {
  every span: Span {
    findings.has(Finding { concern: :gap, span })
      == any i in 0..count { runs[i].span == span and is_long_gap(runs, i, rules) }
  }
}

spec fn is_listed(findings: [Finding], concern: Concern, span: Span) -> Bool {
  any finding in findings { finding.concern == concern and finding.span.covers(span) }
}

spec fn is_true_of(finding: Finding, runs: [Run]) -> Bool {
  every day in finding.span.from..finding.span.until {
    any run in runs {
      run.span.has(day) and is_borne_out(finding.concern, run.facts)
    }
  }
}

spec fn asks_about_rivals(findings: [Finding], run: Run) -> Bool {
  every a in run.facts {
    every b in run.facts {
      if are_rivals(a, b) {
        any finding in findings {
          finding.span.covers(run.span) and is_about(finding.concern, a, b)
        }
      }
    }
  }
}

spec fn covers_its_rivals(concerns: [Concern], fact: Fact, facts: [Fact]) -> Bool {
  every other in facts {
    if are_rivals(fact, other) {
      any concern in concerns { is_about(concern, fact, other) }
    }
  }
}

// It's about what one source reports, and these two reports are among them.
spec fn is_about(concern: Concern, a: Fact, b: Fact) -> Bool {
  concern is :shares_differ(_, _) | :reasons_differ(_, _) | :leave_without_job(_)
    and concern.involves(a)
    and concern.involves(b)
}

// A choice lists two or more shares or reasons, which are just those that its source reports.
spec fn is_borne_out(concern: Concern, facts: [Fact]) -> Bool {
  match concern {
    :shares_differ(source, shares) => shares.size > 1
      and every share: Share { shares.has(share) == facts.has(fact_from(source, share)) }
    :reasons_differ(employer, reasons) => reasons.size > 1
      and every reason: Reason { reasons.has(reason) == facts.has(:leave(employer, reason)) }
    else => true
  }
}

spec fn fact_from(source: Source, share: Share) -> Fact {
  match source {
    :employer(id) => :work(id, share)
    :fund(name) => :transfer(name, share)
  }
}
