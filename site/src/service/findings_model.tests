// A slow search for findings, a day at a time. It shares no code with the worklist, which is
// compared with it. Disputed last days have a model of their own, in last_days.tests.
import ./days { Span, end_of_time }
import ./findings { Concern, Finding, findings_of }
import ./model { Career, Choices, Entry, Fund, history, horizon_of }
import ./periods { Fact, Period, Reason, Share }
import ./rules { Rules }

// What's wrong with one day's reports. Generated histories have three employers and three funds.
fn concerns_about(facts: [Fact], rules: Rules) -> List<Concern> {
  var concerns = List<Concern>(), funds = List<Text>(), employers = 0, worked = List<Int>()
  for id in 0..3 {
    fund = "Fund {id}"
    shares: [Share] = [2500, 5000, 10_000]
    hours = shares.filter(share => facts.has(:work(id, share)))
    bought = shares.filter(share => facts.has(:transfer(fund, share)))
    reasons = Reason.all.filter(reason => facts.has(:leave(id, reason)))

    if hours.size > 1 { concerns.push(:shares_differ(:employer(id), hours)) }
    if bought.size > 1 { concerns.push(:shares_differ(:fund(fund), bought)) }
    if hours.is_empty() and not reasons.is_empty() { concerns.push(:leave_without_job(id)) }
    if not hours.is_empty() and reasons.size > 1 { concerns.push(:reasons_differ(id, reasons)) }

    if not bought.is_empty() { funds.push(fund) }
    if not hours.is_empty() { employers += 1 }
    if not hours.is_empty() and reasons.is_empty() { worked.push(hours[0]) }
  }

  if funds.size + employers > 1 {
    for fund in funds { concerns.push(:transfer_overlaps(fund)) }
  }

  if worked.sum() > rules.query_percent * 100 { concerns.push(:overbooked(worked.sum())) }
  concerns
}

// Nothing changes after the horizon, so a concern that lasts until then goes on for ever.
fn found_by_day(periods: [Period], rules: Rules) -> List<Finding> {
  var findings = List<Finding>(), yesterday = List<Concern>(), last_on_record: Int? = none
  for day in 0..horizon_of(periods) {
    facts = periods.filter(it => it.span.from <= day < it.span.until).map(it => it.fact)
    if not facts.is_empty() {
      if last_on_record is some(last) and day - last - 1 > rules.query_gap_days {
        findings.push(Finding { concern: :gap, span: Span { from: last + 1, until: day } })
      }

      last_on_record = day
    }

    today = concerns_about(facts, rules)
    for edit finding in findings {
      if finding.span.until == end_of_time and not today.has(finding.concern) {
        finding.span.until = day
      }
    }

    for concern in today.filter(it => not yesterday.has(it)) {
      findings.push(Finding { concern, span: Span { from: day, until: end_of_time } })
    }

    yesterday = today
  }

  findings
}

test "the worklist has just what a search of each day finds, in the order that it begins" (
  entries: List<Entry>,
  career: Career,
  fund: Fund,
) {
  rules = fund.rules()
  for periods in [history(entries), career.periods()] {
    found = findings_of(periods, rules).filter(it => it.concern is not :ends_differ(_, _))
    expected = found_by_day(periods, rules)
    expect found.map(it => it.span.from) == expected.map(it => it.span.from)
    expect expected.filter(it => not found.has(it)) == []
  }
}

// The rule for which reports a review shows, and so for which the clerk can choose between.
fn is_behind(concern: Concern, fact: Fact) -> Bool {
  match (concern, fact) {
    (:shares_differ(:employer(id), _), :work(employer, _)) => id == employer
    (:shares_differ(:fund(name), _), :transfer(fund, _)) => name == fund
    (:reasons_differ(id, _) | :leave_without_job(id), :leave(employer, _)) => id == employer
    (:overbooked(_), :work(_, _)) => true
    (:transfer_overlaps(_), :work(_, _) | :transfer(_, _)) => true
    else => false
  }
}

test "a review shows the reports that a finding is about, on just its days" (
  entries: List<Entry>,
  choices: Choices,
) {
  periods = history(entries)
  for finding in findings_of(periods, choices.rules()) {
    shared = periods.filter(
      it => max(it.span.from, finding.span.from) < min(it.span.until, finding.span.until)
    )
    expect finding.evidence(periods) == shared.filter(it => is_behind(finding.concern, it.fact))
  }
}
