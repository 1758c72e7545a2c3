// Says in words what a stretch is, why it earns what it does, and what a finding is about.
import locale
import ../records/register { Register }
import ../service/daily { Part, Source, parts_of, report_in, source_of }
import ../service/findings { Finding }
import ../service/periods { Fact, Reason, full_time }
import ../service/rules { RuleSet }
import ../service/stretches { Credit, Outcome, Stretch }
import ./words { day_text, days_text, percent_text, service_text }

pub fn source_name(source: Source, register: Register) -> Text {
  match source {
    :employer(id) => register.employer_name(id)
    :fund(name) => name
  }
}

pub fn stretch_title(stretch: Stretch, register: Register) -> Text {
  match stretch.kind {
    :bridged => "Bridged gap"
    :gap => "Gap"
    :away => "Out of service"
    :service_break(_) => "Break in service"
    :on_record => {
      parts = parts_of(stretch.facts, stretch.spent, register.rules.in_force(stretch.span.from))
      if parts.is_empty() { return "Leave with no job on record" }
      parts.map(part => part_title(part, register)).join(" + ")
    }
  }
}

fn part_title(part: Part, register: Register) -> Text {
  name = source_name(part.source, register)
  if part.source is :fund(_) { return "Transfer from {name}" }
  if part.leave is some(reason) { return "{reason.label} leave from {name}" }
  "{name} at {percent_text(part.share)}"
}

pub fn stretch_reasons(stretch: Stretch, register: Register) -> Text {
  reasons = reasons_for(stretch, register)
  if register.rules.amendments.is_empty() { return reasons }
  match register.rules.amendment_on(stretch.span.from) {
    some(amendment) => "{reasons} Under the rules from {day_text(amendment.from)}."
    none => "{reasons} Under the original rules."
  }
}

fn reasons_for(stretch: Stretch, register: Register) -> Text {
  rules = register.rules.in_force(stretch.span.from)
  match stretch.kind {
    :bridged => "A gap of up to {days_text(rules.bridge_days)} counts toward eligibility, but not toward the benefit."
    :gap => "It's too long to be bridged, so it earns nothing. It's too short to be a break, so earlier service is kept."
    :away => "Nothing is on record for these days. It becomes a break if it lasts {days_text(rules.break_days)}."
    :service_break(outcome) => {
      "A gap of {days_text(rules.break_days)} or more is a break. {outcome_reason(outcome, stretch.before, rules)}"
    }
    :on_record => recorded_reasons(stretch, register).join(" ")
  }
}

fn outcome_reason(outcome: Outcome, before: Credit, rules: RuleSet) -> Text {
  if before.eligibility == 0 { return "There was no earlier service to lose." }
  earlier = "the earlier {service_text(before.eligibility)} of eligibility"
  match outcome {
    :vested => "The member was vested, so earlier service is kept."
    :kept_by_rule => "This fund keeps earlier service over any break."
    :longer_than_break => "It's shorter than {earlier}, so earlier service is kept."
    :forfeited => {
      parity = if rules.forfeiture is :parity {
        " and was away at least as long as they had served"
      } else {
        ""
      }

      "The member wasn't vested{parity}, so it forfeits {earlier} and {service_text(before.benefit)} of benefit service."
    }
  }
}

fn recorded_reasons(stretch: Stretch, register: Register) -> List<Text> {
  rules = register.rules.in_force(stretch.span.from)
  parts = parts_of(stretch.facts, stretch.spent, rules)
  var reasons = List<Text>()
  for part in parts {
    reasons.extend(repetition_reason(part, stretch.facts, register))
    if part.source is :fund(_) { reasons.push(transfer_reason(part)) }
    if part.leave is some(reason) { reasons.push(leave_reason(reason, stretch.spent, rules)) }
  }

  for employer in Set.of(stretch.facts.filter_map(Fact.employer)) {
    if parts.any(part => part.source == :employer(employer)) { continue }
    reasons.push(
      "{register.employer_name(employer)} reports leave but no job, which earns nothing and isn't a gap."
    )
  }

  reasons.extend(overlap_reason(parts, rules))
  reasons.extend(threshold_reason(parts, rules))
  if reasons.is_empty() {
    reasons.push("Full time, so each day counts in full toward both.")
  }

  reasons
}

fn repetition_reason(part: Part, facts: [Fact], register: Register) -> List<Text> {
  shares =
    facts.filter_map(report_in).filter(report => report.0 == part.source).map(report => report.1)
  if shares.size < 2 { return [] }

  name = source_name(part.source, register)
  if shares.all(share => share == part.share) {
    return ["{name} reports these days more than once, and they count once."]
  }

  [
    "{name} reports {locale.list(shares.map(share => percent_text(share)))}, and the lowest counts until that's settled.",
  ]
}

fn transfer_reason(part: Part) -> Text {
  match part.counts {
    :nothing => "This fund gives no credit for a transfer."
    :eligibility => "A transfer counts toward eligibility only."
    :both => "The transfer counts in full toward eligibility, and at {percent_text(part.share)} toward the benefit."
  }
}

fn leave_reason(reason: Reason, spent: [Reason], rules: RuleSet) -> Text {
  rule = rules.for_leave(reason)
  limit = days_text(rule.limit else 0)
  if rule.counts is :nothing { return "{reason.label} leave earns nothing." }
  if spent.has(reason) {
    return "{reason.label} leave is past its limit of {limit}, so it earns nothing."
  }

  toward = if rule.counts is :both { "as if it were worked" } else { "toward eligibility only" }
  "{reason.label} leave counts {toward}{if rule.limit is none { "" } else { ", for up to {limit} in a row" }}."
}

fn overlap_reason(parts: [Part], rules: RuleSet) -> List<Text> {
  shares = parts.map(part => Int(part.benefit_share())).filter(share => share > 0)
  if shares.size < 2 { return [] }
  if rules.overlap is :largest { return ["Only the largest share counts toward the benefit."] }

  total = percent_text(shares.sum())
  if shares.sum() > full_time {
    ["Together that's {total}, but no day earns more than one day."]
  } else {
    ["Together that's {total}."]
  }
}

fn threshold_reason(parts: [Part], rules: RuleSet) -> List<Text> {
  share = parts.sum(part => Int(part.eligible_share()))
  if share == 0 or share >= full_time { return [] }

  verdict = if share >= rules.whole_day_from() { "meets" } else { "is under" }
  [
    "{percent_text(share)} {verdict} the {percent_text(rules.whole_day_from())} that makes a whole day of eligibility.",
  ]
}

pub fn finding_text(finding: Finding, register: Register) -> Text {
  match finding.concern {
    :gap => "Nothing is on record for {days_text(finding.span.days())}."
    :shares_differ(source, shares) => {
      "{source_name(source, register)} reports {locale.list(shares.map(it => percent_text(it)))} for the same days."
    }
    :reasons_differ(employer, reasons) => {
      "{register.employer_name(employer)} reports {locale.list(reasons.map(it => it.name))} leave for the same days."
    }
    :leave_without_job(employer) => "{register.employer_name(employer)} reports leave, but no job."
    :overbooked(total) => "Employers report {percent_text(total)} of full time between them."
    :transfer_overlaps(fund) => "The transfer from {fund} covers days that have other service."
    :ends_differ(fact, last_day) => {
      what = if fact is :leave(_, _) { "leave" } else { "job" }
      "{source_name(source_of(fact), register)} reports this {what} as ending on {day_text(last_day)}, and as still going on."
    }
  }
}
