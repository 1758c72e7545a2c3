// What one day earns, given all that the record says about it.
import ./periods { EmployerId, Fact, Reason, Share }
import ./rules { Counts, Measure, Overlap, RuleSet, full_day }

pub type Source = employer(EmployerId) | fund(Text)

pub fn source_of(fact: Fact) -> Source {
  match fact {
    :work(employer, _) | :leave(employer, _) => :employer(employer)
    :transfer(fund, _) => :fund(fund)
  }
}

// One job or one transfer, however many reports there are of it.
pub data Part { source: Source, share: Share, leave: Reason?, counts: Counts }

// The credit for one day. Only this file can make one, and it can't be more than a day.
pub type Rate { pub readonly eligibility: Int, pub readonly benefit: Int }
  claim 0 <= @benefit <= @eligibility <= full_day

pub const no_credit = Rate { eligibility: 0, benefit: 0 }
pub const eligibility_only = Rate { eligibility: full_day, benefit: 0 }

pub fn Rate.toward(self, measure: Measure) -> Int {
  match measure {
    :eligibility => @eligibility
    :benefit => @benefit
  }
}

// `spent` has the kinds of leave that have run past their limit by this day.
pub fn rate_of(facts: [Fact], spent: [Reason], rules: RuleSet) -> Rate {
  claim is_earned_by(result, parts_of(facts, spent, rules), rules)

  combine(parts_of(facts, spent, rules), rules)
}

fn combine(parts: [Part], rules: RuleSet) -> Rate {
  // The benefit never has more than was worked or bought, and has at least the largest part.
  claim result.benefit <= parts.sum(Part.benefit_share)
  claim every part in parts { result.benefit >= part.benefit_share() }
  claim is_earned_by(result, parts, rules)

  eligible = parts.sum(Part.eligible_share)
  benefit = match rules.overlap {
    :add_up => parts.sum(Part.benefit_share)
    :largest => parts.map(Part.benefit_share).max() else 0
  }

  Rate {
    eligibility: if eligible >= rules.whole_day_from() { full_day } else { eligible },
    benefit: min(benefit, full_day),
  }
}

// Eligibility is the sum of the parts, and a whole day from the threshold up. The benefit is their
// sum or their largest, up to a whole day.
spec fn is_earned_by(rate: Rate, parts: [Part], rules: RuleSet) -> Bool {
  eligible = parts.sum(Part.eligible_share)
  rate.eligibility == (if eligible < rules.whole_day_percent * 100 { eligible } else { full_day })
    and match rules.overlap {
      :add_up => rate.benefit == min(parts.sum(Part.benefit_share), full_day)
      :largest => (every part in parts { part.benefit_share() <= rate.benefit })
        and (rate.benefit == 0 or any part in parts { part.benefit_share() == rate.benefit })
    }
}

// A transfer's share is what it bought of the benefit. For eligibility its days count in full.
pub fn Part.eligible_share(self) -> Share {
  if @counts is :nothing { 0 } else if @source is :fund(_) { full_day } else { @share }
}

pub fn Part.benefit_share(self) -> Share {
  if @counts is :both { @share } else { 0 }
}

// Where reports from one source disagree, the least generous counts until that's settled. So a
// report that's sent twice earns nothing more, and nor does leave from a job that isn't on record.
pub fn parts_of(facts: [Fact], spent: [Reason], rules: RuleSet) -> List<Part> {
  claim result.map(part => (part.source, part.share)) == lowest_shares(facts)
  claim every part in result { counts_as_ruled(part, facts, spent, rules) }

  lowest_shares(facts).map(((source, share)) => part_of(source, share, facts, spent, rules))
}

fn part_of(source: Source, share: Share, facts: [Fact], spent: [Reason], rules: RuleSet) -> Part {
  claim result.source == source and result.share == share
  claim counts_as_ruled(result, facts, spent, rules)

  :employer(id) = source else return Part { source, share, leave: none, counts: rules.transfers }
  leave = reasons_for_leave(facts, id).min_by(reason => Int(leave_counts(reason, spent, rules)))
  counts = leave.map(reason => leave_counts(reason, spent, rules)) else Counts.both
  Part { source, share, leave, counts }
}

// A transfer counts as the fund says. A job counts in full unless its own employer reports leave,
// and then as the least generous of those reports.
spec fn counts_as_ruled(part: Part, facts: [Fact], spent: [Reason], rules: RuleSet) -> Bool {
  :employer(id) = part.source else return part.leave is none and part.counts == rules.transfers
  taken = part.leave
    else return part.counts is :both and every reason: Reason { not facts.has(:leave(id, reason)) }

  facts.has(:leave(id, taken))
    and part.counts == allowed_for(taken, spent, rules)
    and every reason: Reason {
      if facts.has(:leave(id, reason)) {
        Int(part.counts) <= Int(allowed_for(reason, spent, rules))
      }
    }
}

spec fn allowed_for(reason: Reason, spent: [Reason], rules: RuleSet) -> Counts {
  rule = rules.leave.first_where(it => it.reason == reason) else return :nothing
  if spent.has(reason) { :nothing } else { rule.counts }
}

// Each source that reports service is listed once, with the lowest share that it reports.
fn lowest_shares(facts: [Fact]) -> List<(Source, Share)> {
  claim result.size <= facts.size
  claim every listed in result { facts.any(fact => report_in(fact) == listed) }
  claim every fact in facts { is_covered(fact, result) }
  claim every later in 0..result.size {
    every earlier in 0..later { result[earlier].0 != result[later].0 }
  }

  claim result.sum(listed => listed.1) <= facts.sum(reported_share)

  var lowest = List<(Source, Share)>()
  for fact in facts {
    (source, share) = report_in(fact) else continue
    if lowest.find_where(known => known.0 == source) is some(index) {
      lowest[index].1 = min(lowest[index].1, share)
    } else {
      lowest.push((source, share))
    }
  }

  lowest
}

spec fn reported_share(fact: Fact) -> Int {
  match fact {
    :work(_, share) | :transfer(_, share) => share
    :leave(_, _) => 0
  }
}

spec fn is_covered(fact: Fact, lowest: [(Source, Share)]) -> Bool {
  (source, share) = report_in(fact) else return true
  any listed in lowest { listed.0 == source and listed.1 <= share }
}

// Returns who reports service, and at what share. Leave isn't service, so it has neither.
pub fn report_in(fact: Fact) -> (Source, Share)? {
  match fact {
    :work(employer, share) => (Source.employer(employer), share)
    :transfer(fund, share) => (Source.fund(fund), share)
    :leave(_, _) => none
  }
}

pub fn reasons_for_leave(facts: [Fact], employer: EmployerId) -> List<Reason> {
  Reason.all.filter(reason => facts.has(:leave(employer, reason)))
}

fn leave_counts(reason: Reason, spent: [Reason], rules: RuleSet) -> Counts {
  if spent.has(reason) { :nothing } else { rules.for_leave(reason).counts }
}

// One job by itself earns just its share of the benefit, and at least that much eligibility.
pub proof fn one_job_earns_its_share(employer: EmployerId, share: Share, rules: RuleSet) {
  spec rate = rate_of([:work(employer, share)], [], rules)
  claim rate.benefit == share
  claim rate.eligibility == if share >= rules.whole_day_percent * 100 { full_day } else { share }
}

// The fund never pays for more than was reported, and jobs that fall short of the threshold between
// them never earn a whole day, however many there are.
pub proof fn no_day_earns_more_than_reported(facts: [Fact], spent: [Reason], rules: RuleSet) {
  spec (rate, reported) = (rate_of(facts, spent, rules), facts.sum(reported_share))
  claim rate.benefit <= reported
  claim if reported < rules.whole_day_percent * 100 and not facts.any(it => it is :transfer(_, _)) {
    rate.eligibility <= reported
  }
}

// Whatever else is reported, a job that isn't on leave earns at least the least that its employer
// gives.
pub proof fn no_job_goes_unpaid(
  facts: [Fact],
  employer: EmployerId,
  least: Share,
  spent: [Reason],
  rules: RuleSet,
) {
  require facts.has(:work(employer, least))
  require every fact in facts {
    if fact.employer() == employer { fact is :work(_, share) and share >= least }
  }

  spec rate = rate_of(facts, spent, rules)
  claim rate.benefit >= least
  claim if least >= rules.whole_day_percent * 100 { rate.eligibility == full_day }
}

// What each kind of part adds to the two sums.
pub proof fn parts_add_what_they_count(part: Part) {
  spec added = (part.eligible_share(), part.benefit_share())
  spec days = if part.source is :employer(_) { part.share } else { full_day }
  claim match part.counts {
    :nothing => added == (0, 0)
    :eligibility => added == (days, 0)
    :both => added == (days, part.share)
  }
}

// How overlapping jobs count toward the benefit has no bearing on a day's eligibility.
pub proof fn overlap_leaves_eligibility_alone(parts: [Part], rules: RuleSet, overlap: Overlap) {
  claim combine(parts, RuleSet { ..rules, overlap }).eligibility
    == combine(parts, rules).eligibility
}
