// What one day earns, given all that the record says about it.
import ./periods { EmployerId, Fact, Reason, Share }
import ./rules { Counts, Measure, Overlap, Rules, full_day }

pub type Source = employer(EmployerId) | fund(Text)

// One job or one transfer, however many reports there are of it.
pub data Part { source: Source, share: Share, leave: Reason?, counts: Counts }

// The credit for one day. Only this file can make one, and it can't be more than a day.
pub type Rate { pub readonly eligibility: Int, pub readonly benefit: Int }
  claim 0 <= @benefit <= @eligibility <= full_day

pub const no_credit = Rate { eligibility: 0, benefit: 0 }
pub const eligibility_only = Rate { eligibility: full_day, benefit: 0 }

pub fn Rate.toward(self, measure: Measure) -> Int {
  match measure {
    :eligibility => @eligibility
    :benefit => @benefit
  }
}

// `spent` has the kinds of leave that have run past their limit by this day.
pub fn rate_of(facts: [Fact], spent: [Reason], rules: Rules) -> Rate {
  combine(parts_of(facts, spent, rules), rules)
}

fn combine(parts: [Part], rules: Rules) -> Rate {
  // The benefit never has more than was worked or bought, and has at least the largest part.
  claim result.benefit <= parts.sum(Part.benefit_share)
  claim every part in parts { result.benefit >= part.benefit_share() }

  eligible = parts.sum(Part.eligible_share)
  benefit = match rules.overlap {
    :add_up => parts.sum(Part.benefit_share)
    :largest => parts.map(Part.benefit_share).max() else 0
  }

  Rate {
    eligibility: if eligible >= rules.whole_day_from() { full_day } else { eligible },
    benefit: min(benefit, full_day),
  }
}

// A transfer's share is what it bought of the benefit. For eligibility its days count in full.
pub fn Part.eligible_share(self) -> Share {
  if @counts is :nothing { 0 } else if @source is :fund(_) { full_day } else { @share }
}

pub fn Part.benefit_share(self) -> Share {
  if @counts is :both { @share } else { 0 }
}

// Where reports from one source disagree, the least generous counts until that's settled. So a
// report that's sent twice earns nothing more, and nor does leave from a job that isn't on record.
pub fn parts_of(facts: [Fact], spent: [Reason], rules: Rules) -> List<Part> {
  claim result.map(part => (part.source, part.share)) == lowest_shares(facts)

  lowest_shares(facts).map(((source, share)) => part_of(source, share, facts, spent, rules))
}

fn part_of(source: Source, share: Share, facts: [Fact], spent: [Reason], rules: Rules) -> Part {
  :employer(id) = source else return Part { source, share, leave: none, counts: rules.transfers }
  leave = reasons_for_leave(facts, id).min_by(reason => Int(leave_counts(reason, spent, rules)))
  counts = leave.map(reason => leave_counts(reason, spent, rules)) else Counts.both
  Part { source, share, leave, counts }
}

// Each source that reports service is listed once, with the lowest share that it reports.
fn lowest_shares(facts: [Fact]) -> List<(Source, Share)> {
  claim result.size <= facts.size
  claim every listed in result { facts.any(fact => report_in(fact) == listed) }
  claim every fact in facts { is_covered(fact, result) }
  claim every later in 0..result.size {
    every earlier in 0..later { result[earlier].0 != result[later].0 }
  }

  var lowest = List<(Source, Share)>()
  for fact in facts {
    (source, share) = report_in(fact) else continue
    if lowest.find_where(known => known.0 == source) is some(index) {
      lowest[index].1 = min(lowest[index].1, share)
    } else {
      lowest.push((source, share))
    }
  }

  lowest
}

spec fn is_covered(fact: Fact, lowest: [(Source, Share)]) -> Bool {
  (source, share) = report_in(fact) else return true
  any listed in lowest { listed.0 == source and listed.1 <= share }
}

// Returns who reports service, and at what share. Leave isn't service, so it has neither.
pub fn report_in(fact: Fact) -> (Source, Share)? {
  match fact {
    :work(employer, share) => (Source.employer(employer), share)
    :transfer(fund, share) => (Source.fund(fund), share)
    :leave(_, _) => none
  }
}

pub fn reasons_for_leave(facts: [Fact], employer: EmployerId) -> List<Reason> {
  Reason.all.filter(reason => facts.has(:leave(employer, reason)))
}

fn leave_counts(reason: Reason, spent: [Reason], rules: Rules) -> Counts {
  if spent.has(reason) { :nothing } else { rules.for_leave(reason).counts }
}

// One job by itself earns just its share of the benefit, and at least that much eligibility.
pub proof fn one_job_earns_its_share(employer: EmployerId, share: Share, rules: Rules) {
  spec rate = rate_of([:work(employer, share)], [], rules)
  claim rate.benefit == share
  claim rate.eligibility == if share >= rules.whole_day_percent * 100 { full_day } else { share }
}

// How overlapping jobs count toward the benefit has no bearing on a day's eligibility.
pub proof fn overlap_leaves_eligibility_alone(parts: [Part], rules: Rules, overlap: Overlap) {
  claim combine(parts, Rules { ..rules, overlap }).eligibility == combine(parts, rules).eligibility
}
