// A stretch is a span of days that all earn the same credit, for the same reason.
import ./daily { Rate, eligibility_only, no_credit, rate_of }
import ./days { Day, Span }
import ./periods { Fact, Period, Reason, spec_facts_on }
import ./rules { Measure, RuleSet, Rules, full_day, full_year }
import ./runs { Run, is_cut }

// The two kinds of service, in ten-thousandths of a day. They're never added together.
pub data Credit { eligibility: Int = 0, benefit: Int = 0 }

pub fn Credit.toward(self, measure: Measure) -> Int {
  match measure {
    :eligibility => @eligibility
    :benefit => @benefit
  }
}

// What became of the service before a break.
pub type Outcome = vested | kept_by_rule | longer_than_break | forfeited

// `away` is a gap that hasn't ended, and is still too short to be a break.
pub type Kind = on_record | bridged | gap | away | service_break(Outcome)

// `spent` has the kinds of leave that are past their limit, and `before` is the running total.
// `was_vested` is whether the member had vested by the day before.
pub data Stretch {
  span: Span,
  facts: List<Fact>,
  spent: List<Reason>,
  kind: Kind,
  rate: Rate,
  before: Credit,
  was_vested: Bool,
}

pub fn Stretch.forfeits(self) -> Bool { @kind is :service_break(:forfeited) }

pub fn Stretch.earned(self) -> Credit {
  // Every day counts once, and each column comes from its own rate.
  claim every measure: Measure {
    result.toward(measure) == @rate.toward(measure) * (@span.until - @span.from)
  }

  Credit { eligibility: @rate.eligibility * @span.days(), benefit: @rate.benefit * @span.days() }
}

// Returns the running total at the end of the stretch.
pub fn Stretch.after(self) -> Credit {
  if @forfeits() { return Credit {} }
  Credit {
    eligibility: @before.eligibility + @earned().eligibility,
    benefit: @before.benefit + @earned().benefit,
  }
}

// Returns the first of the stretch's days that ends with this much service.
pub fn Stretch.first_day_with(self, measure: Measure, target: Int) -> Day? {
  missing = target - @before.toward(measure)
  if missing <= 0 { return @span.from }
  if missing > @earned().toward(measure) { return none }
  @span.from + days_to_earn(missing, @rate.toward(measure)) - 1
}

fn days_to_earn(credit: Int, rate: Int) -> Int {
  require credit > 0 and rate > 0
  claim (result - 1) * rate < credit <= result * rate

  credit.ceil_div(rate)
}

// Nobody vests in a gap, so a shorter vesting period only reaches them once they're back.
pub fn Stretch.vesting_day(self, rules: Rules) -> Day? {
  claim if result is some(day) { @span.has(day) }
  claim if is_fair(self, rules) { vests_on_time(self, result, rules) }

  if @facts.is_empty() { return none }
  @first_day_with(:eligibility, rules.in_force(@span.from).vesting_years * full_year)
}

// Unless the member has vested already, they vest on each of the stretch's days just if that has a
// period on record, and ends with their eligibility meeting the vesting period then in force.
pub spec fn vests_on_time(stretch: Stretch, vested_on: Day?, rules: Rules) -> Bool {
  every day in stretch.span.from..stretch.span.until {
    served = stretch.before.eligibility + stretch.rate.eligibility * (day + 1 - stretch.span.from)
    is_enough = served >= rules.in_force(day).vesting_years * 365 * full_day
    if not is_before(vested_on, day) {
      (vested_on is some(first) and first == day) == (is_enough and not stretch.facts.is_empty())
    }
  }
}

pub spec fn is_before(vested_on: Day?, day: Int) -> Bool {
  vested_on is some(first) and first < day
}

// What a member can rely on of any stretch, whichever rules the fund has chosen.
pub spec fn is_fair(stretch: Stretch, all_rules: Rules) -> Bool {
  (days, rules) = (stretch.span.days(), all_rules.in_force(stretch.span.from))
  if not stretch.facts.is_empty() {
    return stretch.kind is :on_record
      and stretch.rate == rate_of(stretch.facts, stretch.spent, rules)
      and every day in stretch.span.from..stretch.span.until { all_rules.in_force(day) == rules }
  }

  stretch.rate.benefit == 0
    and (stretch.rate.eligibility == 0 or days <= rules.bridge_days)
    and if stretch.forfeits() { days >= rules.break_days and not stretch.was_vested }
}

// Just what the fund's rules make of a gap: when it has to be bridged, and when it has to forfeit.
pub spec fn is_ruled_gap(gap: Stretch, has_ended: Bool, rules: RuleSet) -> Bool {
  (days, served) = (gap.span.until - gap.span.from, gap.before.eligibility)
  is_vested = gap.was_vested
  is_named_rightly = match gap.kind {
    :on_record => false
    :bridged => has_ended and days <= rules.bridge_days
    :gap => has_ended and rules.bridge_days < days < rules.break_days
    :away => not has_ended and days < rules.break_days
    :service_break(outcome) => days >= rules.break_days and match outcome {
      :vested => is_vested
      :kept_by_rule => not is_vested and rules.forfeiture is :kept
      :longer_than_break =>
        not is_vested and rules.forfeiture is :parity and served > days * full_day
      :forfeited => not is_vested
        and (rules.forfeiture is :forfeited
          or (rules.forfeiture is :parity and served <= days * full_day))
    }
  }

  is_named_rightly and gap.rate.eligibility == if gap.kind is :bridged { full_day } else { 0 }
}

// A gap is one stretch, and is judged by the rules in force on its first day.
pub fn gap_stretch(
  span: Span,
  has_ended: Bool,
  before: Credit,
  was_vested: Bool,
  all_rules: Rules,
) -> Stretch {
  claim result.span == span and result.before == before and result.facts.is_empty()
  claim result.was_vested == was_vested and is_fair(result, all_rules)
  claim is_ruled_gap(result, has_ended, all_rules.in_force(span.from))

  rules = all_rules.in_force(span.from)
  kind: Kind = if span.days() >= rules.break_days {
    :service_break(outcome_of(span, before.eligibility, was_vested, rules))
  } else if not has_ended {
    :away
  } else if span.days() <= rules.bridge_days {
    :bridged
  } else {
    :gap
  }

  rate = if kind is :bridged { eligibility_only } else { no_credit }
  Stretch { span, facts: [], spent: [], kind, rate, before, was_vested }
}

// Only eligibility decides this, so benefit service isn't even passed in.
fn outcome_of(gap: Span, eligibility: Int, is_vested: Bool, rules: RuleSet) -> Outcome {
  if is_vested { return :vested }
  match rules.forfeiture {
    :kept => :kept_by_rule
    :parity if gap.days() * full_day < eligibility => :longer_than_break
    :parity | :forfeited => :forfeited
  }
}

// On each of the stretch's days, `spent` has just the kinds of leave that are past that day's
// limit.
pub spec fn keeps_the_limits(stretch: Stretch, periods: [Period], rules: Rules) -> Bool {
  is_in_order(stretch.spent) and every reason: Reason {
    every day in stretch.span.from..stretch.span.until {
      stretch.spent.has(reason) == is_past_limit(periods, reason, day, rules.in_force(day))
    }
  }
}

pub spec fn is_in_order(reasons: [Reason]) -> Bool {
  reasons.strictly_sorted((a, b) => Int(a) < Int(b))
}

// The kinds of leave that are past their limit on this day, in order.
pub spec fn spent_on(periods: [Period], day: Int, rules: RuleSet) -> List<Reason> {
  if_spent(periods, :parental, day, rules)
    + if_spent(periods, :medical, day, rules)
    + if_spent(periods, :military, day, rules)
    + if_spent(periods, :study, day, rules)
    + if_spent(periods, :personal, day, rules)
}

spec fn if_spent(periods: [Period], reason: Reason, day: Int, rules: RuleSet) -> List<Reason> {
  if is_past_limit(periods, reason, day, rules) { [reason] } else { [] }
}

// The member is on this leave, and has been on each of the `limit` days before.
spec fn is_past_limit(periods: [Period], reason: Reason, day: Int, rules: RuleSet) -> Bool {
  limit = rules.leave.first_where(rule => rule.reason == reason)?.limit else return false
  every earlier in day - limit..day + 1 { is_on_leave(periods, reason, earlier) }
}

spec fn is_on_leave(periods: [Period], reason: Reason, day: Int) -> Bool {
  any fact in spec_facts_on(periods, day) { fact is :leave(_, taken) and taken == reason }
}

// Returns the stretch that begins on `from`, in the last of `runs`. It ends with that run, or
// sooner if an amendment begins or some leave reaches its limit.
pub fn recorded_stretch(
  runs: [Run],
  from: Day,
  before: Credit,
  was_vested: Bool,
  all_rules: Rules,
) -> Stretch {
  require runs.size > 0 and runs[runs.size - 1].span.has(from)
  claim result.span.from == from and result.span.until <= runs[runs.size - 1].span.until
  claim result.facts == runs[runs.size - 1].facts and result.before == before
  claim result.was_vested == was_vested
  claim result.facts.is_empty() or is_fair(result, all_rules)
  claim every periods: List<Period> {
    if is_cut(runs, periods, runs[runs.size - 1].span.until) {
      keeps_the_limits(result, periods, all_rules)
    }
  }

  run = runs[runs.size - 1]
  rules = all_rules.in_force(from)
  var until = min(run.span.until, all_rules.next_change(from)), spent = List<Reason>()
  for index, reason in Reason.all {
    invariant is_in_order(spent) and every taken in spent { Int(taken) < index }
    invariant every periods: List<Period> {
      if is_cut(runs, periods, run.span.until) {
        every seen: Reason {
          every day in from..until {
            if Int(seen) < index { spent.has(seen) == is_past_limit(periods, seen, day, rules) }
          }
        }
      }
    }

    limit = rules.for_leave(reason).limit else continue
    runs_out = (spell_began(runs, reason) else continue) + limit
    if runs_out <= from { spent.push(reason) } else if runs_out < until { until = runs_out }
  }

  rate = rate_of(run.facts, spent, rules)
  Stretch {
    span: Span { from, until },
    facts: run.facts,
    spent,
    kind: :on_record,
    rate,
    before,
    was_vested,
  }
}

// Returns the first day of the unbroken spell of this leave that the last run is in. A spell goes
// on across reports, so splitting a leave doesn't start its limit again.
fn spell_began(runs: [Run], reason: Reason) -> Day? {
  require runs.size > 0
  spec last = runs[runs.size - 1].span
  claim every periods: List<Period> {
    if is_cut(runs, periods, last.until) {
      if result is some(first) {
        first <= last.from
          and not is_on_leave(periods, reason, first - 1)
          and every day in first..last.until { is_on_leave(periods, reason, day) }
      } else {
        every day in last.from..last.until { not is_on_leave(periods, reason, day) }
      }
    }
  }

  var began: Day? = none
  for index, run in reverse runs {
    invariant if index == runs.size { began is none } else { began == runs[index].span.from }
    invariant every periods: List<Period> {
      if is_cut(runs, periods, last.until) and began is some(first) {
        first <= last.from and every day in first..last.until { is_on_leave(periods, reason, day) }
      }
    }

    if not run.facts.any(fact => fact is :leave(_, taken) and taken == reason) { break }
    began = run.span.from
  }

  began
}
