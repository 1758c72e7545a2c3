// The rules that each fund sets for itself.
import format { Flat }
import json { Json }
import ./days { Day, dawn, end_of_time }
import ./periods { Reason, full_time }

pub const days_in_year = 365

// Credit is counted in ten-thousandths of a day, so a day at some share earns just that share.
pub const full_day = full_time
pub const full_year = days_in_year * full_day

// Eligibility decides whether there is a pension, and benefit service decides how large it is.
pub table Measure | label: Str {
  eligibility     | "Eligibility"
  benefit         | "Benefit"
}

// What a kind of time counts toward, from the least generous to the most.
pub table Counts | label: Str {
  nothing        | "Nothing"
  eligibility    | "Eligibility only"
  both           | "Eligibility and benefit"
}

// How jobs held at the same time count toward the benefit.
pub table Overlap | label: Str {
  add_up          | "Add up, to a full day at most"
  largest         | "Only the largest counts"
}

// What a break does to the service before it, if the member isn't vested.
pub table Forfeiture | label: Str {
  kept               | "Is kept"
  parity             | "Is forfeited if the break is at least as long"
  forfeited          | "Is forfeited"
}

pub type DayCount = Int where 0 <= it <= 36_500, "Enter from 0 to 36,500 days."
pub type Years = Int where 1 <= it <= 60, "Enter from 1 to 60 years."
pub type Threshold = Int where 1 <= it <= 100, "Enter from 1 to 100."
pub type Workload = Int where 100 <= it <= 1000, "Enter from 100 to 1,000."
pub type Name = Text where not it.is_blank(), "Enter a name."

// Only the first `limit` days of each unbroken spell count, or all of them if that's none.
pub data LeaveRule { key reason: Reason, counts: Counts, limit: DayCount? = none }

pub data Milestone { key id: Int = 0, name: Name, years: Years, measure: Measure }

// The rules by which time becomes service.
pub data RuleSet {
  // A day worked at this much of full time or more is a whole day of eligibility.
  whole_day_percent: Threshold,
  overlap: Overlap,
  transfers: Counts,
  leave: List<LeaveRule>,
  // A gap of up to this many days counts toward eligibility, once the member is back.
  bridge_days: DayCount,
  // A gap of at least this many days is a break.
  break_days: DayCount,
  forfeiture: Forfeiture,
  vesting_years: Years,
} where bridge_days < break_days, "A break has to be longer than a gap that's bridged."

pub RuleSet is Json

// It's in force from its first day until the next amendment begins.
pub data Amendment { from: Day, rules: RuleSet }

pub data Rules {
  // This is saved flat, as the registers from before there were amendments have it.
  original: Flat<RuleSet>,
  amendments: List<Amendment> = [],
  milestones: List<Milestone>,
  // The worklist asks about gaps that are longer than this, and jobs that add up to more than that.
  query_gap_days: DayCount,
  query_percent: Workload,
} where every i in 1..amendments.size { amendments[i - 1].from < amendments[i].from }

pub Rules is Json

pub fn Rules.in_force(self, day: Int) -> read RuleSet {
  // It's the latest amendment that has begun, or the original rules if none has.
  claim if @amendments.all(it => day < it.from) { result == @original.value }
  claim every latest in @amendments {
    if latest.from <= day and @amendments.all(it => it.from <= latest.from or day < it.from) {
      result == latest.rules
    }
  }

  if @amendment_on(day) is some(amendment) { amendment.rules } else { @original.value }
}

// Returns none while the original rules are in force.
pub fn Rules.amendment_on(self, day: Int) -> read Amendment? { @amendments.get(@begun_by(day) - 1) }

// Returns the first day after this one on which an amendment begins.
pub fn Rules.next_change(self, day: Int) -> Day {
  claim every later in day..result { @in_force(later) == @in_force(day) }

  @amendments.get(@begun_by(day))?.from else end_of_time
}

pub fn Rules.has_amendment_from(self, day: Int) -> Bool { @amendments.any(it => it.from == day) }

pub fn Rules.adding(self, amendment: Amendment) -> Rules {
  require not @has_amendment_from(amendment.from)

  index = @begun_by(amendment.from)
  Rules { ..self, amendments: @amendments[..index] + [amendment] + @amendments[index..] }
}

// Leaves out the amendments that begin on this day or later.
pub fn Rules.before(self, until: Int) -> Rules {
  claim every day in dawn..until { result.in_force(day) == @in_force(day) }

  Rules { ..self, amendments: @amendments[..@begun_by(until - 1)] }
}

fn Rules.begun_by(self, day: Int) -> Size {
  claim result <= @amendments.size
  claim every i in 0..@amendments.size { (i < result) == (@amendments[i].from <= day) }

  @amendments.partition_point(it => it.from <= day)
}

pub proof fn repeating_keeps_the_rules(rules: Rules, amendment: Amendment, day: Day) {
  require not rules.has_amendment_from(amendment.from)
  require amendment.rules == rules.in_force(amendment.from - 1)
  claim rules.adding(amendment).in_force(day) == rules.in_force(day)

  (amended, index) = (rules.adding(amendment), rules.begun_by(amendment.from))
  prove rules.begun_by(amendment.from - 1) == index
  prove amended.begun_by(day) == rules.begun_by(day) + if day < amendment.from { 0 } else { 1 }
}

pub fn RuleSet.whole_day_from(self) -> Int { @whole_day_percent * 100 }

pub fn RuleSet.for_leave(self, reason: Reason) -> LeaveRule {
  @leave.first_where(rule => rule.reason == reason) else LeaveRule { reason, counts: :nothing }
}

// A new register begins with these.
pub fn usual_rules() -> Rules {
  Rules {
    original: Flat(usual_set()),
    milestones: [
      Milestone { id: 1, name: "Early retirement", years: 20, measure: :eligibility },
      Milestone { id: 2, name: "Full pension", years: 30, measure: :benefit },
    ],
    query_gap_days: 14,
    query_percent: 150,
  }
}

pub fn usual_set() -> RuleSet {
  RuleSet {
    whole_day_percent: 50,
    overlap: :add_up,
    transfers: :both,
    leave: [
      LeaveRule { reason: :parental, counts: :eligibility, limit: 365 },
      LeaveRule { reason: :medical, counts: :eligibility, limit: 180 },
      LeaveRule { reason: :military, counts: :both },
      LeaveRule { reason: :study, counts: :nothing },
      LeaveRule { reason: :personal, counts: :nothing },
    ],
    bridge_days: 31,
    break_days: 365,
    forfeiture: :parity,
    vesting_years: 5,
  }
}
