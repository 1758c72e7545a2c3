// Service as it's defined, a day at a time, and the proof that the ledger comes to the same. What's
// promised about amendments follows from that, wherever they happen to cut a stretch.
import ./daily { Rate, rate_of }
import ./days { Day, dawn }
import ./ledger { Ledger, amendments_wait_for_their_day, is_judged_whole, is_true_to, ledger_of }
import ./periods { Period, Reason, facts_on, spec_facts_on }
import ./rules { Amendment, Rules, full_day, repeating_keeps_the_rules }
import ./stretches { Stretch, is_ruled_gap, keeps_the_limits, spent_on, vests_on_time }

// `days_away` is the length of the gap so far, and is none until the record has begun.
spec data Tally { eligibility: Int, benefit: Int, vested_on: Int?, days_away: Int? }

spec fn no_service(days_away: Int?) -> Tally {
  Tally { eligibility: 0, benefit: 0, vested_on: none, days_away }
}

// The count at the start of `until`.
spec fn tally(periods: [Period], rules: Rules, until: Int) -> Tally {
  claim 0 <= result.benefit <= result.eligibility
  claim if result.days_away is some(days) { 0 <= days < until - dawn }
  decreases max(until - dawn, 0)

  if until <= dawn { return no_service(none) }
  day = until - 1
  so_far = tally(periods, rules, day)
  if spec_facts_on(periods, day).is_empty() {
    after_day_away(so_far, rules, day)
  } else {
    after_day_on_record(so_far, rate_on(periods, rules, day), rules, day)
  }
}

spec fn rate_on(periods: [Period], rules: Rules, day: Int) -> Rate {
  rate_of(
    spec_facts_on(periods, day),
    spent_on(periods, day, rules.in_force(day)),
    rules.in_force(day),
  )
}

spec fn after_day_on_record(so_far: Tally, rate: Rate, rules: Rules, day: Int) -> Tally {
  eligibility = on_return(so_far, rules, day) + rate.eligibility
  is_enough = eligibility >= rules.in_force(day).vesting_years * 365 * full_day
  Tally {
    eligibility,
    benefit: so_far.benefit + rate.benefit,
    vested_on: if so_far.vested_on is none and is_enough { some(day) } else { so_far.vested_on },
    days_away: 0,
  }
}

// The eligibility of someone who's back on this day, with their gap if that's bridged.
spec fn on_return(so_far: Tally, rules: Rules, day: Int) -> Int {
  days = so_far.days_away else 0
  is_bridged = days <= rules.in_force(day - days).bridge_days
  so_far.eligibility + if is_bridged { days * full_day } else { 0 }
}

spec fn after_day_away(so_far: Tally, rules: Rules, day: Int) -> Tally {
  earlier = so_far.days_away else return so_far
  after_gap(so_far, earlier + 1, rules, day - earlier)
}

spec fn after_gap(so_far: Tally, days: Int, rules: Rules, first_day: Int) -> Tally {
  set = rules.in_force(first_day)
  is_lost = so_far.vested_on is none and days >= set.break_days and match set.forfeiture {
    :kept => false
    :parity => so_far.eligibility <= days * full_day
    :forfeited => true
  }

  if is_lost { no_service(days) } else { Tally { ..so_far, days_away: days } }
}

// The day on which the member vested, if that's before `until`.
spec fn vested_before(ledger: Ledger, until: Int) -> Int? {
  if ledger.vested_on is some(day) and day < until { some(Int(day)) } else { none }
}

// What `ledger_of` claims of each stretch.
spec fn is_counted(ledger: Ledger, periods: [Period], rules: Rules) -> Bool {
  ledger.has_vested_on_time(rules)
    and (every day in dawn..ledger.start { facts_on(periods, day).is_empty() })
    and every stretch in ledger.stretches {
      is_true_to(stretch, periods, rules)
        and if stretch.facts.is_empty() {
          is_judged_whole(stretch, periods, ledger.end, rules)
        } else {
          keeps_the_limits(stretch, periods, rules)
        }
    }
}

// The tally has what the ledger has, at the start of this stretch.
spec fn begins_alike(ledger: Ledger, stretch: Stretch, periods: [Period], rules: Rules) -> Bool {
  from = stretch.span.from
  so_far = tally(periods, rules, from)
  on_return(so_far, rules, from) == stretch.before.eligibility
    and so_far.benefit == stretch.before.benefit
    and so_far.vested_on == vested_before(ledger, from)
}

// And at the end of it, but that a bridged gap is only tallied on the day after.
spec fn ends_alike(ledger: Ledger, stretch: Stretch, periods: [Period], rules: Rules) -> Bool {
  until = stretch.span.until
  so_far = tally(periods, rules, until)
  eligibility = if until < ledger.end {
    on_return(so_far, rules, until)
  } else {
    so_far.eligibility
  }

  eligibility == stretch.after().eligibility
    and so_far.benefit == stretch.after().benefit
    and so_far.vested_on == vested_before(ledger, until)
}

proof fn tally_before_the_record(periods: [Period], rules: Rules, until: Int) {
  require every day in dawn..until { facts_on(periods, day).is_empty() }
  claim tally(periods, rules, until) == no_service(none)
  decreases max(until - dawn, 0)

  if until > dawn { tally_before_the_record(periods, rules, until - 1) }
}

proof fn each_day_has_its_rate(stretch: Stretch, periods: [Period], rules: Rules, day: Int) {
  require is_true_to(stretch, periods, rules) and keeps_the_limits(stretch, periods, rules)
  require not stretch.facts.is_empty() and stretch.span.from <= day < stretch.span.until
  claim rate_on(periods, rules, day) == stretch.rate

  same_members_sorted(
    stretch.spent,
    spent_on(periods, day, rules.in_force(day)),
    (a, b) => Int(a) < Int(b),
  )
}

proof fn tally_on_record(
  ledger: Ledger,
  stretch: Stretch,
  periods: [Period],
  rules: Rules,
  until: Int,
) {
  require is_counted(ledger, periods, rules) and ledger.stretches.has(stretch)
  require begins_alike(ledger, stretch, periods, rules)
  require not stretch.facts.is_empty() and stretch.span.from < until <= stretch.span.until

  spec days = until - stretch.span.from
  claim tally(periods, rules, until) == Tally {
    eligibility: stretch.before.eligibility + stretch.rate.eligibility * days,
    benefit: stretch.before.benefit + stretch.rate.benefit * days,
    vested_on: vested_before(ledger, until),
    days_away: 0,
  }

  decreases until - stretch.span.from

  if days > 1 { tally_on_record(ledger, stretch, periods, rules, until - 1) }
  each_day_has_its_rate(stretch, periods, rules, until - 1)
}

proof fn tally_in_a_gap(periods: [Period], rules: Rules, from: Int, until: Int) {
  require dawn < from <= until and not facts_on(periods, from - 1).is_empty()
  require every day in from..until { facts_on(periods, day).is_empty() }
  claim tally(periods, rules, until)
    == after_gap(tally(periods, rules, from), until - from, rules, from)
  decreases until - from

  if from < until { tally_in_a_gap(periods, rules, from, until - 1) }
}

// No running total overflows, so each stretch does begin with what the one before it came to.
proof fn totals_fit(ledger: Ledger, index: Size) {
  require index < ledger.stretches.size

  spec stretch = ledger.stretches[index]
  claim stretch.after() returns _

  prove 0 <= stretch.before.benefit <= stretch.before.eligibility <= 1 << 40
}

proof fn gaps_end_alike(ledger: Ledger, gap: Stretch, periods: [Period], rules: Rules) {
  require is_counted(ledger, periods, rules) and ledger.stretches.has(gap)
  require begins_alike(ledger, gap, periods, rules) and gap.facts.is_empty()
  claim ends_alike(ledger, gap, periods, rules)

  (from, until) = (gap.span.from, gap.span.until)
  before = tally(periods, rules, from)
  prove dawn < from
  prove before.days_away == 0
  prove before.eligibility == gap.before.eligibility
  prove vests_on_time(gap, ledger.vested_on, rules)
  prove if ledger.vested_on is some(day) { not gap.span.has(day) }
  prove gap.was_vested == (before.vested_on is not none)
  prove is_ruled_gap(gap, until < ledger.end, rules.in_force(from))
  tally_in_a_gap(periods, rules, from, until)
}

proof fn stretches_end_alike(ledger: Ledger, periods: [Period], rules: Rules, index: Size) {
  require is_counted(ledger, periods, rules) and index < ledger.stretches.size
  claim ends_alike(ledger, ledger.stretches[index], periods, rules)

  stretch = ledger.stretches[index]
  if index == 0 {
    tally_before_the_record(periods, rules, ledger.start)
  } else {
    stretches_end_alike(ledger, periods, rules, index - 1)
    totals_fit(ledger, index - 1)
  }

  prove begins_alike(ledger, stretch, periods, rules)
  if stretch.facts.is_empty() {
    gaps_end_alike(ledger, stretch, periods, rules)
  } else {
    tally_on_record(ledger, stretch, periods, rules, stretch.span.until)
  }
}

// Both totals and the day of vesting are just what a count of each day gives.
pub proof fn the_ledger_is_the_tally(periods: [Period], rules: Rules, until: Day) {
  spec (ledger, counted) = (ledger_of(periods, rules, until), tally(periods, rules, until))
  claim ledger.total.eligibility == counted.eligibility and ledger.total.benefit == counted.benefit
  claim vested_before(ledger, until) == counted.vested_on

  if ledger.stretches.is_empty() {
    tally_before_the_record(periods, rules, until)
  } else {
    stretches_end_alike(ledger, periods, rules, ledger.stretches.size - 1)
    totals_fit(ledger, ledger.stretches.size - 1)
  }
}

// Once a member is vested they stay vested, from the same day, and neither total ever falls.
pub proof fn vested_service_is_kept(periods: [Period], rules: Rules, until: Day, later: Day) {
  require until <= later and ledger_of(periods, rules, until).is_vested()

  spec (was, now) = (ledger_of(periods, rules, until), ledger_of(periods, rules, later))
  claim now.vested_on == was.vested_on
  claim now.total.eligibility >= was.total.eligibility and now.total.benefit >= was.total.benefit

  the_ledger_is_the_tally(periods, rules, until)
  the_ledger_is_the_tally(periods, rules, later)
  vested_tallies_grow(periods, rules, until, later)
}

proof fn vested_tallies_grow(periods: [Period], rules: Rules, until: Int, later: Int) {
  require dawn <= until <= later and tally(periods, rules, until).vested_on is not none

  spec (was, now) = (tally(periods, rules, until), tally(periods, rules, later))
  claim now.vested_on == was.vested_on
  claim now.eligibility >= was.eligibility and now.benefit >= was.benefit

  decreases later - until

  if until < later { vested_tallies_grow(periods, rules, until, later - 1) }
}

// Nor can an amendment that begins afterwards take any of that, whatever it says.
pub proof fn later_amendments_take_nothing(
  periods: [Period],
  rules: Rules,
  amendment: Amendment,
  until: Day,
  later: Day,
) {
  require not rules.has_amendment_from(amendment.from) and until <= amendment.from
  require ledger_of(periods, rules.adding(amendment), until) returns _
  require until <= later and ledger_of(periods, rules, until).is_vested()

  spec (was, now) =
    (ledger_of(periods, rules, until), ledger_of(periods, rules.adding(amendment), later))
  claim now.vested_on == was.vested_on
  claim now.total.eligibility >= was.total.eligibility and now.total.benefit >= was.total.benefit

  amendments_wait_for_their_day(periods, rules, amendment, until)
  vested_service_is_kept(periods, rules.adding(amendment), until, later)
}

// An amendment that repeats the rules before it changes no total on any day, nor the day of
// vesting.
pub proof fn repeating_changes_nothing(
  periods: [Period],
  rules: Rules,
  amendment: Amendment,
  until: Day,
) {
  require not rules.has_amendment_from(amendment.from)
  require amendment.rules == rules.in_force(amendment.from - 1)

  spec (was, now) =
    (ledger_of(periods, rules, until), ledger_of(periods, rules.adding(amendment), until))
  claim now.total == was.total and now.vested_on == was.vested_on

  amended = rules.adding(amendment)
  prove every day in dawn..until { amended.in_force(day) == rules.in_force(day) } by {
    repeating_keeps_the_rules(rules, amendment, day)
  }

  the_ledger_is_the_tally(periods, rules, until)
  the_ledger_is_the_tally(periods, amended, until)
  same_rules_tally_alike(periods, rules, amended, until)
}

proof fn same_rules_tally_alike(periods: [Period], a: Rules, b: Rules, until: Int) {
  require every day in dawn..until { a.in_force(day) == b.in_force(day) }
  claim tally(periods, a, until) == tally(periods, b, until)
  decreases max(until - dawn, 0)

  if until > dawn { same_rules_tally_alike(periods, a, b, until - 1) }
}
