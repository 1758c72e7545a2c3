// A member's history as stretches, with the totals that they add up to.
import ./days { Day, dawn }
import ./periods { Period, facts_on }
import ./rules { Amendment, Rules, full_day }
import ./runs { Run, cut, is_cut, no_run_ends_later }
import ./stretches {
  Credit, Stretch, gap_stretch, is_before, is_fair, is_ruled_gap, keeps_the_limits,
  recorded_stretch, vests_on_time,
}

// The stretches run from `start` up to `end`. Those before `kept_from` have been forfeited.
pub type Ledger {
  pub readonly start: Day,
  pub readonly end: Day,
  pub readonly stretches: List<Stretch> = [],
  pub readonly kept_from: Size = 0,
  pub readonly total: Credit = Credit {},
  pub readonly vested_on: Day? = none,
}
  // Each day is in exactly one stretch, whose Rate can't be more than a day.
  claim if @stretches.is_empty() {
    @end == @start and @total == Credit {}
  } else {
    @stretches[0].span.from == @start
      and @stretches[0].before == Credit {}
      and @stretches[@stretches.size - 1].span.until == @end
      and @stretches[@stretches.size - 1].after() == @total
  }
  claim every i in 1..@stretches.size {
    @stretches[i].span.from == @stretches[i - 1].span.until
      and @stretches[i].before == @stretches[i - 1].after()
  }
  // Nobody has more service than there were days to serve it in.
  claim 0 <= @total.benefit <= @total.eligibility <= (@end - @start) * full_day
  claim every stretch in @stretches {
    0
      <= stretch.before.benefit
      <= stretch.before.eligibility
      <= (stretch.span.from - @start) * full_day
  }
  // Each total is the sum of its own column, since the last break that forfeited anything.
  claim @kept_from <= @stretches.size and (@kept_from == 0 or @stretches[@kept_from - 1].forfeits())
  claim every stretch in @stretches[@kept_from..] { not stretch.forfeits() }
  claim @total.eligibility == @stretches[@kept_from..].sum(stretch => stretch.earned().eligibility)
  claim @total.benefit == @stretches[@kept_from..].sum(stretch => stretch.earned().benefit)
  // A member who has vested stays vested, and forfeits nothing from then on.
  claim if @vested_on is some(day) { @start <= day < @end }
  claim every stretch in @stretches {
    @start <= stretch.span.from
      and stretch.span.until <= @end
      and stretch.was_vested == is_before(@vested_on, stretch.span.from)
      and not (stretch.was_vested and stretch.forfeits())
  }

pub fn Ledger.is_forfeited(self, index: Size) -> Bool { index < @kept_from }

pub fn Ledger.is_vested(self) -> Bool { @vested_on is not none }

fn Ledger.add(edit self, take stretch: Stretch, rules: Rules) {
  proved require stretch.span.from == @end and stretch.before == @total
  proved require stretch.was_vested == @is_vested() and is_fair(stretch, rules)
  claim @stretches == old @stretches + [stretch] and @end == stretch.span.until
  claim @start == old @start
  claim if (old self).has_vested_on_time(rules) { @has_vested_on_time(rules) }

  @end = stretch.span.until
  @total = stretch.after()
  if stretch.forfeits() { @kept_from = @stretches.size + 1 }
  if @vested_on is none { @vested_on = stretch.vesting_day(rules) }
  @stretches.push(stretch)
}

pub spec fn Ledger.has_vested_on_time(self, rules: Rules) -> Bool {
  every stretch in @stretches { vests_on_time(stretch, @vested_on, rules) }
}

// The stretch is fair, and has just what the record says about each of its days.
pub spec fn is_true_to(stretch: Stretch, periods: [Period], rules: Rules) -> Bool {
  is_fair(stretch, rules) and every day in stretch.span.from..stretch.span.until {
    facts_on(periods, day) == stretch.facts
  }
}

// A gap is judged whole, from the day after one on record up to the next such day, or to `end`.
pub spec fn is_judged_whole(gap: Stretch, periods: [Period], end: Int, rules: Rules) -> Bool {
  has_ended = gap.span.until < end
  is_ruled_gap(gap, has_ended, rules.in_force(gap.span.from))
    and not facts_on(periods, gap.span.from - 1).is_empty()
    and if has_ended { not facts_on(periods, gap.span.until).is_empty() }
}

// Counts the service on every day before `until`.
pub fn ledger_of(periods: [Period], rules: Rules, until: Day) -> Ledger {
  claim result.end == until
  claim result.has_vested_on_time(rules)
  claim every day in dawn..result.start { facts_on(periods, day).is_empty() }
  claim every stretch in result.stretches { is_true_to(stretch, periods, rules) }
  claim every stretch in result.stretches {
    if stretch.facts.is_empty() {
      is_judged_whole(stretch, periods, until, rules)
    } else {
      keeps_the_limits(stretch, periods, rules)
    }
  }

  runs = cut(periods, until)
  proof no_run_ends_later(runs, periods, until)
  prove every i in 1..runs.size { (runs[i].span.until < until) == (i + 1 < runs.size) }

  // An amendment that hasn't begun can't bear on the count, since it isn't even passed in.
  post(runs, rules.before(until))
}

fn post(runs: [Run], rules: Rules) -> Ledger {
  proved require are_joined(runs)
  claim result.end == end_of(runs, runs.size)
  claim result.has_vested_on_time(rules)
  claim result.start == dawn or (runs[0].facts.is_empty() and result.start == runs[0].span.until)
  claim every stretch in result.stretches { is_fair(stretch, rules) and is_in_a_run(stretch, runs) }

  claim every stretch in result.stretches { is_ruled_by(stretch, runs, rules) }

  // The time before the first period isn't a gap.
  first = if runs.size > 0 and runs[0].facts.is_empty() { 1 } else { 0 }
  start = if first == 1 { runs[0].span.until } else { dawn }
  var ledger = Ledger { start, end: start }
  for index in first..runs.size {
    invariant ledger.has_vested_on_time(rules)
    invariant ledger.start == start and ledger.end == end_of(runs, index)
    invariant every stretch in ledger.stretches {
      is_fair(stretch, rules) and is_in_a_run(stretch, runs)
    }

    invariant every stretch in ledger.stretches { is_ruled_by(stretch, runs, rules) }

    run = runs[index]
    if run.facts.is_empty() {
      has_ended = index + 1 < runs.size
      ledger.add(gap_stretch(run.span, has_ended, ledger.total, ledger.is_vested(), rules), rules)
      continue
    }

    while ledger.end < run.span.until {
      invariant ledger.has_vested_on_time(rules)
      invariant every stretch in ledger.stretches {
        is_fair(stretch, rules) and is_in_a_run(stretch, runs)
      }

      invariant every stretch in ledger.stretches { is_ruled_by(stretch, runs, rules) }

      next =
        recorded_stretch(runs[..index + 1], ledger.end, ledger.total, ledger.is_vested(), rules)
      ledger.add(next, rules)
    }
  }

  ledger
}

spec fn end_of(runs: [Run], count: Int) -> Int {
  if count == 0 { dawn } else { runs[count - 1].span.until }
}

spec fn are_joined(runs: [Run]) -> Bool {
  every i in 0..runs.size { runs[i].span.from == end_of(runs, i) }
}

spec fn is_in_a_run(stretch: Stretch, runs: [Run]) -> Bool {
  any run in runs { run.span.covers(stretch.span) and run.facts == stretch.facts }
}

// A gap is one whole run, and any other stretch keeps the limits in the history that was cut.
spec fn is_ruled_by(stretch: Stretch, runs: [Run], rules: Rules) -> Bool {
  if stretch.facts.is_empty() {
    any i in 1..runs.size {
      runs[i].span == stretch.span
        and runs[i].facts.is_empty()
        and is_ruled_gap(stretch, i + 1 < runs.size, rules.in_force(stretch.span.from))
    }
  } else {
    every periods: List<Period> {
      if is_cut(runs, periods, end_of(runs, runs.size)) {
        keeps_the_limits(stretch, periods, rules)
      }
    }
  }
}

// Counted to any day before an amendment begins, it changes no total, stretch or vesting.
pub proof fn amendments_wait_for_their_day(
  periods: [Period],
  rules: Rules,
  amendment: Amendment,
  until: Day,
) {
  require not rules.has_amendment_from(amendment.from) and until <= amendment.from
  claim ledger_of(periods, rules.adding(amendment), until) == ledger_of(periods, rules, until)

  prove rules.adding(amendment).before(until) == rules.before(until)
}
