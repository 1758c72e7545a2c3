// A slow count of service, a day at a time. It shares no code with the ledger, which is compared
// with it on small, crowded histories.
import ./days { Span, end_of_time }
import ./fixtures { unamended }
import ./ledger { Ledger, ledger_of }
import ./periods { Fact, Period, Reason, split }
import ./rules { Amendment, Counts, Forfeiture, LeaveRule, Overlap, RuleSet, Rules }

// Few choices, so that periods often meet, overlap and disagree.
pub type Small = Int where 0 <= it <= 11
pub type Pick = Int where 0 <= it <= 2
pub type Sort = work | more_work | leave | transfer

pub data Entry {
  sort: Sort,
  source: Pick,
  choice: Pick,
  reason: Reason,
  start: Small,
  length: Pick,
  is_late: Bool,
}

// Some steps of the grid, or a day less, so that a limit falls on either side of a period's edge.
pub data Stride { steps: Pick, is_short: Bool }

pub data LeaveChoice { counts: Counts, limit: Stride? }

pub data Choices {
  overlap: Overlap,
  forfeiture: Forfeiture,
  transfers: Counts,
  // A fund may have no rule for some kind of leave.
  leave: [LeaveChoice?; 5],
  bridge: Stride,
  slack: Pick,
  threshold: Small,
  vesting: Pick,
  query_gap: Stride,
  query_load: Small,
}

// Histories are on a grid of this many days, so that they can last long enough to vest.
const step = 73
pub const last_day = 16 * step

// Most are just at, or just past, what some jobs add up to.
const thresholds = [50, 25, 75, 100, 51, 26, 76, 49, 24, 74, 99, 1]

fn Stride.days(self) -> Int { max(0, @steps * step - Int(@is_short)) }

fn Entry.fact(self) -> Fact {
  share = [2500, 5000, 10_000][@choice]
  match @sort {
    :work | :more_work => :work(@source, share)
    :leave => :leave(@source, @reason)
    :transfer => :transfer("Fund {@source}", share)
  }
}

pub fn history(entries: [Entry]) -> List<Period> {
  entries.map(entry => {
    from = entry.start * step + if entry.is_late { 1 } else { 0 }
    Period {
      span: Span { from, until: (entry.start + 1 + entry.length) * step },
      fact: entry.fact(),
    }
  })
}

// A crowded history seldom has a gap after years of service. In a career, each job follows the one
// before it or overlaps its end, each leave is from the latest job, and the last may still go on.
pub data Career { entries: List<Entry>, goes_on: Bool } where entries.size <= 7

pub fn Career.periods(self) -> List<Period> {
  var periods = List<Period>(), end = 0, employer = 0
  for entry in @entries {
    if entry.sort is :leave {
      from = max(0, end - (1 + entry.start % 4) * step) + Int(entry.is_late)
      span = Span { from, until: from + (1 + entry.length) * step }
      periods.push(Period { span, fact: :leave(employer, entry.reason) })
      continue
    }

    from = max(0, end + [0, 1, 2, 5, -1, -5, 3, 4, 10, -2, 1, 6][entry.start] * step)
    until = from + [5, 10, 2][entry.length] * step
    periods.push(Period {
      span: Span { from: from + Int(entry.is_late), until },
      fact: entry.fact(),
    })

    (end, employer) = (max(end, until), entry.source)
  }

  if @goes_on and not periods.is_empty() { periods[periods.size - 1].span.until = end_of_time }
  periods
}

// Returns a day that's well past the last on which a period begins or ends.
pub fn horizon_of(periods: [Period]) -> Int {
  edges = periods.map(it => if it.span.until == end_of_time { it.span.from } else { it.span.until })
  (edges.max() else 0) + 6 * step
}

pub fn Choices.rules(self) -> Rules {
  Rules {
    ..unamended(@rule_set()),
    query_gap_days: @query_gap.days(),
    query_percent: [150, 100, 125, 175, 200, 250, 149, 124, 174, 199, 299, 300][@query_load],
  }
}

fn Choices.rule_set(self) -> RuleSet {
  leave = Reason.all.filter_map(reason => {
    choice = try @leave[Int(reason)]
    LeaveRule { reason, counts: choice.counts, limit: choice.limit.map(it => it.days()) }
  })

  RuleSet {
    whole_day_percent: thresholds[@threshold],
    overlap: @overlap,
    forfeiture: @forfeiture,
    transfers: @transfers,
    leave: leave.reversed(),
    bridge_days: @bridge.days(),
    break_days: @bridge.days() + max(1, @slack * step),
    vesting_years: 1 + @vesting,
  }
}

// An amendment begins on a step of the grid, or a day to either side of it.
type Step = Int where 0 <= it <= 24
pub data Amending { when: Step, shift: Pick, choices: Choices }
pub data Fund { original: Choices, amendings: List<Amending> } where amendings.size <= 4

pub fn Amending.day(self) -> Int { @when * step + @shift - 1 }

pub fn Fund.rules(self) -> Rules {
  by_day = Map.of(@amendings, it => (it.day(), it.choices.rule_set()))
  amendments = by_day.map((from, rules) => Amendment { from, rules }).sorted_by(it => it.from)
  Rules { ..@original.rules(), amendments }
}

pub fn set_on(day: Int, rules: Rules) -> RuleSet {
  rules.amendments.filter(it => it.from <= day).max_by(it => it.from)?.rules
    else rules.original.value
}

pub data Count { eligibility: Int, benefit: Int, vested_on: Int? }

fn count_in(ledger: Ledger) -> Count {
  Count {
    eligibility: ledger.total.eligibility,
    benefit: ledger.total.benefit,
    vested_on: ledger.vested_on.map(day => Int(day)),
  }
}

// Returns the count at the end of each day, from day 0.
pub fn count_by_day(periods: [Period], all_rules: Rules, last: Int = last_day) -> List<Count> {
  var totals = List<Count>(), eligibility = 0, benefit = 0, vested_on: Int? = none
  var has_begun = false, days_away = 0, days_on_leave = [0; 5]
  var gap_rules = all_rules.original.value
  for day in 0..=last {
    rules = set_on(day, all_rules)
    facts = periods.filter(it => it.span.from <= day < it.span.until).map(it => it.fact)
    for i in 0..5 {
      is_on_leave = facts.any(fact => fact is :leave(_, reason) and Int(reason) == i)
      days_on_leave[i] = if is_on_leave { days_on_leave[i] + 1 } else { 0 }
    }

    if not facts.is_empty() {
      if days_away <= gap_rules.bridge_days { eligibility += days_away * 10_000 }
      (has_begun, days_away) = (true, 0)
      earned = earned_on(facts, days_on_leave, rules)
      (eligibility, benefit) = (eligibility + earned.0, benefit + earned.1)
      if vested_on is none and eligibility >= rules.vesting_years * 3_650_000 { vested_on = day }
    } else if has_begun {
      if days_away == 0 { gap_rules = rules }
      days_away += 1
      if vested_on is none and is_lost(days_away, eligibility, gap_rules) {
        (eligibility, benefit) = (0, 0)
      }
    }

    totals.push(Count { eligibility, benefit, vested_on })
  }

  totals
}

fn is_lost(days_away: Int, eligibility: Int, rules: RuleSet) -> Bool {
  if days_away < rules.break_days { return false }
  rules.forfeiture is :forfeited
    or (rules.forfeiture is :parity and days_away * 10_000 >= eligibility)
}

fn earned_on(facts: [Fact], days_on_leave: [Int], rules: RuleSet) -> (Int, Int) {
  var eligible = 0, shares: List<Int> = [0]
  for source in 0..3 {
    var job: Int? = none, bought: Int? = none, counts = Counts.both
    for fact in facts {
      match fact {
        :work(employer, share) if employer == source => job = min(job else share, share)
        :transfer(fund, share) if fund == "Fund {source}" => bought = min(bought else share, share)
        :leave(employer, reason) if employer == source => {
          rule = rules.leave.first_where(it => it.reason == reason)
            else LeaveRule { reason, counts: :nothing }
          if rule.limit is some(limit) and days_on_leave[Int(reason)] > limit { counts = :nothing }
          if Int(rule.counts) < Int(counts) { counts = rule.counts }
        }
        else => {}
      }
    }

    if job is some(share) and counts is not :nothing { eligible += share }
    if job is some(share) and counts is :both { shares.push(share) }
    if bought is not none and rules.transfers is not :nothing { eligible += 10_000 }
    if bought is some(share) and rules.transfers is :both { shares.push(share) }
  }

  benefit = if rules.overlap is :add_up { shares.sum() } else { shares.sorted().last() else 0 }
  (if eligible >= rules.whole_day_percent * 100 { 10_000 } else { eligible }, min(benefit, 10_000))
}

test "the ledger agrees with a count made a day at a time" (entries: List<Entry>, fund: Fund) {
  (periods, rules) = (history(entries), fund.rules())
  expected = count_by_day(periods, rules)
  for edge in 0..last_day by step {
    for day in [edge, edge + 1, edge + step - 1] {
      expect count_in(ledger_of(periods, rules, day + 1)) == expected[day]
    }
  }
}

test "a career's ledger agrees with a count of each day, on each side of every edge" (
  career: Career,
  fund: Fund,
) {
  (periods, rules) = (career.periods(), fund.rules())
  expected = count_by_day(periods, rules, last: horizon_of(periods) + step)
  for edge in step..horizon_of(periods) by step {
    for day in edge - 2..=edge + 1 {
      expect count_in(ledger_of(periods, rules, day + 1)) == expected[day]
    }
  }
}

test "the halves of a period can be entered in any order" (entries: List<Entry>, fund: Fund) {
  if entries.is_empty() { return }
  (periods, rules) = (history(entries), fund.rules())
  halves = split(periods, 0, periods[0].span.from + 30)
  shuffled = halves[1..].reversed() + halves[..1]
  expect ledger_of(shuffled, rules, last_day) == ledger_of(periods, rules, last_day)
}

fn stingier(rules: RuleSet) -> RuleSet {
  var stingy = RuleSet { ..rules, overlap: :largest }
  if stingy.transfers is :both { stingy.transfers = :eligibility }
  for edit rule in stingy.leave {
    if rule.counts is :both { rule.counts = :eligibility }
  }

  stingy
}

test "the benefit's rules never change eligibility" (
  entries: List<Entry>,
  career: Career,
  fund: Fund,
) {
  rules = fund.rules()
  stingy = Rules {
    ..unamended(stingier(rules.original.value)),
    amendments: rules.amendments.map(it => Amendment { ..it, rules: stingier(it.rules) }),
  }

  for (periods, until) in [
    (history(entries), last_day),
    (career.periods(), horizon_of(career.periods())),
  ] {
    expect ledger_of(periods, stingy, until).total.eligibility
      == ledger_of(periods, rules, until).total.eligibility
  }
}
