// A slow count of service, a day at a time. It shares no code with the ledger, which is compared
// with it on small, crowded histories.
import ./days { Span }
import ./ledger { ledger_of }
import ./periods { Fact, Period, Reason, split }
import ./rules { Counts, Forfeiture, LeaveRule, Overlap, Rules, usual_rules }

// Few choices, so that periods often meet, overlap and disagree.
pub type Small = Int where 0 <= it <= 11
pub type Pick = Int where 0 <= it <= 2
pub type Sort = work | more_work | leave | transfer

pub data Entry { sort: Sort, source: Pick, choice: Pick, start: Small, length: Pick, is_late: Bool }

pub data Choices {
  overlap: Overlap,
  forfeiture: Forfeiture,
  transfers: Counts,
  leave: [Counts; 3],
  limit: Pick?,
  bridge: Pick,
  slack: Pick,
}

// Histories are on a grid of this many days, so that they can last long enough to vest.
const step = 73
pub const last_day = 16 * step

pub fn history(entries: [Entry]) -> List<Period> {
  entries.map(entry => {
    share = [2500, 5000, 10_000][entry.choice]
    fact: Fact = match entry.sort {
      :work | :more_work => :work(entry.source, share)
      :leave => :leave(entry.source, Reason.all[entry.choice])
      :transfer => :transfer("Fund {entry.source}", share)
    }

    from = entry.start * step + if entry.is_late { 1 } else { 0 }
    Period { span: Span { from, until: (entry.start + 1 + entry.length) * step }, fact }
  })
}

pub fn Choices.rules(self) -> Rules {
  limit = @limit.map(steps => steps * step)
  Rules {
    ..usual_rules(),
    overlap: @overlap,
    forfeiture: @forfeiture,
    transfers: @transfers,
    leave: List.filled_by(3, i => LeaveRule { reason: Reason.all[i], counts: @leave[i], limit }),
    bridge_days: @bridge * step,
    break_days: @bridge * step + max(1, @slack * step),
    vesting_years: 1,
  }
}

// Returns the eligibility and the benefit service at the end of each day, from day 0.
pub fn count_by_day(periods: [Period], rules: Rules) -> List<(Int, Int)> {
  var totals = List<(Int, Int)>(), eligibility = 0, benefit = 0
  var has_begun = false, days_away = 0, days_on_leave = [0; 3]
  for day in 0..=last_day {
    facts = periods.filter(it => it.span.from <= day < it.span.until).map(it => it.fact)
    for i in 0..3 {
      is_on_leave = facts.any(fact => fact is :leave(_, reason) and Int(reason) == i)
      days_on_leave[i] = if is_on_leave { days_on_leave[i] + 1 } else { 0 }
    }

    if not facts.is_empty() {
      if days_away <= rules.bridge_days { eligibility += days_away * 10_000 }
      (has_begun, days_away) = (true, 0)
      earned = earned_on(facts, days_on_leave, rules)
      (eligibility, benefit) = (eligibility + earned.0, benefit + earned.1)
    } else if has_begun {
      days_away += 1
      if is_lost(days_away, eligibility, rules) { (eligibility, benefit) = (0, 0) }
    }

    totals.push((eligibility, benefit))
  }

  totals
}

fn is_lost(days_away: Int, eligibility: Int, rules: Rules) -> Bool {
  if days_away < rules.break_days or eligibility >= rules.vesting_years * 3_650_000 { return false }
  rules.forfeiture is :forfeited
    or (rules.forfeiture is :parity and days_away * 10_000 >= eligibility)
}

fn earned_on(facts: [Fact], days_on_leave: [Int], rules: Rules) -> (Int, Int) {
  var eligible = 0, shares: List<Int> = [0]
  for source in 0..3 {
    var job: Int? = none, bought: Int? = none, counts = Counts.both
    for fact in facts {
      match fact {
        :work(employer, share) if employer == source => job = min(job else share, share)
        :transfer(fund, share) if fund == "Fund {source}" => bought = min(bought else share, share)
        :leave(employer, reason) if employer == source => {
          rule = rules.leave[Int(reason)]
          if days_on_leave[Int(reason)] > (rule.limit else last_day + 1) { counts = :nothing }
          if Int(rule.counts) < Int(counts) { counts = rule.counts }
        }
        else => {}
      }
    }

    if job is some(share) and counts is not :nothing { eligible += share }
    if job is some(share) and counts is :both { shares.push(share) }
    if bought is not none and rules.transfers is not :nothing { eligible += 10_000 }
    if bought is some(share) and rules.transfers is :both { shares.push(share) }
  }

  benefit = if rules.overlap is :add_up { shares.sum() } else { shares.sorted().last() else 0 }
  (if eligible >= rules.whole_day_percent * 100 { 10_000 } else { eligible }, min(benefit, 10_000))
}

test "the ledger agrees with a count made a day at a time" (
  entries: List<Entry>,
  choices: Choices,
) {
  (periods, rules) = (history(entries), choices.rules())
  expected = count_by_day(periods, rules)
  for edge in 0..last_day by step {
    for day in [edge, edge + 1, edge + step - 1] {
      total = ledger_of(periods, rules, day + 1).total
      expect (total.eligibility, total.benefit) == expected[day]
    }
  }
}

test "the halves of a period can be entered in any order" (entries: List<Entry>, choices: Choices) {
  if entries.is_empty() { return }
  (periods, rules) = (history(entries), choices.rules())
  halves = split(periods, 0, periods[0].span.from + 30)
  shuffled = halves[1..].reversed() + halves[..1]
  expect ledger_of(shuffled, rules, last_day) == ledger_of(periods, rules, last_day)
}

test "the benefit's rules never change eligibility" (entries: List<Entry>, choices: Choices) {
  rules = choices.rules()
  var stingy = Rules { ..rules, overlap: :largest }
  if stingy.transfers is :both { stingy.transfers = :eligibility }
  for edit rule in stingy.leave {
    if rule.counts is :both { rule.counts = :eligibility }
  }

  periods = history(entries)
  expect ledger_of(periods, stingy, last_day).total.eligibility
    == ledger_of(periods, rules, last_day).total.eligibility
}
