// Proofs that records which say the same about every day have the same ledger and findings. So
// neither depends on the order of the periods, or on where they've been split.
import ./days { Day, end_of_time }
import ./endings { end_reports, ends_the_same }
import ./findings { Finding, findings_of }
import ./last_days { accept_last_day, found_ends_are_disputed }
import ./ledger { ledger_of }
import ./periods { Period, agree_on_every_day, any_order_has_the_same_facts, facts_on, split }
import ./rules { Rules }
import ./runs { cut_is_unique }

// Only what's said of each day matters, and not which periods say it.
pub proof fn agreeing_records_count_alike(a: [Period], b: [Period], rules: Rules, until: Day) {
  require agree_on_every_day(a, b)
  claim ledger_of(a, rules, until) == ledger_of(b, rules, until)
  claim findings_of(a, rules) == findings_of(b, rules)

  cut_is_unique(a, b, until)
  cut_is_unique(a, b, end_of_time)
}

// The order in which the periods were entered changes no total, stretch or finding.
pub proof fn order_changes_nothing(a: [Period], b: [Period], rules: Rules, until: Day) {
  require is_permutation(a, b)
  claim ledger_of(a, rules, until) == ledger_of(b, rules, until)
  claim findings_of(a, rules) == findings_of(b, rules)

  prove every day: Int { facts_on(a, day) == facts_on(b, day) } by {
    any_order_has_the_same_facts(a, b, day)
  }

  agreeing_records_count_alike(a, b, rules, until)
}

// Splitting a period in two changes nothing: no total, no stretch and no forfeiture.
pub proof fn splitting_changes_nothing(
  periods: [Period],
  index: Size,
  day: Day,
  rules: Rules,
  until: Day,
) {
  require index < periods.size and periods[index].can_split_at(day)
  claim ledger_of(split(periods, index, day), rules, until) == ledger_of(periods, rules, until)

  cut_is_unique(split(periods, index, day), periods, until)
}

// Splitting a period neither raises a finding nor hides one.
pub proof fn splitting_finds_the_same(periods: [Period], index: Size, day: Day, rules: Rules) {
  require index < periods.size and periods[index].can_split_at(day)
  claim findings_of(split(periods, index, day), rules) == findings_of(periods, rules)

  cut_is_unique(split(periods, index, day), periods, end_of_time)
}

// Nor does it change any total or stretch once a last day has been accepted.
pub proof fn splitting_accepts_the_same(
  periods: [Period],
  index: Size,
  day: Day,
  finding: Finding,
  rules: Rules,
  until: Day,
) {
  require index < periods.size and periods[index].can_split_at(day)
  require findings_of(periods, rules).has(finding) and finding.concern is :ends_differ(_, _)
  claim ledger_of(accept_last_day(split(periods, index, day), finding), rules, until)
    == ledger_of(accept_last_day(periods, finding), rules, until)

  agreeing_records_accept_alike(split(periods, index, day), periods, finding, rules, until)
}

// The page's split also marks the parts, so this is about any record that agrees on every day.
pub proof fn agreeing_records_accept_alike(
  parts: [Period],
  periods: [Period],
  finding: Finding,
  rules: Rules,
  until: Day,
) {
  require agree_on_every_day(parts, periods)
  require findings_of(periods, rules).has(finding) and finding.concern is :ends_differ(_, _)
  claim ledger_of(accept_last_day(parts, finding), rules, until)
    == ledger_of(accept_last_day(periods, finding), rules, until)

  if finding.concern is :ends_differ(fact, _) {
    from = finding.span.from
    found_ends_are_disputed(periods, finding, rules)
    (a, b) = (end_reports(parts, fact, from), end_reports(periods, fact, from))
    prove every other: Int { facts_on(a, other) == facts_on(b, other) } by {
      ends_the_same(parts, periods, fact, from, other)
    }

    cut_is_unique(a, b, until)
  }
}
