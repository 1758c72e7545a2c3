import ../service/days { date_of }
import ../service/fixtures { amended, day }
import ../service/rules { usual_rules, usual_set }

fn needing(percent: Int) -> RuleSet { RuleSet { ..usual_set(), whole_day_percent: percent } }

test "an amendment needs a first day that's in range, and is its own" {
  rules = with_amendment(
    amended("2023-01-01", needing(75)),
    none,
    time.Date.parse("2030-01-01"),
    needing(80),
  )
  was = each(none, some(rules.amendments[1]))
  (first, refusal) = each(
    ("2023-01-01", Refusal.day_taken),
    ("", Refusal.no_first_day),
    ("1899-12-31", Refusal.year_out_of_range),
    ("2200-01-01", Refusal.year_out_of_range),
  )
  _ = with_amendment(rules, was, time.Date.parse(first), needing(60)) catch reason {
    expect reason == refusal
    return
  }

  panic("it should be refused")
}

test "an amendment that was corrected, redated or removed since it was seen can't be changed" {
  seen = Amendment { from: day("2023-01-01"), rules: needing(75) }
  now = each(amended("2023-01-01", needing(76)), amended("2023-01-02", needing(75)), usual_rules())
  expect with_amendment(now, seen, date_of(seen.from), needing(80)) fails Refusal.outdated
  expect without_amendment(now, seen) fails Refusal.outdated
}

// A few days, so that they're often taken.
type Date = Int where 0 <= it <= 4
type Step = add(Date) | correct(u8, Date) | remove(u8)
type Steps = List<Step> where it.size <= 20

test "after any run of changes, each day has the set that was last saved for the latest day before" (
  steps: Steps,
) {
  var rules = usual_rules(), percents: [Int?; 5] = [none; 5]
  for index, step in steps {
    was = match step {
      :add(_) => none
      :correct(which, _) | :remove(which) =>
        some(rules.amendments.get(Int(which) % max(rules.amendments.size, 1)) else continue)
    }

    if step is :add(from) | :correct(_, from) {
      is_taken = percents[from] is not none and was?.from != Int(from)
      rules = with_amendment(rules, was, date_of(from), needing(index + 1)) catch refusal {
        expect is_taken and refusal is :day_taken
        continue
      }

      expect not is_taken
      if was is some(earlier) { percents[earlier.from] = none }
      percents[from] = index + 1
    } else if was is some(earlier) {
      rules = without_amendment(rules, earlier)
      percents[earlier.from] = none
    }

    for on in 0..5 {
      expect rules.in_force(on) == needing(percents[..on + 1].filter_map(it => it).last() else 50)
    }
  }
}
