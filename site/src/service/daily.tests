import ./rules { usual_set }

// Returns the day's eligibility and benefit, in percent.
fn earned(facts: [Fact], rules: RuleSet = usual_set(), spent: [Reason] = []) -> (Int, Int) {
  rate = rate_of(facts, spent, rules)
  (rate.eligibility / 100, rate.benefit / 100)
}

test "part time is a whole day of eligibility from the threshold up" {
  expect earned([:work(1, 5000)]) == (100, 50)
  expect earned([:work(1, 4900)]) == (49, 49)
  expect earned([:work(1, 3000), :work(2, 2000)]) == (100, 50)
}

test "two small jobs that fall short of the threshold earn just their sum" {
  expect earned([:work(1, 3000), :work(2, 1900)]) == (49, 49)
  strict = RuleSet { ..usual_set(), whole_day_percent: 100 }
  expect earned([:work(1, 5000), :work(2, 4900)], rules: strict) == (99, 99)
  expect earned([:work(1, 5000), :work(2, 5000)], rules: strict) == (100, 100)
}

test "overlapping jobs earn a day at most" {
  expect earned([:work(1, 8000), :work(2, 6000)]) == (100, 100)
  expect earned([:work(1, 10_000), :transfer("Old", 10_000)]) == (100, 100)
  largest = RuleSet { ..usual_set(), overlap: :largest }
  expect earned([:work(1, 3000), :work(2, 4000)], rules: largest) == (100, 40)
}

test "two reports of one job count once, at the lower share" {
  expect earned([:work(1, 3000), :work(1, 3000)]) == (30, 30)
  expect earned([:work(1, 8000), :work(1, 6000)]) == (100, 60)
}

test "leave suspends only the job that it's from" {
  expect earned([:work(1, 6000), :leave(1, :study)]) == (0, 0)
  expect earned([:work(1, 6000), :leave(1, :parental)]) == (100, 0)
  expect earned([:work(1, 6000), :leave(1, :military)]) == (100, 60)
  expect earned([:work(1, 6000), :work(2, 2000), :leave(1, :study)]) == (20, 20)
}

test "leave earns nothing past its limit, or with no job behind it" {
  expect earned([:work(1, 6000), :leave(1, :parental)], spent: [:parental]) == (0, 0)
  expect earned([:leave(1, :military)]) == (0, 0)
}

test "of two reasons for one leave, the less generous counts" {
  expect earned([:work(1, 6000), :leave(1, :military), :leave(1, :parental)]) == (100, 0)
}

test "a transfer counts in full for eligibility, and by what it bought for the benefit" {
  expect earned([:transfer("Old", 2500)]) == (100, 25)
  expect earned([:transfer("Old", 2500)], rules: RuleSet { ..usual_set(), transfers: :eligibility })
    == (100, 0)
  expect earned([:transfer("Old", 2500)], rules: RuleSet { ..usual_set(), transfers: :nothing })
    == (0, 0)
}

test "taking a job with a new employer never costs credit" (
  facts: List<Fact>,
  share: Share,
  rules: RuleSet,
) {
  employer = 987_654
  if facts.any(fact => fact is :work(987_654, _)) { return }
  (before, after) =
    (rate_of(facts, [], rules), rate_of(facts + [:work(employer, share)], [], rules))
  expect after.eligibility >= before.eligibility and after.benefit >= before.benefit
}

test "reports that are all sent twice earn the same" (facts: List<Fact>, rules: RuleSet) {
  expect rate_of(facts + facts, [], rules) == rate_of(facts, [], rules)
}
