// Answering a finding by choosing between the reports of one employer or fund.
import ./days { Span }
import ./findings { Finding, are_rivals }
import ./periods { Fact, Period, count_on }

// Settles a finding in favor of one fact, by taking the finding's days out of the reports against
// it.
pub fn settle(periods: [Period], finding: Finding, accepted: Fact) -> List<Period> {
  claim every rest in result { periods.any(it => it.fact == rest.fact) }
  claim if finding.concern.is_a_choice() and finding.concern.involves(accepted) {
    is_settled(periods, result, finding.span, accepted)
  }

  var settled = List<Period>()
  for index, period in periods {
    invariant if finding.concern.is_a_choice() and finding.concern.involves(accepted) {
      is_settled(periods[..index], settled, finding.span, accepted)
    }

    is_overruled = finding.concern.involves(period.fact) and period.fact != accepted
    rest = if is_overruled { period.without(finding.span) } else { [period] }

    prove if finding.concern.is_a_choice() and finding.concern.involves(accepted) {
      is_settled([period], rest, finding.span, accepted)
    }

    settled.append(rest)
  }

  settled
}

// The period is one of those that the finding's review lets the clerk choose between.
pub spec fn is_offered(period: Period, finding: Finding, periods: [Period]) -> Bool {
  finding.concern.is_a_choice() and finding.evidence(periods).has(period)
}

// The rivals of the accepted fact have lost just the days in `span`, and no other period is
// touched.
pub spec fn is_settled(before: [Period], after: [Period], span: Span, accepted: Fact) -> Bool {
  after.filter(it => not are_rivals(it.fact, accepted))
      == before.filter(it => not are_rivals(it.fact, accepted))
    and every fact: Fact {
      every day: Int {
        is_overruled = are_rivals(fact, accepted) and span.from <= day < span.until
        count_on(after, fact, day) == if is_overruled { 0 } else { count_on(before, fact, day) }
      }
    }
}

// Each day that was in dispute has the accepted report, so settling can't open a gap.
pub spec fn leaves_no_day_bare(after: [Period], span: Span, accepted: Fact) -> Bool {
  every day in span.from..span.until { count_on(after, accepted, day) > 0 }
}
