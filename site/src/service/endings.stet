// A job or a leave that one report ends, while another like it goes on with no last day. Reports
// are alike if they have the same fact.
//
// A split ends one report and begins another on the next day. So what matters is how many like
// reports each day has, and never where one of them happens to stop.
import ./days { Day, Span, end_of_time }
import ./periods { Fact, Period }
import ./runs { Run }

// Returns the day after the latest end that no like report takes over from, unless the others have
// all ended by then too.
pub fn disputed_end(runs: [Run], fact: Fact) -> Day? {
  for index in reverse 1..runs.size {
    reports = runs[index].facts.count(it => it == fact)
    if reports == 0 { return none }
    if runs[index - 1].facts.count(it => it == fact) > reports { return runs[index].span.from }
  }

  none
}

// Ends each report of `fact` that runs on into `from`, along with those that take over from it. One
// that only began later stays.
pub fn end_reports(periods: [Period], fact: Fact, from: Day) -> List<Period> {
  var rest = periods.list()
  for _ in 0..periods.count(period => period.reports(fact, from)) {
    end_one_report(edit rest, fact, from)
  }

  rest
}

// Takes one report's worth out of every day from `from` on, following it across any splits.
fn end_one_report(edit periods: List<Period>, fact: Fact, from: Day) {
  var day = from, reference = ""
  while day < end_of_time {
    // A rehire may begin on the day of a split, but only the split's parts share a reference.
    part = periods
        .filter(period => period.reports(fact, day))
        .max_by(period => (period.span.from, period.reference == reference))
      else return
    index = periods.find(part) else panic("it's one of the periods")
    periods =
      periods[..index] + part.without(Span { from: day, until: end_of_time }) + periods[index + 1..]
    (day, reference) = (part.span.until, part.reference)
  }
}
