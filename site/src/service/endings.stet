// A job or a leave that one report ends, while another like it goes on with no last day. Reports
// are alike if they have the same fact.
//
// A split ends one report and begins another on the next day. So what matters is how many like
// reports each day has, and never where one of them happens to stop.
import ./days { Day }
import ./periods { Fact }
import ./runs { Run }

// Returns the day after the latest end that no like report takes over from, unless the others have
// all ended by then too.
pub fn disputed_end(runs: [Run], fact: Fact) -> Day? {
  for index in reverse 1..runs.size {
    reports = runs[index].facts.count(it => it == fact)
    if reports == 0 { return none }
    if runs[index - 1].facts.count(it => it == fact) > reports { return runs[index].span.from }
  }

  none
}
