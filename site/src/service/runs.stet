// Cuts a history into runs: the longest spans in which the record says the same about every day.
//
// All credit is worked out from the runs, and never from the periods. There is only one way to cut
// a history, so where one period happens to end and the next to begin can't affect anything.
import ./days { Day, Span, dawn, end_of_time }
import ./periods { Fact, Period, facts_on }

// A run with no facts is time that the record says nothing about.
pub data Run { span: Span, facts: List<Fact> }

// The runs cover every day before `until`, in order, and each differs from the one before it.
pub spec fn is_cut(runs: [Run], periods: [Period], until: Int) -> Bool {
  if runs.is_empty() { return until == dawn }

  runs[0].span.from == dawn
    and runs[runs.size - 1].span.until == until
    and every i in 1..runs.size {
      runs[i - 1].span.until == runs[i].span.from and runs[i - 1].facts != runs[i].facts
    }
    and every run in runs {
      every day in run.span.from..run.span.until { facts_on(periods, day) == run.facts }
    }
}

pub fn cut(periods: [Period], until: Day) -> List<Run> {
  claim is_cut(result, periods, until)

  var runs = List<Run>(), from: Day = dawn
  while from < until {
    invariant from <= until and is_cut(runs, periods, from)

    facts = facts_on(periods, from)
    next = next_edge(periods, from, until)
    if runs.last() is some(last) and last.facts == facts {
      runs[runs.size - 1].span.until = next
    } else {
      runs.push(Run { span: Span { from, until: next }, facts })
    }

    from = next
  }

  runs
}

// Returns the first day after `from` on which a period begins or has ended, or else `limit`.
fn next_edge(periods: [Period], from: Day, limit: Day) -> Day {
  require from < limit
  claim from < result <= limit
  claim every day in from..result { facts_on(periods, day) == facts_on(periods, from) }

  var edge = limit
  for index, period in periods {
    // No period that has been seen begins or ends before the edge, so each has all its days or
    // none.
    invariant every seen in periods[..index] {
      not (from < seen.span.from < edge) and not (from < seen.span.until < edge)
    }

    if from < period.span.from < edge { edge = period.span.from }
    if from < period.span.until < edge { edge = period.span.until }
  }

  prove every day in from..edge { facts_on(periods, day) == facts_on(periods, from) } by {
    filter_same(periods, period => period.span.has(day), period => period.span.has(from))
  }

  edge
}

// Returns the position of the run that has the day.
pub spec fn run_with(runs: [Run], day: Int) -> Int {
  claim every periods: List<Period> {
    if is_cut(runs, periods, end_of_time) and dawn <= day < end_of_time {
      0 <= result < runs.size and runs[result].span.has(day)
    }
  }

  runs.find_where(run => day < run.span.until) else 0
}

pub proof fn no_run_ends_later(runs: [Run], periods: [Period], until: Int) {
  require is_cut(runs, periods, until)
  claim every run in runs { run.span.until <= until }

  if runs.size > 0 {
    no_run_ends_later(runs[..runs.size - 1], periods, runs[runs.size - 1].span.from)
  }
}

// Two histories that agree about every day are cut in the same way.
pub proof fn cut_is_unique(a: [Period], b: [Period], until: Day) {
  require every day: Int { facts_on(a, day) == facts_on(b, day) }
  claim cut(a, until) == cut(b, until)

  same_runs(cut(a, until), cut(b, until), a, until)
}

// The last runs have to be the same, and what comes before them is a shorter cut.
proof fn same_runs(x: [Run], y: [Run], periods: [Period], until: Int) {
  require is_cut(x, periods, until) and is_cut(y, periods, until)
  claim x == y

  if x.size > 0 and y.size > 0 {
    prove x[x.size - 1] == y[y.size - 1]
    same_runs(x[..x.size - 1], y[..y.size - 1], periods, x[x.size - 1].span.from)
  }
}
