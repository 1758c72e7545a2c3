// Ends the reports that ran on past a last day, once that's accepted. The rule is in
// last_days.stet.
import ./days { Day, Span, dawn, end_of_time }
import ./last_days { is_disputed }
import ./periods { Fact, Period, count_on, facts_on, same_facts }

// Ends each report of `fact` that runs on into `from`, along with those that take over from it. One
// that only began later stays.
pub fn end_reports(periods: [Period], fact: Fact, from: Day) -> List<Period> {
  claim keeps_the_rest(periods, result, fact, from)
  claim if is_disputed(periods, fact, from) { loses_what_ran_on(periods, result, fact, from) }

  var rest = periods.list()
  for ended in 0..periods.count(period => period.reports(fact, from)) {
    invariant if is_disputed(periods, fact, from) {
      every day in from..end_of_time {
        count_on(rest, fact, day) == count_on(periods, fact, day) - ended
      }
    }

    end_one_report(edit rest, fact, from)
  }

  rest
}

// No day before `from` has changed, and nor has any other job or leave.
pub spec fn keeps_the_rest(before: [Period], after: [Period], fact: Fact, from: Day) -> Bool {
  after.filter(it => it.fact != fact) == before.filter(it => it.fact != fact)
    and every day in dawn..from { facts_on(after, day) == facts_on(before, day) }
}

// Each day from `from` on has lost just as many like reports as ran on into `from`.
pub spec fn loses_what_ran_on(before: [Period], after: [Period], fact: Fact, from: Day) -> Bool {
  every day in from..end_of_time {
    count_on(after, fact, day) == count_on(before, fact, day) - count_on(before, fact, from)
  }
}

// Takes one report's worth out of every day from `from` on. It ends a report that has that day,
// then one that has the day after that report's last, and so on.
fn end_one_report(edit periods: List<Period>, fact: Fact, from: Day) {
  spec goes_on = every later in from..end_of_time { count_on(old periods, fact, later) > 0 }
  claim keeps_the_rest(old periods, periods, fact, from)
  claim if goes_on {
    every later in from..end_of_time {
      count_on(periods, fact, later) == count_on(old periods, fact, later) - 1
    }
  }

  leading_on = reports_that_lead_on(periods, fact)
  var day = from, reference = ""
  while day < end_of_time {
    invariant from <= day and keeps_the_rest(old periods, periods, fact, from)
    invariant every later in from..end_of_time {
      count_on(periods, fact, later) == count_on(old periods, fact, later) - Int(later < day)
    }

    part = report_to_end(periods, fact, day, reference, leading_on) else return
    periods = stopped(periods, periods.find(part) else panic("it's one of the periods"), day)
    (day, reference) = (part.span.until, part.reference)
  }
}

// Chooses which of the like reports of `day` to end. `reference` is that of the one that was ended
// last, and is blank at first. Any choice gives the same credit, so this only decides whose dates
// and reference stay on record. The aim is to end the job that ran on, and leave a rehire whole.
fn report_to_end(
  periods: [Period],
  fact: Fact,
  day: Day,
  reference: Str,
  leading_on: [Period],
) -> Period? {
  periods.filter(it => it.reports(fact, day)).max_by(it => Likelihood {
    first_day: it.span.from,
    has_same_reference: it.reference == reference,
    begins_afresh: not continues_its_reference(it, periods),
    leads_on: leading_on.has(it),
    until: it.span.until,
  })
}

// How likely a report is to be the job that ran on. Each field only breaks a tie in those above it.
data Likelihood {
  // One that begins on this very day takes over from the last, and can go whole. Failing that, one
  // has to be cut short, and the one that began latest is taken to carry on.
  first_day: Day,
  // A split's parts share a reference. So can all the rows of a return, and so do all that have
  // none. That makes it only a hint, but unlike `split_id` it follows a return's rows too.
  has_same_reference: Bool,
  // Otherwise it's likelier the next part of some other job, such as a rehire that was split.
  begins_afresh: Bool,
  // The job that ran on has no last day, while a rehire may have one.
  leads_on: Bool,
  // The longer report leaves fewer choices to make.
  until: Day,
}

Likelihood is Ordered

// Returns the like reports that have no last day, or that lead to such a one through those that
// take over. Those with its own reference take over from a report, or else those that begin afresh.
fn reports_that_lead_on(periods: [Period], fact: Fact) -> List<Period> {
  alike = periods.filter(it => it.fact == fact).sorted_by(it => it.span.from)
  var leading = List<Period>()
  for period in reverse alike {
    meeting = alike.filter(it => it.span.from == period.span.until)
    own = meeting.filter(it => it.reference == period.reference)
    next = if own.is_empty() {
      meeting.filter(it => not continues_its_reference(it, alike))
    } else {
      own
    }

    if period.span.is_open() or next.any(it => leading.has(it)) { leading.push(period) }
  }

  leading
}

// Whether a like report with the same reference, or likewise with none, ends the day before.
fn continues_its_reference(report: Period, periods: [Period]) -> Bool {
  periods.any(
    it => it.fact == report.fact
      and it.reference == report.reference
      and it.span.until == report.span.from
  )
}

// Takes `from` and all later days out of the period at `index`.
fn stopped(periods: [Period], index: Size, from: Day) -> List<Period> {
  require index < periods.size and periods[index].span.has(from)
  spec fact = periods[index].fact
  claim keeps_the_rest(periods, result, fact, from)
  claim every day in from..end_of_time {
    count_on(result, fact, day)
      == count_on(periods, fact, day) - Int(day < periods[index].span.until)
  }

  whole = periods[index]
  rest = whole.without(Span { from, until: end_of_time })
  prove rest
    == if whole.span.from < from {
      [Period { ..whole, span: Span { from: whole.span.from, until: from } }]
    } else {
      []
    }

  prove periods == periods[..index] + [whole] + periods[index + 1..]
  prove every day in dawn..from {
    rest.filter(period => period.span.has(day)).map(period => period.fact)
      == [whole].filter(period => period.span.has(day)).map(period => period.fact)
  }

  prove every day in from..end_of_time { count_on(rest, fact, day) == 0 }
  periods[..index] + rest + periods[index + 1..]
}

// The rest of this file is only for the prover.

// Two records that agree about every day still do, once the same last day is accepted in both.
pub proof fn ends_the_same(x: [Period], y: [Period], fact: Fact, from: Day, day: Int) {
  require every other: Int { facts_on(x, other) == facts_on(y, other) }
  require is_disputed(y, fact, from)
  claim facts_on(end_reports(x, fact, from), day) == facts_on(end_reports(y, fact, from), day)

  (a, b) = (end_reports(x, fact, from), end_reports(y, fact, from))
  prove every other: Fact {
    every when: Int { count_on(x, other, when) == count_on(y, other, when) }
  }

  prove every other: Fact { count_on(a, other, day) == count_on(b, other, day) } by {
    others_are_kept(a, fact, other, day)
    others_are_kept(b, fact, other, day)
    others_are_kept(x, fact, other, day)
    others_are_kept(y, fact, other, day)
  }

  same_facts(a, b, day)
}

// Ending one job or leave neither raises a dispute about another, nor hides one.
pub proof fn other_disputes_stay(periods: [Period], fact: Fact, from: Day, other: Fact, end: Day) {
  require other != fact
  claim is_disputed(end_reports(periods, fact, from), other, end)
    == is_disputed(periods, other, end)

  rest = end_reports(periods, fact, from)
  prove every day: Int { count_on(rest, other, day) == count_on(periods, other, day) } by {
    others_are_kept(rest, fact, other, day)
    others_are_kept(periods, fact, other, day)
  }
}

proof fn others_are_kept(periods: [Period], fact: Fact, other: Fact, day: Int) {
  claim if other != fact {
    count_on(periods.filter(it => it.fact != fact), other, day) == count_on(periods, other, day)
  }

  if periods.size > 0 {
    others_are_kept(periods[..periods.size - 1], fact, other, day)
  }
}
