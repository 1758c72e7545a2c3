// What is on a member's record: periods of work, of unpaid leave, and of service transferred in.
import json { Json }
import ./days { Day, Span }

// A share of full time is in hundredths of a percent, so that no credit is ever rounded.
pub const full_time = 10_000
pub type Share = Int where 0 <= it <= full_time

pub type EmployerId = Int

pub table Reason | label: Str {
  parental       | "Parental"
  medical        | "Medical"
  military       | "Military"
  study          | "Study"
  personal       | "Personal"
}

// What a period says about each of its days.
pub type Fact =
  | work(employer: EmployerId, share: Share)
  | leave(employer: EmployerId, reason: Reason)
  | transfer(fund: Text, share: Share)

pub fn Fact.employer(self) -> EmployerId? {
  match self {
    :work(employer, _) | :leave(employer, _) => employer
    :transfer(_, _) => none
  }
}

// `reference` says where the report came from, such as a payroll return. The parts of a report that
// has been split share a `split_id`, which has no bearing on credit or findings.
pub data Period { span: Span, fact: Fact, reference: Text = "", split_id: Int? = none }
pub Period is Json

// Returns all that the record says about one day. It's sorted, so that the order in which the
// periods were entered makes no difference.
pub fn facts_on(periods: [Period], day: Int) -> List<Fact> {
  periods.filter(period => period.span.has(day)).map(period => period.fact).sorted_by(Fact.order)
}

// The same, for a spec that recurses. A proof's list may be longer than any that code can take.
pub spec fn spec_facts_on(periods: [Period], day: Int) -> List<Fact> {
  if periods.size <= Size.max_items() { facts_on(periods, day) } else { [] }
}

fn Fact.order(self) -> (Int, Int, Text, Int) {
  match self {
    :work(employer, share) => (0, employer, "", share)
    :leave(employer, reason) => (1, employer, "", Int(reason))
    :transfer(fund, share) => (2, 0, fund, share)
  }
}

// How many like reports the day has.
pub spec fn count_on(periods: [Period], fact: Fact, day: Int) -> Int {
  periods.count(period => period.reports(fact, day))
}

pub spec fn agree_on_every_day(a: [Period], b: [Period]) -> Bool {
  every day: Int { facts_on(a, day) == facts_on(b, day) }
}

// A day's facts are sorted, so they only depend on how often each is reported.
pub proof fn same_facts(a: [Period], b: [Period], day: Int) {
  require every fact: Fact {
    facts_on(a, day).count(it => it == fact) == facts_on(b, day).count(it => it == fact)
  }

  claim facts_on(a, day) == facts_on(b, day)

  (x, y) = (facts_on(a, day), facts_on(b, day))
  prove every fact: Fact { x.count_of(fact) == y.count_of(fact) }
}

// A day has one fact for each period that covers it, and no others.
pub proof fn days_have_their_periods(periods: [Period], fact: Fact, day: Int) {
  about count_on
  claim facts_on(periods, day).count(it => it == fact) == count_on(periods, fact, day)

  // This spells the days out, so that a slip in `Span.has` can't pass.
  claim facts_on(periods, day).count(it => it == fact)
    == periods.count(it => it.fact == fact and it.span.from <= day and day < it.span.until)

  unsorted = periods.filter(period => period.span.has(day)).map(period => period.fact)
  prove unsorted.count(it => it == fact) == count_on(periods, fact, day)
  permutation_filter(facts_on(periods, day), unsorted, it => it == fact)
}

pub proof fn any_order_has_the_same_facts(a: [Period], b: [Period], day: Int) {
  require is_permutation(a, b)
  claim facts_on(a, day) == facts_on(b, day)

  prove every fact: Fact {
    facts_on(a, day).count(it => it == fact) == facts_on(b, day).count(it => it == fact)
  } by {
    days_have_their_periods(a, fact, day)
    days_have_their_periods(b, fact, day)  // Both count the same periods.
  }

  same_facts(a, b, day)
}

pub fn Period.reports(self, fact: Fact, day: Int) -> Bool { @fact == fact and @span.has(day) }

// Leaves out one copy of `period`, if there's one.
pub fn all_but(periods: [Period], period: Period?) -> List<Period> {
  index = periods.find_where(it => it == period) else return copy periods
  periods[..index] + periods[index + 1..]
}

pub fn Period.can_split_at(self, day: Int) -> Bool { @span.from < day < @span.until }

// Cuts the period at `index` in two. The second part begins on `day`.
pub fn split(periods: [Period], index: Size, day: Day) -> List<Period> {
  require index < periods.size and periods[index].can_split_at(day)
  claim result.size == periods.size + 1
  claim every part in result { periods.any(it => it.fact == part.fact) }
  claim result[index].span.until == day and result[index + 1].span.from == day
  claim every other: Int { facts_on(result, other) == facts_on(periods, other) }

  whole = periods[index]
  before = Period { ..whole, span: Span { from: whole.span.from, until: day } }
  after = Period { ..whole, span: Span { from: day, until: whole.span.until } }
  periods[..index] + [before, after] + periods[index + 1..]
}

// Gives the period at `index` a `split_id` of its own, unless it has one.
pub fn marked_for_split(periods: [Period], index: Size) -> List<Period> {
  require index < periods.size
  claim result.size == periods.size
  claim every i in 0..periods.size {
    result[i].span == periods[i].span and result[i].fact == periods[i].fact
  }

  claim agree_on_every_day(result, periods)

  unused = (periods.filter_map(period => period.split_id).max() else 0) + 1
  whole = Period { ..periods[index], split_id: periods[index].split_id else unused }
  periods[..index] + [whole] + periods[index + 1..]
}

// Returns the days of each report of `fact`. The parts of a split count as one where they still
// meet.
pub fn reported_spans(periods: [Period], fact: Fact) -> List<Span> {
  var reports = List<Period>()
  for period in periods.filter(it => it.fact == fact).sorted_by(it => it.span.from) {
    if period.split_id is some(id)
        and reports.find_where(it => it.split_id == id and it.span.until == period.span.from)
          is some(index) {
      reports[index].span.until = period.span.until
    } else {
      reports.push(period)
    }
  }

  reports.map(report => report.span)
}

// Returns what's left of a period once the days in `hole` are taken out of it.
pub fn Period.without(self, hole: Span) -> List<Period> {
  claim every rest in result { rest.fact == @fact }
  claim every day: Int {
    result.count(rest => rest.span.has(day))
      == if @span.has(day) and not hole.has(day) { 1 } else { 0 }
  }

  var rest = List<Period>()
  if @span.from < hole.from {
    rest.push(Period {
      ..self,
      span: Span { from: @span.from, until: min(@span.until, hole.from) },
    })
  }

  if hole.until < @span.until {
    rest.push(Period {
      ..self,
      span: Span { from: max(@span.from, hole.until), until: @span.until },
    })
  }

  rest
}
