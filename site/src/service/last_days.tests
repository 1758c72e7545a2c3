// The rule for a disputed end, against a slow model that pieces split reports together again.
import ./findings { Finding, findings_of }
import ./fixtures { day, span, work }
import ./ledger { ledger_of }
import ./periods { facts_on, marked_for_split, split }
import ./rules { usual_rules }

// A few days and a few facts, so that like reports often meet and overlap.
type Start = Int where 0 <= it <= 5
type Length = Int where 1 <= it <= 3
type Subject = job | same_job | fewer_hours | other_job | parental | medical

data Sketch { subject: Subject, start: Start, length: Length? }

fn history(sketches: [Sketch]) -> List<Period> {
  List.filled_by(sketches.size, index => {
    sketch = sketches[index]
    fact: Fact = match sketch.subject {
      :job | :same_job => :work(1, 10_000)
      :fewer_hours => :work(1, 6000)
      :other_job => :work(2, 10_000)
      :parental => :leave(1, :parental)
      :medical => :leave(1, :medical)
    }

    until = sketch.length.map(days => sketch.start + days) else end_of_time
    Period { span: Span { from: sketch.start, until }, fact, reference: "Return {index}" }
  })
}

// Each cut chooses one of the periods that can be split after its day.
fn split_up(periods: [Period], cuts: [(u8, Start)]) -> List<Period> {
  var parts = periods.list()
  for (choice, start) in cuts {
    whole = parts.filter(it => it.can_split_at(start + 1))
    if whole.is_empty() { continue }
    parts =
      split(parts, parts.find(whole[Int(choice) % whole.size]) else panic("it's there"), start + 1)
  }

  parts
}

// Joins each report to a like one that takes over from it on the next day.
fn joined(periods: [Period]) -> List<Period> {
  var whole = List<Period>()
  for period in periods.sorted_by(it => it.span.from) {
    if whole.find_where(it => it.fact == period.fact and it.span.until == period.span.from)
        is some(index) {
      whole[index].span.until = period.span.until
    } else {
      whole.push(period)
    }
  }

  whole
}

// Once periods may have been split anywhere, nothing says which of two overlapping reports is the
// one that ends. So this pieces them together from their days, and ends the one that began last.
fn pieced_together(periods: [Period]) -> List<Period> {
  var whole = List<Period>()
  for fact in Set.of(periods.map(it => it.fact)) {
    var going = List<Period>()
    for day in 0..10 {
      reports = periods.count(it => it.fact == fact and it.span.has(day))
      while going.size < reports {
        going.push(Period { span: Span { from: day, until: end_of_time }, fact })
      }

      while going.size > reports {
        from = going.pop()?.span.from else panic("there's one")
        whole.push(Period { span: Span { from, until: day }, fact })
      }
    }

    whole.append(going)
  }

  whole
}

// An end is asked about if like reports run on past it, and none of them has a last day.
fn modeled_findings(whole: [Period]) -> Set<Finding> {
  var findings = Set<Finding>()
  for ended in whole {
    from = ended.span.until
    run_on = whole.filter(it => it.fact == ended.fact and it.span.has(from))
    if run_on.is_empty() or not run_on.all(it => it.span.is_open()) { continue }
    findings.add(Finding {
      concern: :ends_differ(ended.fact, from - 1),
      span: Span { from, until: end_of_time },
    })
  }

  findings
}

fn ends_found(periods: [Period]) -> List<Finding> {
  findings_of(periods, usual_rules()).filter(it => it.concern is :ends_differ(_, _))
}

test "the worklist asks about just the ends that the model does, in the order that they fall" (
  sketches: List<Sketch>,
) {
  periods = history(sketches)
  (found, expected) = (ends_found(periods), modeled_findings(pieced_together(periods)))
  expect found.size == expected.size and Set.of(found) == expected
  for finding in modeled_findings(joined(periods)) { expect found.has(finding) }

  starts = findings_of(periods, usual_rules()).map(it => it.span.from)
  expect starts == starts.sorted()
}

test "reports that follow on, that both go on or both end, or that aren't alike raise nothing" {
  (goes_on, ends) = (work(1, 100, "2019-01-01", ""), work(1, 100, "2019-01-01", "2022-06-30"))
  takes_over = work(1, 100, "2022-07-01", "")
  records: [[Period]] = [
    [ends, takes_over],
    [goes_on, work(1, 100, "2021-01-01", "")],
    [ends, work(1, 100, "2019-01-01", "2023-12-31")],
    [goes_on, ends, takes_over],
    [work(1, 50, "2019-01-01", ""), work(2, 50, "2019-01-01", "2022-06-30")],
  ]
  for periods in records { expect findings_of(periods, usual_rules()).is_empty() }
}

test "one report can't take over from two, since that's just how a split record looks" {
  ends = work(1, 100, "2019-01-01", "2022-06-30")
  expect ends_found([ends, ends, work(1, 100, "2022-07-01", "")]).map(it => it.span)
    == [span("2022-07-01", "")]
}

test "accepting ends the reports that ran on, and no others, however they've been split" (
  sketches: List<Sketch>,
  cuts: List<(u8, Start)>,
) {
  periods = history(sketches)
  check_accepting(periods, split_up(periods, cuts))
}

// Generated records seldom have several like reports meeting on the very day of a split.
test "accepting ends just what ran on, for any four like reports in either order, with one split" {
  lengths: [Length?] = [1, 2, 3, none]
  shapes = List.filled_by(16, i => Sketch { subject: :job, start: i / 4, length: lengths[i % 4] })
  for code in 0..16 * 16 * 16 * 16 {
    picks = [code / 4096, code / 256 % 16, code / 16 % 16, code % 16]
    if picks != picks.sorted() and picks != picks.sorted().reversed() { continue }
    periods = history(picks.map(pick => shapes[pick]))
    if ends_found(periods).is_empty() { continue }
    for index, period in periods {
      for day in 1..6 {
        if period.can_split_at(day) { check_accepting(periods, split(periods, index, day)) }
      }
    }
  }
}

// `parts` is the same record as `periods`, once some of those have been split.
fn check_accepting(periods: [Period], parts: [Period]) {
  expect ends_found(parts) == ends_found(periods)

  as_reported = modeled_findings(joined(periods))
  for finding in ends_found(periods) {
    from = finding.span.from
    accepted = accept_last_day(parts, finding)
    whole = if as_reported.has(finding) { joined(periods) } else { pieced_together(periods) }
    expected = whole.flat_map(it => {
      has_run_on = finding.concern.involves(it.fact) and it.span.has(from)
      if has_run_on {
        [Period { ..it, span: Span { from: it.span.from, until: from } }]
      } else {
        [it]
      }
    })

    for day in 0..10 { expect facts_on(accepted, day) == facts_on(expected, day) }
    expect Set.of(ends_found(accepted)) == modeled_findings(pieced_together(expected))
    expect ends_found(accepted).all(it => it != finding and ends_found(periods).has(it))
    if not as_reported.has(finding) { continue }

    // A rehire keeps its own report, even if it begins on the day of a split.
    for rehire in periods.filter(it => it.span.from > from) {
      if periods.any(it => it.fact == rehire.fact and it.span.until == rehire.span.from) {
        continue
      }

      expect accepted.filter(it => it.reference == rehire.reference)
        == parts.filter(it => it.reference == rehire.reference)
    }
  }
}

// Accepts the record's one disputed last day.
fn once_accepted(periods: [Period]) -> List<Period> {
  [finding] = ends_found(periods) else panic("there should be just one")
  accept_last_day(periods, finding)
}

// Eligibility and benefit service, in days.
fn totals_to(last: Str, periods: [Period]) -> (F64, F64) {
  total = ledger_of(periods, usual_rules(), day(last) + 1).total
  (F64(total.eligibility) / 10_000.0, F64(total.benefit) / 10_000.0)
}

test "a leaver's service stops on the last day, whether or not the open report was split" {
  whole = [work(1, 100, "2019-01-01", ""), work(1, 100, "2019-01-01", "2022-06-30")]
  parts = split(split(whole, 0, day("2022-07-01")), 1, day("2024-01-01"))
  expect findings_of(parts, usual_rules()) == findings_of(whole, usual_rules())
  for periods in [whole.list(), parts] {
    expect totals_to("2026-12-31", periods) == (2922.0, 2922.0)
    accepted = once_accepted(periods)
    expect findings_of(accepted, usual_rules()).is_empty()
    expect totals_to("2026-12-31", accepted) == (0.0, 0.0)
    expect totals_to("2022-12-31", accepted) == (1277.0, 1277.0)
  }
}

test "accepting the end of the old hours also settles their conflict with the new ones" {
  periods = [
    work(1, 60, "2019-01-01", ""),
    work(1, 60, "2019-01-01", "2021-12-31"),
    work(1, 100, "2022-01-01", ""),
  ]
  onward = span("2022-01-01", "")
  expect findings_of(periods, usual_rules()) == [
    Finding { concern: :ends_differ(:work(1, 6000), day("2021-12-31")), span: onward },
    Finding { concern: :shares_differ(:employer(1), [6000, 10_000]), span: onward },
  ]
  expect totals_to("2026-12-31", periods).1 == 1753.2
  expect findings_of(once_accepted(periods), usual_rules()).is_empty()
  expect totals_to("2026-12-31", once_accepted(periods)) == (2922.0, 2483.6)
}

test "a rehire stays, even if the first report was split on the day that it began" {
  rehire = Period { ..work(1, 100, "2024-01-01", ""), reference: "Rehired" }
  ends = work(1, 100, "2019-01-01", "2022-06-30")
  whole = [rehire, work(1, 100, "2019-01-01", ""), ends]
  for periods in [whole.list(), split(whole, 1, day("2024-01-01"))] {
    expect ends_found(periods).map(it => it.span) == [span("2022-07-01", "")]
    accepted = once_accepted(periods)
    expect accepted == [rehire, ends, ends]
    expect totals_to("2026-12-31", accepted) == (2373.0, 2373.0)
    expect findings_of(accepted, usual_rules()).map(it => (it.concern, it.span.days()))
      == [(:gap, 549)]
  }
}

test "a rehire stays whole, even if it was split on the day that another report took over" {
  ends = work(1, 100, "2019-01-01", "2019-12-31")
  runs_on = Period { ..work(1, 100, "2019-01-01", "2022-12-31"), reference: "First return" }
  takes_over = Period { ..work(1, 100, "2023-01-01", ""), reference: "Second return" }
  rehire =
    split([Period { ..work(1, 100, "2022-01-01", ""), reference: "Rehired" }], 0, day("2023-01-01"))
  cut_short = Period { ..runs_on, span: ends.span }
  expect once_accepted(rehire + [ends, runs_on, takes_over]) == rehire + [ends, cut_short]
  expect once_accepted([takes_over, ends, runs_on] + rehire) == [ends, cut_short] + rehire
}

test "a rehire with a last day stays, though no reference tells it from a part of the open report" {
  (ends, rehire) =
    (work(1, 100, "2019-01-01", "2020-06-30"), work(1, 100, "2023-01-01", "2023-12-31"))
  parts = split(marked_for_split([work(1, 100, "2019-01-01", "")], 0), 0, day("2023-01-01"))
  for periods in [parts + [ends, rehire], [rehire, ends] + parts] {
    expect accept_last_day(periods, ends_found(periods)[0]).has(rehire)
  }
}

fn jobs(shapes: [(Start, Length?)]) -> List<Period> {
  history(shapes.map(((start, length)) => Sketch { subject: :job, start, length }))
}

test "a rehire stays whole, though the longer of two reports that could take over leads nowhere" {
  short_part = jobs([(0, 3), (0, 1), (3, none), (4, none), (3, 2)])
  check_accepting(short_part, split(short_part, 2, 4))

  // Here it ends on just the day before the rehire's second part.
  short_report = jobs([(4, 1), (0, none), (0, 1), (0, 2), (5, none), (2, 2), (3, none), (4, 2)])
  check_accepting(short_report, split(short_report, 6, 6))

  // And here it was split on the day that the rehire began.
  split_report = jobs([(3, 1), (1, 2), (5, none), (4, none), (1, 1), (3, 3)])
  check_accepting(split_report, split(split_report, 5, 5))
}

test "it makes no difference which of two overlapping reports ends, since a split can swap them" {
  leaver: List<Period> = [work(1, 100, "2019-01-01", ""), work(1, 100, "2019-01-01", "2020-06-30")]
  inner_ends = leaver + [work(1, 100, "2020-01-01", ""), work(1, 100, "2021-01-01", "2022-12-31")]
  outer_ends = leaver + [work(1, 100, "2020-01-01", "2022-12-31"), work(1, 100, "2021-01-01", "")]
  expect Set.of(split(inner_ends, 2, day("2023-01-01")))
    == Set.of(split(outer_ends, 3, day("2023-01-01")))
  for periods in [inner_ends, outer_ends] {
    expect ends_found(periods).map(it => it.span)
      == [span("2020-07-01", ""), span("2023-01-01", "")]
  }
}
