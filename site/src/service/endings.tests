// The rule for a disputed end, against a slow model that pieces split reports together again.
import ./days { Span, end_of_time }
import ./findings { Finding, findings_of }
import ./fixtures { day, leave, span, work }
import ./periods { Period }
import ./rules { usual_rules }

// A few days and a few facts, so that like reports often meet and overlap.
type Start = Int where 0 <= it <= 5
type Length = Int where 1 <= it <= 3
type Subject = job | same_job | fewer_hours | other_job | parental | medical

data Sketch { subject: Subject, start: Start, length: Length? }

fn history(sketches: [Sketch]) -> List<Period> {
  sketches.map(sketch => {
    fact: Fact = match sketch.subject {
      :job | :same_job => :work(1, 10_000)
      :fewer_hours => :work(1, 6000)
      :other_job => :work(2, 10_000)
      :parental => :leave(1, :parental)
      :medical => :leave(1, :medical)
    }

    until = sketch.length.map(days => sketch.start + days) else end_of_time
    Period { span: Span { from: sketch.start, until }, fact }
  })
}

// Joins each report to a like one that takes over from it on the next day.
fn joined(periods: [Period]) -> List<Period> {
  var whole = List<Period>()
  for period in periods.sorted_by(it => it.span.from) {
    if whole.find_where(it => it.fact == period.fact and it.span.until == period.span.from)
        is some(index) {
      whole[index].span.until = period.span.until
    } else {
      whole.push(period)
    }
  }

  whole
}

fn modeled_findings(periods: [Period]) -> List<Finding> {
  whole = joined(periods)
  var findings = List<Finding>()
  for fact in Set.of(whole.map(it => it.fact)) {
    alike = whole.filter(it => it.fact == fact)
    ends = alike.filter(it => not it.span.is_open()).map(it => it.span.until)
    disputed = ends.filter(end => alike.any(it => it.span.is_open() and it.span.from < end))
    from = disputed.max() else continue
    findings.push(Finding {
      concern: :ends_differ(fact, from - 1),
      span: Span { from, until: end_of_time },
    })
  }

  findings
}

fn ends_found(periods: [Period]) -> List<Finding> {
  findings_of(periods, usual_rules()).filter(it => it.concern is :ends_differ(_, _))
}

test "the worklist asks about just the ends that the model does, in the order that they fall" (
  sketches: List<Sketch>,
) {
  periods = history(sketches)
  (found, expected) = (ends_found(periods), modeled_findings(periods))
  expect found.size == expected.size and expected.all(it => found.has(it))

  starts = findings_of(periods, usual_rules()).map(it => it.span.from)
  expect starts == starts.sorted()
}

test "reports that follow on, that both go on or both end, or that aren't alike raise nothing" {
  (goes_on, ends) = (work(1, 100, "2019-01-01", ""), work(1, 100, "2019-01-01", "2022-06-30"))
  takes_over = work(1, 100, "2022-07-01", "")
  records: [[Period]] = [
    [ends, takes_over],
    [goes_on, work(1, 100, "2021-01-01", "")],
    [ends, work(1, 100, "2019-01-01", "2023-12-31")],
    [goes_on, ends, takes_over],
    [work(1, 50, "2019-01-01", ""), work(2, 50, "2019-01-01", "2022-06-30")],
  ]
  for periods in records { expect findings_of(periods, usual_rules()).is_empty() }
}

test "one report can't take over from two, since that's just how a split record looks" {
  ends = work(1, 100, "2019-01-01", "2022-06-30")
  expect ends_found([ends, ends, work(1, 100, "2022-07-01", "")]).map(it => it.span)
    == [span("2022-07-01", "")]
}
