// Where things go in the drawings. Positions are percentages of the drawing's width.
import time
import ../service/daily { Source, source_of }
import ../service/days { Day, Span, date_of, end_of_time }
import ../service/periods { Period }

// An axis of whole years.
pub data Scale { first_year: Int, end_year: Int, from: Int, until: Int }

pub fn scale_over(first: Day, last: Day) -> Scale {
  (first_year, end_year) = (date_of(min(first, last)).year, date_of(max(first, last)).year + 1)
  Scale { first_year, end_year, from: new_year(first_year), until: new_year(end_year) }
}

// Covers every date in the periods, and the day that's counted to.
pub fn scale_for(periods: [Period], as_of: Day) -> Scale {
  days = [as_of]
    + periods.map(it => if it.span.until == end_of_time { it.span.from } else { it.span.last() })
  scale_over(periods.map(it => it.span.from).min() else as_of, days.max() else as_of)
}

fn new_year(year: Int) -> Int {
  (time.Date.of(year, 1, 1) else panic("no such year")).day_number()
}

// Returns where the day begins, or the nearer end of the axis if it's off that.
pub fn Scale.at(self, day: Int) -> F64 {
  F64(day.clamp(@from, @until) - @from) * 100.0 / F64(@until - @from)
}

pub fn Scale.width(self, span: Span) -> F64 { @at(span.until) - @at(span.from) }

// Returns up to ten or so round years, each with its position.
pub fn Scale.ticks(self) -> List<(Int, F64)> {
  step = [1, 2, 5, 10, 20].first_where(it => @end_year - @first_year <= it * 10) else 50
  var ticks = List<(Int, F64)>()
  for year in @first_year..@end_year {
    if year % step == 0 { ticks.push((year, @at(new_year(year)))) }
  }

  ticks
}

// One employer's or fund's periods, in as many rows as it takes for none to hide another.
pub data Lane { source: Source, rows: List<List<Period>> }

pub fn lanes_of(periods: [Period]) -> List<Lane> {
  var lanes = Map<Source, Lane>()
  for period in periods.sorted_by(it => (it.fact is :leave(_, _), it.span.from)) {
    source = source_of(period.fact)
    edit lane = lanes.get_or_insert(source, Lane { source, rows: [] })
    if lane.rows.find_where(row => not row.any(it => it.span.overlaps(period.span))) is some(free) {
      lane.rows[free].push(period)
    } else {
      lane.rows.push([period])
    }
  }

  lanes.values()
}
