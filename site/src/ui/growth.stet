// The lines that show service building up. Points are percentages of the chart, from its top left.
import ../service/ledger { Ledger }
import ../service/projection { Projection }
import ../service/rules { Measure, full_year }
import ../service/stretches { Stretch }
import ./geometry { Scale, scale_over }

// `top` is the number of years at the top of the chart.
pub data Chart { scale: Scale, top: Int }

// Reaches the last milestone that has a date, and is tall enough for all the service until then.
pub fn chart_for(counted: Ledger, projection: Projection) -> Chart {
  days = projection.forecasts.filter_map(forecast => forecast.status.day())
  scale = scale_over(projection.ledger.start, (days + [counted.end]).max() else counted.end)
  highest = corners(projection.ledger, :eligibility, counted.start, scale.until)
      .map(corner => corner.1)
      .max()
    else 0
  Chart { scale, top: (highest / full_year / 5 + 1) * 5 }
}

pub fn Chart.y(self, credit: Int) -> F64 { 100.0 - F64(credit) * 100.0 / F64(@top * full_year) }

pub fn Chart.grid_years(self) -> List<Int> {
  step = if @top <= 5 { 1 } else if @top <= 30 { 5 } else { 10 }
  List.filled_by(@top / step + 1, i => i * step)
}

pub fn Chart.past_line(self, counted: Ledger, measure: Measure) -> Text {
  @points([(Int(counted.start), 0)] + corners(counted, measure, counted.start, counted.end))
}

pub fn Chart.future_line(self, counted: Ledger, projected: Ledger, measure: Measure) -> Text {
  now = (Int(max(counted.end, projected.start)), counted.total.toward(measure))
  @points([now] + corners(projected, measure, counted.end, @scale.until))
}

fn Chart.points(self, corners: [(Int, Int)]) -> Text {
  corners.map(((day, credit)) => "{@scale.at(day).to_fixed(2)},{@y(credit).to_fixed(2)}").join(" ")
}

// Returns the day and the running total wherever the line bends, between two days.
fn corners(ledger: Ledger, measure: Measure, from: Int, until: Int) -> List<(Int, Int)> {
  var bends = List<(Int, Int)>()
  for stretch in ledger.stretches {
    if stretch.span.until <= from or stretch.span.from >= until { continue }
    if stretch.forfeits() { bends.push((max(stretch.span.from, from), 0)) }
    end = min(stretch.span.until, until)
    bends.push((end, total_before(stretch, end, measure)))
  }

  bends
}

fn total_before(stretch: Stretch, day: Int, measure: Measure) -> Int {
  if stretch.forfeits() { return 0 }
  stretch.before.toward(measure) + stretch.rate.toward(measure) * (day - stretch.span.from)
}
