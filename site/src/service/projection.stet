// When a member reached each milestone, or will.
import ./days { Day, Span, end_of_time }
import ./ledger { Ledger, ledger_of }
import ./periods { Period, Share }
import ./rules { Measure, Milestone, Rules, full_year }
import ./stretches { Stretch }

pub const years_ahead = 60

// `as_recorded` lets open periods run on. `working` puts one job in place of all that's to come.
pub type Plan = as_recorded | working(Share)

pub type Status = reached(Day) | expected(Day) | out_of_reach

pub fn Status.day(self) -> Day? {
  match self {
    :reached(day) | :expected(day) => day
    :out_of_reach => none
  }
}

pub data Forecast { milestone: Milestone, status: Status }

// `ledger` goes on into the future, and has what was counted so far at its start. The first
// forecast is of vesting.
pub data Projection { ledger: Ledger, forecasts: List<Forecast> }

// Projects from `counted`, which is the ledger of these periods so far.
pub fn project(periods: [Period], rules: Rules, counted: Ledger, plan: Plan) -> Projection {
  horizon = min(counted.end + years_ahead * 1461 / 4, end_of_time)
  ledger = ledger_of(planned(periods, counted.end, plan), rules, horizon)

  // A milestone that was reached with service that has since been forfeited has to be reached
  // again.
  stretches = ledger.stretches[counted.kept_from..]
  others = rules.milestones.map(milestone => {
    day = first_day_with(stretches, milestone.measure, milestone.years * full_year)
    Forecast { milestone, status: status_of(day, counted) }
  })

  // If vesting is out of reach, its period is the one on the last day that was counted.
  years = rules.in_force(ledger.vested_on else (counted.end - 1)).vesting_years
  vesting = Forecast {
    milestone: Milestone { name: "Vesting", years, measure: :eligibility },
    status: status_of(ledger.vested_on, counted),
  }

  Projection { ledger, forecasts: [vesting] + others }
}

fn status_of(day: Day?, counted: Ledger) -> Status {
  match day {
    some(on) if on < counted.end => :reached(on)
    some(on) => :expected(on)
    none => :out_of_reach
  }
}

// Returns the milestone that's expected soonest, and its day.
pub fn Projection.next(self) -> (Milestone, Day)? {
  @forecasts
    .filter_map(it => if it.status is :expected(day) { (it.milestone, day) } else { none })
    .min_by(((_, day)) => day)
}

// A day is none if the milestone is out of reach.
pub data Move { name: Text, was: Day?, now: Day? }

// Returns each milestone that's in both projections, with another date.
pub fn Projection.moves_from(self, earlier: Projection) -> List<Move> {
  var pairs: List<(Forecast, Forecast)> = [(earlier.forecasts[0], @forecasts[0])]
  for now in @forecasts[1..] {
    was = earlier.forecasts[1..].first_where(it => it.milestone.id == now.milestone.id)
      else continue
    pairs.push((was, now))
  }

  pairs
    .map(((was, now)) => Move {
      name: now.milestone.name,
      was: was.status.day(),
      now: now.status.day(),
    })
    .filter(it => it.was != it.now)
}

fn planned(periods: [Period], from: Day, plan: Plan) -> List<Period> {
  :working(share) = plan else return copy periods
  future = Span { from, until: end_of_time }

  // It doesn't matter who the employer is, since no other period is left in the future.
  periods.flat_map(period => period.without(future))
    + [Period { span: future, fact: :work(0, share) }]
}

fn first_day_with(stretches: [Stretch], measure: Measure, target: Int) -> Day? {
  stretch = try stretches.first_where(it => it.after().toward(measure) >= target)

  // A gap's days are only credited on the day that the member comes back.
  if stretch.kind is :bridged { return stretch.span.until }
  stretch.first_day_with(measure, target)
}
