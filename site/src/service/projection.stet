// When a member reached each milestone, or will.
import ./days { Day, Span, end_of_time }
import ./ledger { Ledger, ledger_of }
import ./periods { Period, Share }
import ./rules { Measure, Milestone, Rules, full_year }
import ./stretches { Stretch }

pub const years_ahead = 60

// `as_recorded` lets open periods run on. `working` puts one job in place of all that's to come.
pub type Plan = as_recorded | working(Share)

pub type Status = reached(Day) | expected(Day) | out_of_reach

pub fn Status.day(self) -> Day? {
  match self {
    :reached(day) | :expected(day) => day
    :out_of_reach => none
  }
}

pub data Forecast { milestone: Milestone, status: Status }

// `ledger` goes on into the future, and has what was counted so far at its start.
pub data Projection { ledger: Ledger, forecasts: List<Forecast> }

// Projects from `counted`, which is the ledger of these periods so far.
pub fn project(periods: [Period], rules: Rules, counted: Ledger, plan: Plan) -> Projection {
  horizon = min(counted.end + years_ahead * 1461 / 4, end_of_time)
  ledger = ledger_of(planned(periods, counted.end, plan), rules, horizon)

  // A milestone that was reached with service that has since been forfeited has to be reached
  // again.
  stretches = ledger.stretches[counted.kept_from..]
  forecasts = milestones_of(rules).map(milestone => {
    status: Status = match first_day_with(
      stretches,
      milestone.measure,
      milestone.years * full_year,
    ) {
      some(day) if day < counted.end => :reached(day)
      some(day) => :expected(day)
      none => :out_of_reach
    }

    Forecast { milestone, status }
  })

  Projection { ledger, forecasts }
}

pub fn milestones_of(rules: Rules) -> List<Milestone> {
  [Milestone { name: "Vesting", years: rules.original.value.vesting_years, measure: :eligibility }]
    + rules.milestones
}

// Returns the milestone that's expected soonest, and its day.
pub fn Projection.next(self) -> (Milestone, Day)? {
  @forecasts
    .filter_map(it => if it.status is :expected(day) { (it.milestone, day) } else { none })
    .min_by(((_, day)) => day)
}

fn planned(periods: [Period], from: Day, plan: Plan) -> List<Period> {
  :working(share) = plan else return copy periods
  future = Span { from, until: end_of_time }

  // It doesn't matter who the employer is, since no other period is left in the future.
  periods.flat_map(period => period.without(future))
    + [Period { span: future, fact: :work(0, share) }]
}

fn first_day_with(stretches: [Stretch], measure: Measure, target: Int) -> Day? {
  stretch = try stretches.first_where(it => it.after().toward(measure) >= target)

  // A gap's days are only credited on the day that the member comes back.
  if stretch.kind is :bridged { return stretch.span.until }
  missing = target - stretch.before.toward(measure)
  stretch.span.from + days_to_earn(missing, stretch.rate.toward(measure)) - 1
}

fn days_to_earn(credit: Int, rate: Int) -> Int {
  require credit > 0 and rate > 0
  claim (result - 1) * rate < credit <= result * rate

  credit.ceil_div(rate)
}
