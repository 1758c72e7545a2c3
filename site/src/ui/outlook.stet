// A member's milestones: when each was reached or is expected, and how a change of hours would move
// it.
import icons { Icon }
import ../records/register { Member }
import ../service/days { Day, date_of }
import ../service/ledger { Ledger }
import ../service/periods { full_time }
import ../service/projection { Forecast, Plan, Projection, project, years_ahead }
import ../service/rules { Measure, full_day, full_year }
import ../store
import ../store/calendar
import ./growth { chart_for }
import ./timeline { YearLines }
import ./words { day_text, percent_text, service_text }

pub view Outlook(member: Member, counted: Ledger) {
  var is_what_if = false
  var percent = 100
  live share = (@percent * 100).clamp(0, full_time)
  live plan: Plan = if @is_what_if { :working(@share) } else { :as_recorded }
  live projection = project(member.periods, store.rules, counted, @plan)

  <div class="outlook">
    <GrowthChart counted={counted} projection={@projection}/>
    <div class="stack">
      <ul class="milestones">
        for i, forecast in @projection.forecasts key i {
          <MilestoneRow forecast={forecast} counted={counted} born={member.person.born}/>
        }
      </ul>
      <div class="what-if">
        <label class="screen-only">
          <input type="checkbox" role="switch" checked={edit @is_what_if}/>"Try different hours"
        </label>
        if @is_what_if {
          <input
            type="range"
            class="screen-only"
            aria-label="Percent of full time from now on"
            min="5"
            max="100"
            step="5"
            value={edit @percent}
          />
          <small>
            "These dates assume one job at {percent_text(@share)} after {day_text(calendar.as_of)}, with no leave. Nothing is saved."
          </small>
        } else {
          <small>"These dates assume that periods with no last day go on as they are."</small>
        }
      </div>
    </div>
  </div>
}

view MilestoneRow(forecast: Forecast, counted: Ledger, born: Day?) {
  milestone = forecast.milestone
  missing = milestone.years * full_year - counted.total.toward(milestone.measure)

  <li class="{milestone.measure.name}" class.is-reached={forecast.status is :reached(_)}>
    <Icon
      name={if forecast.status is :reached(_) { icons.circle_check } else { icons.circle_dashed }}
    />
    <div class="two-lines">
      <strong>{milestone.name}</strong>
      <small>
        "{milestone.years.with_noun("year", "years")} of {milestone.measure.name} service"
      </small>
    </div>
    <div class="two-lines when">
      <span>
        match forecast.status {
          :reached(day) => "Reached {day_text(day)}"
          :expected(day) => "Expected {day_text(day)}"
          :out_of_reach => "Not within {years_ahead} years"
        }
      </span>
      <small>{detail_text(forecast.status.day(), born, missing)}</small>
    </div>
  </li>
}

fn detail_text(day: Day?, born: Day?, missing: Int) -> Text {
  var details = List<Text>()
  if day is some(on) and born is some(birthday) { details.push("at age {age_on(on, birthday)}") }

  // What's missing is rounded up, as what's been served is rounded down.
  if missing > 0 { details.push("{service_text(missing + full_day - 1)} to go") }

  details.join(", ")
}

fn age_on(day: Day, born: Day) -> Int {
  (date, birth) = (date_of(day), date_of(born))
  date.year - birth.year - if (date.month, date.day) < (birth.month, birth.day) { 1 } else { 0 }
}

view GrowthChart(counted: Ledger, projection: Projection) {
  live chart = chart_for(counted, projection)

  <div
    class="growth"
    role="img"
    aria-label="Years of service over time, with the projection dashed"
  >
    <YearLines scale={@chart.scale}/>
    for years in @chart.grid_years() {
      <div class="rule" style.top="{@chart.y(years * full_year)}%">
        if years > 0 { <span>"{years} y"</span> }
      </div>
    }
    <svg viewBox="0 0 100 100" preserveAspectRatio="none">
      for measure in Measure.all.reversed() {
        <polyline class="past {measure.name}" points={@chart.past_line(counted, measure)}/>
        <polyline
          class="ahead {measure.name}"
          points={@chart.future_line(counted, projection.ledger, measure)}
        />
      }
    </svg>
    for i, forecast in projection.forecasts key i {
      at = @chart.scale.at(forecast.status.day() else continue)
      <div
        class="dot {forecast.milestone.measure.name}"
        class.is-reached={forecast.status is :reached(_)}
        class.is-early={at < 25.0}
        style.left="{at}%"
        style.top="{@chart.y(forecast.milestone.years * full_year)}%"
      >
        <span>{forecast.milestone.name}</span>
      </div>
    }
  </div>
}

pub view NextMilestone(member: Member, counted: Ledger) {
  live next = project(member.periods, store.rules, counted, :as_recorded).next()

  <div class="figure next">
    <dt>"Next milestone"</dt>
    if @next is some((milestone, day)) {
      <dd class="amount">{day_text(day)}</dd>
      <dd>{milestone.name}</dd>
      <dd class="muted">"If service goes on as recorded"</dd>
    } else {
      <dd class="amount">"None ahead"</dd>
      <dd class="muted">"Each has been reached, or is out of reach as the record stands"</dd>
    }
  </div>
}
