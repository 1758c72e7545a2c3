// Whose service or milestones would change if the fund adopted other rules, or merged employers.
import ../records/standing { Shift, shifts_under }
import ../service/days { Day }
import ../service/projection { years_ahead }
import ../service/rules { Measure, Rules }
import ../store
import ../store/calendar
import ./effect { Changed, EarlierCount }
import ./words { day_text }

const most_listed = 50

pub view Impact(rules: Rules) {
  live shifts = shifts_under(rules, store.register, calendar.as_of)

  <ShiftList shifts={@shifts}/>
}

pub view ShiftList(shifts: [Shift]) {
  <p role="status">
    if shifts.is_empty() {
      "Nobody's service or vesting would change."
    } else {
      "This would affect {shifts.size.with_noun("member", "members")}."
    }
  </p>
  <EarlierCount/>
  <ul class="impact">
    for shift in shifts[..min(shifts.size, most_listed)] key shift.id {
      <li>
        <strong>
          {shift.name}
          if shift.was_vested and not shift.is_vested {
            " " <span class="badge danger">"No longer vested"</span>
          }
          if shift.is_vested and not shift.was_vested {
            " " <span class="badge success">"Newly vested"</span>
          }
        </strong>
        for measure in Measure.all if shift.now.toward(measure) != shift.was.toward(measure) {
          <div>
            <span class="muted">{measure.label}</span>
            <Changed was={shift.was} now={shift.now} measure={measure}/>
          </div>
        }
        if shift.was == shift.now { <div class="muted">"No change in either total"</div> }
        for i, move in shift.moves key i {
          <div class="move">
            <span class="muted">{move.name}</span>
            " "
            <span>"{date_text(move.was)} → {date_text(move.now)}"</span>
          </div>
        }
      </li>
    }
    if shifts.size > most_listed {
      <li class="muted">"And {(shifts.size - most_listed).with_commas()} more."</li>
    }
  </ul>
}

fn date_text(day: Day?) -> Text { day_text(day else return "Not within {years_ahead} years") }
