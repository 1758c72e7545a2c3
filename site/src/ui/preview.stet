// Whose service or milestones would change if the fund adopted other rules, or merged employers.
import ../records/changes { Change, apply }
import ../records/register { Register }
import ../records/standing { Shift, shifts_to, shifts_under }
import ../service/days { Day }
import ../service/projection { years_ahead }
import ../service/rules { Measure, Rules }
import ../store
import ../store/calendar
import ./effect { Changed, EarlierCount }
import ./words { day_text }

const most_listed = 50

// What a form would do as it's filled in now.
pub type Proposal =
  // The fund would have these rules, and everyone the same periods.
  | rules(Rules)
  // The change would alter members' periods, and no rule.
  | periods(Change)
  // There's nothing to preview, and this says why.
  | nothing(reason: Text)

// `button` is the one that marks the fields at fault.
pub fn unfit_rules(button: Str) -> Proposal {
  :nothing("Some of the rules are blank or don't fit. Press {button} to see which.")
}

type Preview = ready(List<Shift>) | refused(Text)

fn preview_of(proposal: Proposal, register: Register, as_of: Day) -> Preview {
  match proposal {
    :rules(rules) => :ready(shifts_under(rules, register, as_of))
    :periods(change) => {
      var proposed = copy register
      apply(edit proposed, change) catch refusal { return :refused(refusal.message) }
      :ready(shifts_to(proposed, register, as_of))
    }
    :nothing(reason) => :refused(reason)
  }
}

pub view WouldChange(proposal: Proposal) {
  live preview = preview_of(proposal, store.register, calendar.as_of)

  match @preview {
    :ready(shifts) => <ShiftList shifts={shifts}/>
    :refused(reason) => <p class="muted">{reason}</p>
  }
}

view ShiftList(shifts: [Shift]) {
  <p role="status">
    if shifts.is_empty() {
      "Nobody's service or vesting would change."
    } else {
      "This would affect {shifts.size.with_noun("member", "members")}."
    }
  </p>
  <EarlierCount/>
  <ul class="impact">
    for shift in shifts[..min(shifts.size, most_listed)] key shift.id {
      <li>
        <strong>
          {shift.name}
          if shift.was_vested and not shift.is_vested {
            " " <span class="badge danger">"No longer vested"</span>
          }
          if shift.is_vested and not shift.was_vested {
            " " <span class="badge success">"Newly vested"</span>
          }
        </strong>
        for measure in Measure.all if shift.now.toward(measure) != shift.was.toward(measure) {
          <div>
            <span class="muted">{measure.label}</span>
            <Changed was={shift.was} now={shift.now} measure={measure}/>
          </div>
        }
        if shift.was == shift.now { <div class="muted">"No change in either total"</div> }
        for i, move in shift.moves key i {
          <div class="move">
            <span class="muted">{move.name}</span>
            " "
            <span>"{date_text(move.was)} → {date_text(move.now)}"</span>
          </div>
        }
      </li>
    }
    if shifts.size > most_listed {
      <li class="muted">"And {(shifts.size - most_listed).with_commas()} more."</li>
    }
  </ul>
}

fn date_text(day: Day?) -> Text { day_text(day else return "Not within {years_ahead} years") }
