// The form for merging an employer into another. It shows what would change first.
import ../records/changes { Change, apply }
import ../records/merges { count_moving }
import ../records/register { Employer, Register }
import ../records/standing { Shift, shifts_to }
import ../service/days { Day }
import ../store
import ../store/calendar
import ./form_dialog { FormDialog }
import ./impact { ShiftList }

pub view MergeForm(merged: Employer, on.close) {
  // It stays as it was when it was chosen, so that another tab's change to it is noticed.
  var kept: Employer? = none
  live change = Change.merge_employers(merged, @kept)
  live others = store.register.employers.keys()
    .filter(id => id != merged.id)
    .sorted_by(id => store.register.employer_name(id))
  live moving = count_moving(store.register, merged.id)

  <FormDialog
    title="Merge {merged.name} into another employer"
    accept="Merge employers"
    change={@change}
    on.close={on.close()}
  >
    <label>
      "Employer to keep"
      <select
        aria-label="Employer to keep"
        value={@kept?.id}
        on.change={@kept = if value is some(id) { store.register.employer(id) } else { none }}
      >
        <option value="">"Choose one"</option>
        for id in @others {
          <option value="{id}">{store.register.employer_name(id)}</option>
        }
      </select>
      <small>"{merged.name} will be removed, and its name will mean the one that's kept."</small>
    </label>
    <p>
      "This would move {@moving.periods.with_noun("period", "periods")} of {@moving.members.with_noun("member", "members")}."
    </p>
    <h3>"What would change"</h3>
    if @kept is none {
      <p class="muted">"Once you've chosen, you'll see whose service and milestones it moves."</p>
    } else {
      <WouldChange change={@change}/>
    }
  </FormDialog>
}

type Preview = ready(List<Shift>) | refused(Text)

fn preview_of(change: Change, register: Register, as_of: Day) -> Preview {
  var proposed = copy register
  apply(edit proposed, change) catch refusal { return :refused(refusal.message) }
  :ready(shifts_to(proposed, register, as_of))
}

view WouldChange(change: Change) {
  live preview = preview_of(change, store.register, calendar.as_of)

  match @preview {
    :ready(shifts) => <ShiftList shifts={shifts}/>
    :refused(reason) => <p class="muted">{reason}</p>
  }
}
