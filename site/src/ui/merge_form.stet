// The form for merging an employer into another. It shows what would change first.
import ../records/changes { Change }
import ../records/merges { count_moving }
import ../records/register { Employer }
import ../store
import ./form_dialog { FormDialog }
import ./preview { Proposal, WouldChange }

pub view MergeForm(merged: Employer, on.close) {
  // It stays as it was when it was chosen, so that another tab's change to it is noticed.
  var kept: Employer? = none
  live change = Change.merge_employers(merged, @kept)
  live others = store.register.employers.keys()
    .filter(id => id != merged.id)
    .sorted_by(id => store.register.employer_name(id))
  live moving = count_moving(store.register, merged.id)
  live proposal: Proposal = if @kept is none {
    :nothing("Once you've chosen, you'll see whose service and milestones it moves.")
  } else {
    :periods(@change)
  }

  <FormDialog
    title="Merge {merged.name} into another employer"
    accept="Merge employers"
    change={@change}
    on.close={on.close()}
  >
    <label>
      "Employer to keep"
      <select
        aria-label="Employer to keep"
        value={@kept?.id}
        on.change={@kept = if value is some(id) { store.register.employer(id) } else { none }}
      >
        <option value="">"Choose one"</option>
        for id in @others {
          <option value="{id}">{store.register.employer_name(id)}</option>
        }
      </select>
      <small>"{merged.name} will be removed, and its name will mean the one that's kept."</small>
    </label>
    <p>
      "This would move {@moving.periods.with_noun("period", "periods")} of {@moving.members.with_noun("member", "members")}."
    </p>
    <h3>"What would change"</h3>
    <WouldChange proposal={@proposal}/>
  </FormDialog>
}
