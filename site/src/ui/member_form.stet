// The form for adding a member, or changing who they are.
import ../records/details { Details, details_of }
import ../records/register { MemberId, Person, member_id }
import ./form_dialog { FormDialog }
import ./leaving

// `was` is the member to change, or none to add one.
pub view MemberForm(was: (MemberId, Person)?, on.close) {
  var details = if was is some((id, person)) { details_of(id, person) } else { Details {} }

  // The record's address has its number, which may be new.
  fn show_record() {
    id = member_id(@details.number) else return
    leaving.go_to("/members/{id}", is_replacing: was is not none)
  }

  <FormDialog
    title={if was is none { "Add a member" } else { "Member's details" }}
    accept="Save member"
    change={:save_member(was, @details)}
    on.done={show_record()}
    on.close={on.close()}
  >
    <label>"Name" <input value={edit @details.name}/></label>
    <div class="pair">
      <label>"Member number" <input value={edit @details.number}/></label>
      <label>"Date of birth (optional)" <input type="date" value={edit @details.born}/></label>
    </div>
  </FormDialog>
}
