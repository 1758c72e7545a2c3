// The forms for adding, correcting and removing an amendment. Each shows what would change first.
import editing { Draft }
import widgets/dialog
import ../records/amendments { with_amendment, without_amendment }
import ../service/days { date_of, day_of }
import ../service/rules { Amendment, RuleSet }
import ../store
import ../store/calendar
import ./form_dialog { FormDialog }
import ./preview { Proposal, WouldChange, unfit_rules }
import ./rule_fields { Field, RuleSetFields }
import ./words { day_text }

// `was` is the amendment to correct, or none to add one.
pub view AmendmentForm(was: Amendment?, on.close) {
  var first = was.map(it => date_of(it.from))
  var problem: Text? = none

  // In a new amendment, each rule that the clerk hasn't typed or chosen follows the first day.
  // A date that's half typed doesn't move it.
  var copied_on = calendar.today
  live start = was?.rules else store.rules.in_force(@copied_on)
  var entered = Set<Field>()

  // A draft that followed `start` by itself would forget an entry whenever `start` had that value.
  var opened_with = @start

  // allow(unchecked-edit): the change carries `was`, and is refused if that's no longer saved.
  var draft = Draft.of(@opened_with)

  live title = if was is none { "Add an amendment" } else { "Correct an amendment" }
  live proposal: Proposal = if @draft.value() is some(rules) {
    Proposal.rules(with_amendment(store.rules, was, @first, rules)) catch refusal {
      Proposal.nothing(refusal.message)
    }
  } else {
    unfit_rules("Save amendment")
  }

  task follow_the_first_day {
    restart on @start

    var fresh = Draft.of(@start)
    for field in @entered { field.carry(@draft, edit fresh) }
    @draft = fresh
  }

  task clear_problem {
    restart on @first, @draft

    @problem = none
  }

  fn save(rules: RuleSet) {
    @problem = store.attempt(:save_amendment(was, @first, rules))
    if @problem is none { on.close() }
  }

  <dialog.AlertDialog aria-label={@title} class="form-dialog roomy" on.close={on.close()}>
    <form class="rules" edits={edit @draft} key="amendment" on.submit={save(form)}>
      <div class="groups">
        <h2>{@title}</h2>
        <label>
          "First day"
          <input
            type="date"
            aria-label="First day"
            value={edit @first}
            on.input={@copied_on = day_of(@first else return) else return}
          />
          <small>
            if was is none { "It starts as a copy of the rules in force on this day. " }
            "It's in force until the next amendment begins, and alters no other."
          </small>
        </label>
        <RuleSetFields rules={edit @draft} on.enter={@entered.add(value)}/>
      </div>
      <aside class="card stack">
        <h2>"What would change"</h2>
        if @problem is some(message) {
          <p class="alert danger" role="alert">{message}</p>
        } else {
          <WouldChange proposal={@proposal}/>
        }
        <div class="row">
          <button class="primary">"Save amendment"</button>
          <button type="button" on.click={on.close()}>"Cancel"</button>
        </div>
      </aside>
    </form>
  </dialog.AlertDialog>
}

pub view RemovalForm(was: Amendment, on.close) {
  live proposal = Proposal.rules(without_amendment(store.rules, was)) catch refusal {
    Proposal.nothing(refusal.message)
  }

  <FormDialog
    title="Remove an amendment"
    accept="Remove amendment"
    change={:remove_amendment(was)}
    on.close={on.close()}
  >
    <p>"The days of the amendment from {day_text(was.from)} would go by the set before it."</p>
    <h3>"What would change"</h3>
    <WouldChange proposal={@proposal}/>
  </FormDialog>
}
