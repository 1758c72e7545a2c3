// The forms for adding, correcting and removing an amendment. Each shows what would change first.
import editing { Draft }
import time
import widgets/dialog
import ../records/amendments { with_amendment, without_amendment }
import ../service/days { date_of, day_of }
import ../service/rules { Amendment, RuleSet }
import ../store
import ../store/calendar
import ./form_dialog { FormDialog, submission }
import ./preview { Proposal, WouldChange, unfit_rules }
import ./rule_fields { Field, RuleSetFields }
import ./words { day_text }

// `was` is the amendment to correct, or none to add one.
pub view AmendmentForm(was: Amendment?, on.close) {
  var first = was.map(it => date_of(it.from))
  live start = starting_rules(was)

  // allow(unchecked-edit): the change carries `was`, and is refused if that's no longer saved.
  var draft = Draft.of(@start.at_opening)

  live sending = submission((@first, @draft))
  live title = if was is none { "Add an amendment" } else { "Correct an amendment" }
  live proposal: Proposal = if @draft.value() is some(rules) {
    Proposal.rules(with_amendment(store.rules, was, @first, rules)) catch refusal {
      Proposal.nothing(refusal.message)
    }
  } else {
    unfit_rules("Save amendment")
  }

  task follow_the_first_day {
    restart on @start.rules

    @draft = @start.with_entries_from(@draft)
  }

  fn save(rules: RuleSet) {
    if @sending.submit(:save_amendment(was, @first, rules)) { on.close() }
  }

  <dialog.AlertDialog aria-label={@title} class="form-dialog roomy" on.close={on.close()}>
    <form class="rules" edits={edit @draft} key="amendment" on.submit={save(form)}>
      <div class="groups">
        <h2>{@title}</h2>
        <label>
          "First day"
          <input
            type="date"
            aria-label="First day"
            value={edit @first}
            on.input={@start.move_to(@first)}
          />
          <small>
            if was is none { "It starts as a copy of the rules in force on this day. " }
            "It's in force until the next amendment begins, and alters no other."
          </small>
        </label>
        <RuleSetFields rules={edit @draft} on.enter={@start.keep(value)}/>
      </div>
      <aside class="card stack">
        <h2>"What would change"</h2>
        if @sending.refusal is some(message) {
          <p class="alert danger" role="alert">{message}</p>
        } else {
          <WouldChange proposal={@proposal}/>
        }
        <div class="row">
          <button class="primary">"Save amendment"</button>
          <button type="button" on.click={on.close()}>"Cancel"</button>
        </div>
      </aside>
    </form>
  </dialog.AlertDialog>
}

// What each field shows until the clerk types or chooses in it. A new amendment follows the rules
// in force on its first day, and a correction keeps its own.
helper starting_rules(was: Amendment?) {
  var day = calendar.today
  var entered = Set<Field>()
  pub live rules = was?.rules else store.rules.in_force(@day)

  // A draft that followed `rules` by itself would forget an entry whenever they had that value.
  pub var at_opening = @rules

  // A date that's half typed doesn't move it.
  pub fn move_to(first: time.Date?) { @day = day_of(first else return) else return }

  pub fn keep(field: Field) { @entered.add(field) }

  pub fn with_entries_from(draft: Draft<RuleSet>) -> Draft<RuleSet> {
    var fresh = Draft.of(@rules)
    for field in @entered { field.carry(draft, edit fresh) }
    fresh
  }
}

pub view RemovalForm(was: Amendment, on.close) {
  live proposal = Proposal.rules(without_amendment(store.rules, was)) catch refusal {
    Proposal.nothing(refusal.message)
  }

  <FormDialog
    title="Remove an amendment"
    accept="Remove amendment"
    change={:remove_amendment(was)}
    on.close={on.close()}
  >
    <p>"The days of the amendment from {day_text(was.from)} would go by the set before it."</p>
    <h3>"What would change"</h3>
    <WouldChange proposal={@proposal}/>
  </FormDialog>
}
