// The fund's rules. A change to them is tried on every member before it's adopted.
import calls
import editing { Draft }
import icons { Icon }
import ../records/changes { Settings, settings_of }
import ../service/rules { Amendment }
import ../store
import ./amendment_form { AmendmentForm, RemovalForm }
import ./amendment_list { AmendmentList }
import ./layout { Layout }
import ./leaving { AskBeforeLeaving }
import ./preview { Proposal, WouldChange, unfit_rules }
import ./rule_fields { Milestones, RuleSetFields, WorklistRules }

live settings = settings_of(store.register)

type OpenForm = amendment(Amendment?) | removal(Amendment)

view RulesScreen() at "/rules" in Layout {
  var draft = Draft.of(@settings)
  var open_form: OpenForm? = none
  live entered = @draft.value()
  live is_changed = @entered != @settings
  live proposal: Proposal = if not @is_changed {
    :nothing(
      "Try changing a rule. You'll see whose service and milestones it moves, before anything is saved."
    )
  } else if @entered is some(next) {
    :rules(next.over(store.rules))
  } else {
    unfit_rules("Adopt rules")
  }

  <title>"Rules · Service Record"</title>
  if @is_changed {
    <AskBeforeLeaving words="Leave without adopting the new rules?"/>
  }
  <header>
    <hgroup>
      <h1>"Rules"</h1>
      <p>"How this fund turns time into service. A year of service is 365 credited days."</p>
    </hgroup>
    <button class="screen-only" on.click={@open_form = :amendment(none)}>
      <Icon name={icons.plus}/>"Add amendment"
    </button>
  </header>
  <AmendmentList
    on.correct={@open_form = :amendment(value)}
    on.remove={@open_form = :removal(value)}
  />
  <form
    class="rules"
    edits={edit @draft}
    key="rules"
    on.submit={
      adopt(form)
      form.reset()
    }
  >
    <div class="groups">
      <hgroup>
        <h2>"The original rules"</h2>
        <p>
          "A correction here reaches back over all their days, and alters no amendment. To change the rules from a given day, add an amendment."
        </p>
      </hgroup>
      <RuleSetFields rules={edit @draft.original}/>
      <hgroup>
        <h2>"Settings with no date"</h2>
        <p>"These apply to every day, and no amendment changes them."</p>
      </hgroup>
      <label class="fund">"Name of the fund" <input value={edit @draft.fund}/></label>
      <Milestones rules={edit @draft}/>
      <WorklistRules rules={edit @draft}/>
    </div>
    <aside class="card stack">
      <h2>"What would change"</h2>
      <WouldChange proposal={@proposal}/>
      <div class="row">
        <button class="primary" disabled={not @is_changed}>"Adopt rules"</button>
        <button type="button" disabled={not @is_changed} on.click={form.reset()}>"Discard"</button>
      </div>
    </aside>
  </form>
  match @open_form {
    some(:amendment(was)) => <AmendmentForm was={was} on.close={@open_form = none}/>
    some(:removal(was)) => <RemovalForm was={was} on.close={@open_form = none}/>
    none => {}
  }
}

// Another tab's changes to other rules are kept.
fn adopt(change: calls.Edit<Settings>) { store.make(:adopt(change.over(@settings))) }
