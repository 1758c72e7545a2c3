// One member's service record.
import avatar { Avatar }
import icons { Icon }
import widgets/dialog
import widgets/menus
import ../records/register { Member, MemberId, Person }
import ../records/standing { activity_in, ledger_to }
import ../records/worklist { items_for }
import ../service/ledger { Ledger }
import ../service/periods { Period }
import ../service/rules { Measure }
import ../service/stretches { Credit }
import ../store
import ../store/calendar
import ./layout { Layout }
import ./leaving
import ./member_form { MemberForm }
import ./members { ActivityStatus }
import ./outlook { NextMilestone, Outlook }
import ./period_form { PeriodForm }
import ./period_table { PeriodTable }
import ./split_form { SplitForm }
import ./stretch_table { StretchTable }
import ./timeline { Timeline }
import ./words { credit_text, day_text, service_text }
import ./worklist_screen { ItemList }

view MemberScreen(id: Text) at "/members/{id}" in Layout {
  if store.register.members.get(id) is some(member) {
    <title>"{member.person.name} · Service Record"</title>
    <Record id={id} member={member}/>
  } else {
    <title>"No such member · Service Record"</title>
    <div class="empty">
      <h1>"No member has the number {id}"</h1>
      <a href="/">"See all members"</a>
    </div>
  }
}

type OpenForm = details(Person) | period(Period?) | split(Period)

view Record(id: MemberId, member: Member) {
  var open_form: OpenForm? = none
  live ledger = ledger_to(member, store.rules, calendar.as_of)
  live items = items_for(id, member, store.rules)

  <header>
    <Identity id={id} person={member.person} ledger={@ledger}/>
    <div class="row screen-only">
      <MemberMenu id={id} member={member} on.amend={@open_form = :details(member.person)}/>
      <button class="primary" on.click={@open_form = :period(none)}>
        <Icon name={icons.plus}/>"Add period"
      </button>
    </div>
  </header>
  <dl class="figures">
    <Figure
      total={@ledger.total}
      measure={:eligibility}
      purpose="Decides whether a pension is due"
    />
    <Figure total={@ledger.total} measure={:benefit} purpose="Decides how large it is"/>
    <NextMilestone member={member} counted={@ledger}/>
  </dl>
  <ItemList items={@items}/>
  if member.periods.is_empty() {
    <p class="empty">
      "Nothing is on record yet. Add a period of work, or service transferred in."
    </p>
  } else {
    <Timeline
      periods={member.periods}
      ledger={@ledger}
      open_findings={@items.filter(item => item.note is none).map(item => item.finding)}
      on.open={@open_form = :period(value)}
    />
    <section>
      <h2>"Milestones"</h2>
      <Outlook member={member} counted={@ledger}/>
    </section>
    <section>
      <h2>"How it adds up"</h2>
      <StretchTable ledger={@ledger}/>
    </section>
    <section tabindex="-1">
      <h2>"Periods on record"</h2>
      <PeriodTable
        periods={member.periods}
        on.correct={@open_form = :period(value)}
        on.split={@open_form = :split(value)}
        on.remove={store.make(:remove_period(id, value))}
      />
    </section>
  }
  match @open_form {
    some(:details(person)) => <MemberForm was={(id, person)} on.close={@open_form = none}/>
    some(:period(was)) => <PeriodForm
      id={id}
      periods={member.periods}
      was={was}
      on.close={@open_form = none}
    />
    some(:split(period)) => <SplitForm
      id={id}
      periods={member.periods}
      period={period}
      on.close={@open_form = none}
    />
    none => {}
  }
}

view Identity(id: MemberId, person: Person, ledger: Ledger) {
  <div class="person large">
    <Avatar name={person.name} aria-hidden="true"/>
    <hgroup>
      <h1>{person.name}</h1>
      <p class="row">
        <span class="print-only">{store.register.fund}</span>
        <span>{id}</span>
        if person.born is some(born) { <span>"Born {day_text(born)}"</span> }
        <ActivityStatus activity={activity_in(ledger)}/>
        if ledger.is_vested() {
          <span class="badge success">"Vested"</span>
        }
      </p>
    </hgroup>
  </div>
}

view MemberMenu(id: MemberId, member: Member, on.amend) {
  fn remove() {
    detail = "Their {member.periods.size.with_noun("period", "periods")} will be removed too."
    if await dialog.confirm(
      "Remove {member.person.name}?",
      detail,
      accept: "Remove",
      is_destructive: true,
    ) {
      store.make(:remove_member(id))
      leaving.go_to("/", is_replacing: true)
    }
  }

  <button class="ghost" on.click={Window.print()}><Icon name={icons.printer}/>"Print"</button>
  <menus.Menu aria-label="More for this member" class="ghost icon">
    view label() { <Icon name={icons.ellipsis}/> }
    <menus.MenuItem on.click={on.amend()}>"Change details"</menus.MenuItem>
    <menus.MenuItem on.click={await remove()}>"Remove member"</menus.MenuItem>
  </menus.Menu>
}

view Figure(total: Credit, measure: Measure, purpose: Str) {
  <div class="figure {measure.name}">
    <dt>"{measure.label} service"</dt>
    <dd class="amount">{service_text(total.toward(measure))}</dd>
    <dd class="exact">"{credit_text(total.toward(measure))} days to {day_text(calendar.as_of)}"</dd>
    <dd class="muted">{purpose}</dd>
  </div>
}
