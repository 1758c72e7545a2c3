// One member's service record.
import avatar { Avatar }
import icons { Icon }
import ../records/register { Member, MemberId }
import ../records/standing { activity_in, ledger_to }
import ../service/periods { Period }
import ../service/rules { Measure }
import ../service/stretches { Credit }
import ../store
import ./layout { Layout }
import ./members { ActivityStatus }
import ./period_form { PeriodForm }
import ./period_table { PeriodTable }
import ./split_form { SplitForm }
import ./stretch_table { StretchTable }
import ./timeline { Timeline }
import ./words { credit_text, day_text, service_text }

view MemberScreen(id: Text) at "/members/{id}" in Layout {
  if store.register.members.get(id) is some(member) {
    <title>"{member.person.name} · Service Record"</title>
    <Record id={id} member={member}/>
  } else {
    <title>"No such member · Service Record"</title>
    <div class="empty">
      <h1>"No member has the number {id}"</h1>
      <a href="/">"See all members"</a>
    </div>
  }
}

type OpenForm = period(Period?) | split(Period)

view Record(id: MemberId, member: Member) {
  var open_form: OpenForm? = none
  live ledger = ledger_to(member, store.rules, store.as_of)

  <header>
    <div class="person large">
      <Avatar name={member.person.name} aria-hidden="true"/>
      <hgroup>
        <h1>{member.person.name}</h1>
        <p class="row">
          <span>{id}</span>
          if member.person.born is some(born) { <span>"Born {day_text(born)}"</span> }
          <ActivityStatus activity={activity_in(@ledger)}/>
          if store.rules.is_vested(@ledger.total.eligibility) {
            <span class="badge success">"Vested"</span>
          }
        </p>
      </hgroup>
    </div>
    <button class="primary" on.click={@open_form = :period(none)}>
      <Icon name={icons.plus}/>"Add period"
    </button>
  </header>
  <dl class="figures">
    <Figure
      total={@ledger.total}
      measure={:eligibility}
      purpose="Decides whether a pension is due"
    />
    <Figure total={@ledger.total} measure={:benefit} purpose="Decides how large it is"/>
  </dl>
  if member.periods.is_empty() {
    <p class="empty">
      "Nothing is on record yet. Add a period of work, or service transferred in."
    </p>
  } else {
    <Timeline periods={member.periods} ledger={@ledger}/>
    <section>
      <h2>"How it adds up"</h2>
      <StretchTable ledger={@ledger}/>
    </section>
    <section tabindex="-1">
      <h2>"Periods on record"</h2>
      <PeriodTable
        periods={member.periods}
        on.correct={@open_form = :period(value)}
        on.split={@open_form = :split(value)}
        on.remove={store.make(:remove_period(id, value))}
      />
    </section>
  }
  match @open_form {
    some(:period(was)) => <PeriodForm
      id={id}
      periods={member.periods}
      was={was}
      on.close={@open_form = none}
    />
    some(:split(period)) => <SplitForm
      id={id}
      periods={member.periods}
      period={period}
      on.close={@open_form = none}
    />
    none => {}
  }
}

view Figure(total: Credit, measure: Measure, purpose: Str) {
  <div class="figure {measure.name}">
    <dt>"{measure.label} service"</dt>
    <dd class="amount">{service_text(total.toward(measure))}</dd>
    <dd class="exact">"{credit_text(total.toward(measure))} days to {day_text(store.as_of)}"</dd>
    <dd class="muted">{purpose}</dd>
  </div>
}
