// One member's service record.
import avatar { Avatar }
import ../records/register { Member, MemberId }
import ../records/standing { activity_in, ledger_to }
import ../service/rules { Measure }
import ../service/stretches { Credit }
import ../store
import ./layout { Layout }
import ./members { ActivityStatus }
import ./stretch_table { StretchTable }
import ./timeline { Timeline }
import ./words { credit_text, day_text, service_text }

view MemberScreen(id: Text) at "/members/{id}" in Layout {
  if store.register.members.get(id) is some(member) {
    <title>"{member.person.name} · Service Record"</title>
    <Record id={id} member={member}/>
  } else {
    <title>"No such member · Service Record"</title>
    <div class="empty">
      <h1>"No member has the number {id}"</h1>
      <a href="/">"See all members"</a>
    </div>
  }
}

view Record(id: MemberId, member: Member) {
  live ledger = ledger_to(member, store.rules, store.as_of)

  <header>
    <div class="person large">
      <Avatar name={member.person.name} aria-hidden="true"/>
      <hgroup>
        <h1>{member.person.name}</h1>
        <p class="row">
          <span>{id}</span>
          if member.person.born is some(born) { <span>"Born {day_text(born)}"</span> }
          <ActivityStatus activity={activity_in(@ledger)}/>
          if store.rules.is_vested(@ledger.total.eligibility) {
            <span class="badge success">"Vested"</span>
          }
        </p>
      </hgroup>
    </div>
  </header>
  <dl class="figures">
    <Figure
      total={@ledger.total}
      measure={:eligibility}
      purpose="Decides whether a pension is due"
    />
    <Figure total={@ledger.total} measure={:benefit} purpose="Decides how large it is"/>
  </dl>
  if not member.periods.is_empty() { <Timeline periods={member.periods} ledger={@ledger}/> }
  <section>
    <h2>"How it adds up"</h2>
    <StretchTable ledger={@ledger}/>
  </section>
}

view Figure(total: Credit, measure: Measure, purpose: Str) {
  <div class="figure {measure.name}">
    <dt>"{measure.label} service"</dt>
    <dd class="amount">{service_text(total.toward(measure))}</dd>
    <dd class="exact">"{credit_text(total.toward(measure))} days to {day_text(store.as_of)}"</dd>
    <dd class="muted">{purpose}</dd>
  </div>
}
