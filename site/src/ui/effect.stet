// Shows what a change would do to a member's totals, before it's made.
import ../service/ledger { ledger_of }
import ../service/periods { Period }
import ../service/rules { Measure }
import ../service/stretches { Credit }
import ../store
import ../store/calendar
import ./words { change_text, day_text, service_text }

pub view Effect(before: [Period], after: [Period]) {
  live was = ledger_of(before, store.rules, calendar.as_of + 1).total
  live now = ledger_of(after, store.rules, calendar.as_of + 1).total

  <div class="effect">
    for measure in Measure.all {
      <div class="two-lines">
        <small>"{measure.label} would be"</small>
        <Changed was={@was} now={@now} measure={measure}/>
      </div>
    }
  </div>
  <EarlierCount/>
}

// A change can look harmless on an earlier day, and still take away service or vesting today.
pub view EarlierCount() {
  if calendar.as_of < calendar.today {
    <p class="alert" role="note">
      "This is counted to {day_text(calendar.as_of)}, so it leaves out any effect since then."
    </p>
  }
}

pub view Changed(was: Credit, now: Credit, measure: Measure) {
  <span class="changed {measure.name}">
    <span class="amount">{service_text(now.toward(measure))}</span>
    " "
    <small>"({change_text(now.toward(measure) - was.toward(measure))})"</small>
  </span>
}
