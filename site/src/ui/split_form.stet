// The form for cutting a period in two, as when the hours changed partway through it.
import time
import ../records/register { MemberId }
import ../service/days { day_of }
import ../service/periods { Period, split }
import ./effect { Effect }
import ./form_dialog { FormDialog }
import ./words { fact_text, span_text }

pub view SplitForm(id: MemberId, periods: [Period], period: Period, on.close) {
  var date: time.Date? = none

  <FormDialog
    title="Split a period"
    accept="Split period"
    change={:split_period(id, period, @date)}
    on.close={on.close()}
  >
    <p>
      "{fact_text(period.fact)}, {span_text(period.span)}. A split never changes the credit, and lets you correct each part by itself."
    </p>
    <label>"The second part begins on" <input type="date" value={edit @date}/></label>
    if @date is some(typed)
        and day_of(typed) is some(day)
        and period.can_split_at(day)
        and periods.find(period) is some(index) {
      <Effect before={periods} after={split(periods, index, day)}/>
    }
  </FormDialog>
}
