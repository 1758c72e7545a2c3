// The form for adding a period to a member's record, or correcting one.
import text_search
import widgets/combobox
import ../records/register { MemberId }
import ../records/reports { Kind, Report, report_of }
import ../service/periods { Period, Reason, all_but }
import ../store
import ./effect { Effect }
import ./form_dialog { FormDialog }

// `was` is the period to correct, or none to add one.
pub view PeriodForm(id: MemberId, periods: [Period], was: Period?, on.close) {
  var report = if was is some(period) { report_of(period, store.register) } else { Report {} }
  live proposed = period_if_valid(@report, id, was)

  <FormDialog
    title={if was is none { "Add a period" } else { "Correct a period" }}
    accept="Save period"
    change={:file_report(id, @report, was)}
    on.close={on.close()}
  >
    <div class="segmented" role="group" aria-label="Kind of period">
      for kind in Kind.all {
        <button type="button" aria-pressed={@report.kind == kind} on.click={@report.kind = kind}>
          {kind.label}
        </button>
      }
    </div>
    <ReportFields report={edit @report}/>
    if @proposed is some(period) {
      if all_but(periods, was).any(other => are_same_job(other, period)) {
        <p class="alert warning">
          "This employer already reports work on some of these days, and only the lowest report counts. For two posts with one employer, enter their total as one period."
        </p>
      }
      <Effect before={periods} after={all_but(periods, was) + [period]}/>
    }
  </FormDialog>
}

fn period_if_valid(report: Report, id: MemberId, was: Period?) -> Period? {
  report.period(store.register, id, was: was) catch _ { none }
}

fn are_same_job(a: Period, b: Period) -> Bool {
  a.fact is :work(employer, _)
    and b.fact is :work(other, _)
    and employer == other
    and a.span.overlaps(b.span)
}

view ReportFields(edit report: Report) {
  if @report.kind is :transfer {
    <label>"From which fund" <input value={edit @report.source}/></label>
  } else {
    <EmployerField name={edit @report.source}/>
  }
  <div class="pair">
    <label>"First day" <input type="date" value={edit @report.first}/></label>
    <label>
      "Last day"
      <input type="date" aria-label="Last day" value={edit @report.last}/>
      if @report.kind is not :transfer { <small>"Leave it blank if it's still going on."</small> }
    </label>
  </div>
  <div class="pair">
    if @report.kind is :leave {
      <label>
        "Reason"
        <select value={edit @report.reason}>
          for reason in Reason.all { <option value={reason.name}>{reason.label}</option> }
        </select>
      </label>
    } else {
      <label>
        if @report.kind is :work { "Percent of full time" } else { "Percent toward the benefit" }
        <input inputmode="decimal" value={edit @report.percent}/>
      </label>
    }
    <label>"Reference" <input placeholder="Optional" value={edit @report.reference}/></label>
  </div>
}

view EmployerField(edit name: Text) {
  live matches =
    store.register.employers.values().filter(it => text_search.contains(it, @name)).sorted()
  live is_new = not @name.is_blank() and store.register.employer_named(@name) is none

  <label>
    "Employer"
    <combobox.Combobox
      aria-label="Employer"
      autofocus={@name.is_empty()}
      text={@name}
      options={@matches}
      no_options=""
      on.input={@name = value}
      on.pick={@name = value}
    >
      view row(employer) { {employer} }
    </combobox.Combobox>
    <small>
      if @is_new {
        "This will be added as a new employer."
      } else {
        {store.register.news_of_name(@name) else "Choose one, or type a new name."}
      }
    </small>
  </label>
}
