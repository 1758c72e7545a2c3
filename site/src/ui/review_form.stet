// The form for dealing with one finding: choosing the report that's right, or explaining it.
import ../records/changes { Change }
import ../records/worklist { Item, topic_of }
import ../service/findings { settle }
import ../service/periods { Period }
import ../store
import ./effect { Effect }
import ./explanations { finding_text, source_name }
import ./form_dialog { FormDialog }
import ./geometry { source_of }
import ./words { fact_text, span_text }

pub view ReviewForm(item: Item, on.close) {
  var accepted: Period? = none
  var note: Text = item.note else ""
  live periods = store.register.members.get(item.id)?.periods else []
  live is_a_choice = item.finding.concern.is_a_choice()
  live change: Change = if @accepted is some(period) {
    :settle(item.id, item.finding, period)
  } else {
    :explain(item.id, item.finding, @note)
  }

  <FormDialog
    title="{topic_of(item.finding.concern).label}: {store.register.members.get(item.id)?.person.name else item.id}"
    accept={if @accepted is none { "Save note" } else { "Settle" }}
    change={@change}
    on.close={on.close()}
  >
    <p>
      <strong>"{span_text(item.finding.span)}."</strong>
      " {finding_text(item.finding, store.register)}"
    </p>
    if @is_a_choice {
      <fieldset class="evidence">
        <legend>"Which is right for these days?"</legend>
        for i, period in item.finding.evidence(@periods) key i {
          <label>
            <input
              type="radio"
              name="answer"
              checked={@accepted == period}
              on.change={@accepted = period}
            />
            <Evidence period={period}/>
          </label>
        }
        <label>
          <input
            type="radio"
            name="answer"
            checked={@accepted is none}
            on.change={@accepted = none}
          />
          "Leave them as they are, with a note"
        </label>
      </fieldset>
    } else if item.finding.concern is not :gap {
      <div class="evidence">
        for i, period in item.finding.evidence(@periods) key i { <Evidence period={period}/> }
      </div>
    }
    if @accepted is some(period) {
      <p class="muted">"These days will be taken out of the reports that disagree with it."</p>
      <Effect before={@periods} after={settle(@periods, item.finding, period.fact)}/>
    } else {
      <label>
        "Explanation"
        <textarea aria-label="Explanation" value={edit @note}></textarea>
        <small>
          "A note takes this off the worklist, and changes no credit. If a period is wrong or missing, mend that instead."
        </small>
      </label>
    }
  </FormDialog>
}

view Evidence(period: Period) {
  <span class="two-lines">
    <span>"{fact_text(period.fact)}, {source_name(source_of(period.fact), store.register)}"</span>
    <small>
      {span_text(period.span)} if period.reference != "" { " · {period.reference}" }
    </small>
  </span>
}
