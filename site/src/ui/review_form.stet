// The form for dealing with one finding: choosing the report or the last day that's right, or
// explaining it.
import ../records/changes { Change }
import ../records/register { MemberId }
import ../records/worklist { Item, topic_of }
import ../service/choices { settle }
import ../service/findings { Finding }
import ../service/last_days { accept_last_day, ends_dropped_by, open_end_before }
import ../service/periods { Period }
import ../store
import ./effect { Effect }
import ./explanations { finding_text, source_name }
import ./form_dialog { FormDialog }
import ./words { day_text, fact_text, span_text }
import ../service/daily { source_of }

type Answer = note | report(Period) | last_day

pub view ReviewForm(item: Item, on.close) {
  var answer = Answer.note
  var note: Text = item.note else ""
  live periods = store.register.members.get(item.id)?.periods else []
  live is_a_choice = item.finding.concern.is_a_choice()
  live change: Change = match @answer {
    :note => :explain(item.id, item.finding, @note, item.note)
    :report(period) => :settle(item.id, item.finding, period)
    :last_day => :accept_last_day(item.id, item.finding)
  }

  <FormDialog
    title="{topic_of(item.finding.concern).label}: {store.register.members.get(item.id)?.person.name else item.id}"
    accept={if @answer is :note { "Save note" } else { "Settle" }}
    change={@change}
    on.close={on.close()}
  >
    <p>
      <strong>"{span_text(item.finding.span)}."</strong>
      " {finding_text(item.finding, store.register)}"
    </p>
    if @is_a_choice {
      <fieldset class="evidence">
        <legend>"Which is right for these days?"</legend>
        for i, period in item.finding.evidence(@periods) key i {
          <Choice answer={:report(period)} chosen={edit @answer}>
            <Evidence period={period}/>
          </Choice>
        }
        <Choice answer={:note} chosen={edit @answer}>"Leave them as they are, with a note"</Choice>
      </fieldset>
    } else if item.finding.concern is not :gap {
      <div class="evidence">
        for i, period in item.finding.evidence(@periods) key i { <Evidence period={period}/> }
      </div>
    }
    if item.finding.concern is :ends_differ(_, last_day) {
      <fieldset class="evidence">
        <legend>"Did it end on {day_text(last_day)}?"</legend>
        <Choice answer={:last_day} chosen={edit @answer}>"Accept the last day"</Choice>
        <Choice answer={:note} chosen={edit @answer}>"Leave them as they are, with a note"</Choice>
      </fieldset>
      <EarlierEnd item={item}/>
    }
    if @answer is :report(period) {
      <p class="muted">"These days will be taken out of the reports that disagree with it."</p>
      settled = settle(@periods, item.finding, period.fact)
      <DroppedEnds id={item.id} settled={settled}/>
      <Effect before={@periods} after={settled}/>
    } else if @answer is :last_day {
      <p class="muted">
        "The reports that ran on past that day will end on it. One that began later, as for a rehire, stays."
      </p>
      accepted = accept_last_day(@periods, item.finding)
      <CutShort before={@periods} after={accepted} finding={item.finding}/>
      <Effect before={@periods} after={accepted}/>
    } else {
      <label>
        "Explanation"
        <textarea aria-label="Explanation" value={edit @note}></textarea>
        <small>
          "A note takes this off the worklist, and changes no credit. If a period is wrong or missing, mend that instead."
        </small>
      </label>
    }
  </FormDialog>
}

view EarlierEnd(item: Item) {
  member = store.register.members.get(item.id) else return
  earlier = open_end_before(item.finding, member.periods, member.notes, store.rules) else return

  <p class="alert warning">
    "{finding_text(earlier, store.register)} Review that first, since a later last day can't be accepted while it's open."
  </p>
}

// A report that began later doesn't stay whole if it's all that carries on from one that ran on.
view CutShort(before: [Period], after: [Period], finding: Finding) {
  for i, rest in after.filter(it => it.span.from > finding.span.from and not before.has(it)) key i {
    <p class="alert warning">
      "But the report from {day_text(rest.span.from)} would end on {day_text(rest.span.last())}, since it's taken to carry on from one that ends then."
    </p>
  }
}

view DroppedEnds(id: MemberId, settled: [Period]) {
  member = store.register.members.get(id) else return
  dropped = ends_dropped_by(member.periods, settled, member.notes, store.rules)

  for finding in dropped key finding {
    <p class="alert warning">
      "{finding_text(finding, store.register)} This choice would take that off the worklist unanswered, so review it first."
    </p>
  }
}

view Choice(answer: Answer, edit chosen: Answer, children: view()) {
  <label>
    <input type="radio" name="answer" checked={@chosen == answer} on.change={@chosen = answer}/>
    children()
  </label>
}

view Evidence(period: Period) {
  <span class="two-lines">
    <span>"{fact_text(period.fact)}, {source_name(source_of(period.fact), store.register)}"</span>
    <small>
      {span_text(period.span)} if period.reference != "" { " · {period.reference}" }
    </small>
  </span>
}
