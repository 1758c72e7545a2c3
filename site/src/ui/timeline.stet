// A drawing of a member's history: what was reported above, and what it earns below.
import icons { Icon }
import ../service/days { Day }
import ../service/findings { Finding }
import ../service/ledger { Ledger }
import ../service/periods { Fact, Period }
import ../service/rules { Measure }
import ../service/stretches { Stretch }
import ../store
import ../store/calendar
import ./explanations { finding_text, source_name, stretch_reasons, stretch_title }
import ./geometry { Lane, Scale, lanes_of, scale_for }
import ./words { credit_text, days_text, fact_text, percent_text, service_text, span_text }

pub view Timeline(periods: [Period], ledger: Ledger, open_findings: [Finding], on.open: Period) {
  // The choice is kept as a day, so that it stays in place when the stretches are cut anew.
  var chosen_day: Day? = none
  live scale = scale_for(periods, calendar.as_of)
  live chosen = ledger.stretches.find_where(it => it.span.has(@chosen_day else calendar.as_of))

  fn choose(index: Int) {
    @chosen_day = (ledger.stretches.get(index) else return).span.from
  }

  <div class="timeline">
    <div class="legend">
      <span class="hint">
        "Choose a bar to correct it, or a stretch of credit to have it explained."
      </span>
      <span class="key">"Work"</span>
      <span class="key is-leave">"Unpaid leave"</span>
      <span class="key is-transfer">"Transfer"</span>
      if ledger.kept_from > 0 { <span class="key is-forfeited">"Forfeited"</span> }
    </div>
    <div class="lanes">
      <div class="backdrop">
        <YearLines scale={@scale}/>
        <div class="future" style.left="{@scale.at(ledger.end)}%"></div>
        if @chosen is some(index) and ledger.stretches.get(index) is some(stretch) {
          <div
            class="spotlight"
            style.left="{@scale.at(stretch.span.from)}%"
            style.width="{@scale.width(stretch.span)}%"
          ></div>
        }
      </div>
      for i, lane in lanes_of(periods) key i {
        <ReportLane lane={lane} scale={@scale} on.open={on.open(value)}/>
      }
      if not open_findings.is_empty() { <FindingLane findings={open_findings} scale={@scale}/> }
      <div class="lane credit">
        <div class="lane-name">
          for measure in Measure.all { <span class="amount {measure.name}">{measure.label}</span> }
        </div>
        <div class="track">
          for index, stretch in ledger.stretches key index {
            <button
              class="plain column"
              class.is-forfeited={ledger.is_forfeited(index)}
              class.is-break={stretch.kind is :service_break(_)}
              style.left="{@scale.at(stretch.span.from)}%"
              style.width="{@scale.width(stretch.span)}%"
              aria-label="Stretch {index + 1}: {span_text(stretch.span)}"
              aria-pressed={@chosen == index}
              data-tip={stretch_title(stretch, store.register)}
              on.click={choose(index)}
            >
              <Levels stretch={stretch}/>
            </button>
          }
        </div>
      </div>
    </div>
    if @chosen is some(index) {
      <ChosenStretch ledger={ledger} index={index} on.choose={choose(value)}/>
    }
  </div>
}

pub view YearLines(scale: Scale) {
  for (year, at) in scale.ticks() key year {
    <div class="year" style.left="{at}%" aria-hidden="true"><span>"{year}"</span></div>
  }
}

view ReportLane(lane: Lane, scale: Scale, on.open: Period) {
  name = source_name(lane.source, store.register)

  <div class="lane">
    <div class="lane-name">{name}</div>
    <div>
      for i, row in lane.rows key i {
        <div class="track">
          for j, period in row key j {
            <button
              class="plain bar"
              class.is-leave={period.fact is :leave(_, _)}
              class.is-transfer={period.fact is :transfer(_, _)}
              class.is-open={period.span.is_open()}
              style.left="{scale.at(period.span.from)}%"
              style.width="{scale.width(period.span)}%"
              data-tip="{fact_text(period.fact)}, {span_text(period.span)}"
              aria-label="{name}: {fact_text(period.fact)}, {span_text(period.span)}"
              on.click={on.open(period)}
            >
              <span>{bar_label(period.fact)}</span>
            </button>
          }
        </div>
      }
    </div>
  </div>
}

view FindingLane(findings: [Finding], scale: Scale) {
  <div class="lane flags">
    <div class="lane-name">"To review"</div>
    <div class="track">
      for finding in findings key finding {
        <div
          class="flag"
          style.left="{scale.at(finding.span.from)}%"
          style.width="{scale.width(finding.span)}%"
          data-tip={finding_text(finding, store.register)}
        ></div>
      }
    </div>
  </div>
}

fn bar_label(fact: Fact) -> Text {
  match fact {
    :work(_, share) => percent_text(share)
    :leave(_, reason) => reason.label
    :transfer(_, share) => "Transfer, {percent_text(share)}"
  }
}

// A full band is a whole day's credit for each day.
view Levels(stretch: Stretch) {
  for measure in Measure.all {
    <span class="band {measure.name}">
      <span class="level" style.height="{F64(stretch.rate.toward(measure)) / 100.0}%"></span>
    </span>
  }
}

view ChosenStretch(ledger: Ledger, index: Size, on.choose: Int) {
  stretch = ledger.stretches.get(index) else return
  count = ledger.stretches.size

  <div class="chosen">
    <div class="story" aria-live="polite">
      <small class="muted">
        "Stretch {index + 1} of {count} · {span_text(stretch.span)} · {days_text(stretch.span.days())}"
      </small>
      <strong>{stretch_title(stretch, store.register)}</strong>
      <p>
        {stretch_reasons(stretch, store.register)}
        if ledger.is_forfeited(index) and not stretch.forfeits() {
          " A later break forfeited this credit."
        }
      </p>
    </div>
    for measure in Measure.all {
      <div class="two-lines gain {measure.name}">
        <small>{measure.label}</small>
        <span class="amount">
          if stretch.forfeits() {
            "−{credit_text(stretch.before.toward(measure))} d"
          } else {
            "+{credit_text(stretch.earned().toward(measure))} d"
          }
        </span>
        <small>"making {service_text(stretch.after().toward(measure))}"</small>
      </div>
    }
    <div class="steps">
      <button
        class="icon"
        aria-label="Earlier stretch"
        disabled={index == 0}
        on.click={on.choose(index - 1)}
      >
        <Icon name={icons.chevron_left}/>
      </button>
      <button
        class="icon"
        aria-label="Later stretch"
        disabled={index + 1 == count}
        on.click={on.choose(index + 1)}
      >
        <Icon name={icons.chevron_right}/>
      </button>
    </div>
  </div>
}

// A history in miniature, for the list of members.
pub view Strip(ledger: Ledger, scale: Scale) {
  <div class="strip" aria-hidden="true">
    for index, stretch in ledger.stretches key index {
      <span
        class="column"
        class.is-forfeited={ledger.is_forfeited(index)}
        style.left="{scale.at(stretch.span.from)}%"
        style.width="{scale.width(stretch.span)}%"
      >
        <Levels stretch={stretch}/>
      </span>
    }
  </div>
}
