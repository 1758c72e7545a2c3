// The fields of the forms that change the rules.
import editing { Draft }
import icons { Icon }
import ../records/changes { Settings }
import ../service/rules { Counts, Forfeiture, Measure, Milestone, Overlap, RuleSet }

pub view RuleSetFields(edit rules: Draft<RuleSet>) {
  <WorkRules rules={edit @rules}/>
  <LeaveRules rules={edit @rules}/>
  <BreakRules rules={edit @rules}/>
}

view WorkRules(edit rules: Draft<RuleSet>) {
  <fieldset>
    <legend>"Part time, overlaps and transfers"</legend>
    <NumberField
      label="A whole day of eligibility needs"
      unit="%"
      hint="Less than this counts in proportion, as it always does for the benefit."
      value={edit @rules.whole_day_percent}
    />
    <label>
      "Overlapping jobs, for the benefit"
      <select value={edit @rules.overlap}>
        for choice in Overlap.all { <option value={choice.name}>{choice.label}</option> }
      </select>
    </label>
    <label>"Transfers count toward" <CountsSelect value={edit @rules.transfers}/></label>
  </fieldset>
}

view LeaveRules(edit rules: Draft<RuleSet>) {
  <fieldset>
    <legend>"Unpaid leave"</legend>
    <p class="muted whole">"What each kind counts toward, and for how many days in a row."</p>
    for i, rule in @rules.leave key i {
      label = (rule.reason.value() else continue).label
      <div class="leave-rule whole">
        <span>{label}</span>
        <CountsSelect aria-label="{label} leave counts toward" value={edit @rules.leave[i].counts}/>
        <span class="input">
          <input
            aria-label="{label} leave limit"
            inputmode="numeric"
            placeholder="No limit"
            value={edit @rules.leave[i].limit}
          />
          <span>"days"</span>
        </span>
      </div>
    }
  </fieldset>
}

view BreakRules(edit rules: Draft<RuleSet>) {
  <fieldset>
    <legend>"Gaps and breaks"</legend>
    <NumberField
      label="Bridge a gap of up to"
      unit="days"
      hint="It counts toward eligibility, once the member is back."
      value={edit @rules.bridge_days}
    />
    <NumberField
      label="A gap is a break from"
      unit="days"
      hint="A shorter one never costs earlier service."
      value={edit @rules.break_days}
    />
    <NumberField
      label="A member is vested after"
      unit="years"
      hint="That's of eligibility. No break can take vested service."
      value={edit @rules.vesting_years}
    />
    <label>
      "At a break, unvested service"
      <select value={edit @rules.forfeiture}>
        for choice in Forfeiture.all { <option value={choice.name}>{choice.label}</option> }
      </select>
    </label>
  </fieldset>
}

pub view Milestones(edit rules: Draft<Settings>) {
  fn add() {
    @rules.milestones.push(Draft.of(Milestone {
      id: Random.below(1 << 50),
      name: "Long service",
      years: 25,
      measure: :eligibility,
    }))
  }

  <fieldset>
    <legend>"Milestones after vesting"</legend>
    for i, milestone in @rules.milestones {
      <div class="milestone-rule whole">
        <input aria-label="Name of milestone {i + 1}" value={edit @rules.milestones[i].name}/>
        <span class="input">
          <input
            aria-label="Years for milestone {i + 1}"
            inputmode="numeric"
            value={edit @rules.milestones[i].years}
          />
          <span>"years"</span>
        </span>
        <select
          aria-label="Service for milestone {i + 1}"
          value={edit @rules.milestones[i].measure}
        >
          for choice in Measure.all { <option value={choice.name}>{choice.label}</option> }
        </select>
        <button
          type="button"
          class="ghost icon"
          aria-label="Remove {milestone.name.text()}"
          on.click={_ = @rules.milestones.remove(i)}
        >
          <Icon name={icons.trash_2}/>
        </button>
      </div>
    }
    <div class="whole">
      <button type="button" on.click={add()}><Icon name={icons.plus}/>"Add milestone"</button>
    </div>
  </fieldset>
}

pub view WorklistRules(edit rules: Draft<Settings>) {
  <fieldset>
    <legend>"The worklist"</legend>
    <NumberField
      label="Ask about a gap of more than"
      unit="days"
      value={edit @rules.query_gap_days}
    />
    <NumberField
      label="Ask when jobs add up to more than"
      unit="%"
      value={edit @rules.query_percent}
    />
  </fieldset>
}

view NumberField(label: Str, unit: Str, hint: Str = "", ...input) {
  <label>
    {label}
    <span class="input">
      <input aria-label={label} inputmode="numeric" .../><span>{unit}</span>
    </span>
    if hint != "" { <small>{hint}</small> }
  </label>
}

view CountsSelect(edit value: Draft<Counts>, ...select) {
  <select value={edit @value} ...>
    for choice in Counts.all { <option value={choice.name}>{choice.label}</option> }
  </select>
}
