// The fields of the forms that change the rules.
import editing { Draft }
import icons { Icon }
import ../records/changes { Settings }
import ../service/periods { Reason }
import ../service/rules { Counts, Forfeiture, LeaveRule, Measure, Milestone, Overlap, RuleSet }

// One rule of a set.
pub type Field =
  | whole_day_percent
  | overlap
  | transfers
  | leave_counts(Reason)
  | leave_limit(Reason)
  | bridge_days
  | break_days
  | vesting_years
  | forfeiture

// In the order that the form has them.
pub fn all_fields() -> List<Field> {
  for_leave = Reason.all.flat_map(it => [Field.leave_counts(it), :leave_limit(it)])
  [Field.whole_day_percent, :overlap, :transfers]
    + for_leave
    + [Field.bridge_days, :break_days, :vesting_years, :forfeiture]
}

pub table Field.label(self) -> Text {
  :whole_day_percent    => "A whole day of eligibility needs"
  :overlap              => "Overlapping jobs, for the benefit"
  :transfers            => "Transfers count toward"
  :leave_counts(reason) => "{reason.label} leave counts toward"
  :leave_limit(reason)  => "{reason.label} leave limit"
  :bridge_days          => "Bridge a gap of up to"
  :break_days           => "A gap is a break from"
  :vesting_years        => "A member is vested after"
  :forfeiture           => "At a break, unvested service"
}

// Copies what the field shows, whether or not that fits.
pub fn Field.carry(self, from: Draft<RuleSet>, edit to: Draft<RuleSet>) {
  match self {
    :whole_day_percent => to.whole_day_percent = from.whole_day_percent
    :overlap => to.overlap = from.overlap
    :transfers => to.transfers = from.transfers
    :leave_counts(reason) | :leave_limit(reason) => {
      row = from.leave.first_where(it => it.reason.value() == reason) else panic("it had a field")

      // A restored backup's set may leave out a kind of leave, which then counts for nothing.
      if not to.leave.any(it => it.reason.value() == reason) {
        to.leave.push(Draft.of(LeaveRule { reason, counts: :nothing }))
      }

      edit rule = to.leave.first_where(it => it.reason.value() == reason) else panic("it's there")
      if self is :leave_counts(_) { rule.counts = row.counts } else { rule.limit = row.limit }
    }
    :bridge_days => to.bridge_days = from.bridge_days
    :break_days => to.break_days = from.break_days
    :vesting_years => to.vesting_years = from.vesting_years
    :forfeiture => to.forfeiture = from.forfeiture
  }
}

// `on.enter` comes whenever the clerk types or chooses in a field.
pub view RuleSetFields(edit rules: Draft<RuleSet>, on.enter: Field) {
  <WorkRules rules={edit @rules} on.enter={on.enter(value)}/>
  <LeaveRules rules={edit @rules} on.enter={on.enter(value)}/>
  <BreakRules rules={edit @rules} on.enter={on.enter(value)}/>
}

view WorkRules(edit rules: Draft<RuleSet>, on.enter: Field) {
  <fieldset>
    <legend>"Part time, overlaps and transfers"</legend>
    <NumberField
      label={Field.whole_day_percent.label()}
      unit="%"
      hint="Less than this counts in proportion, as it always does for the benefit."
      value={edit @rules.whole_day_percent}
      on.input={on.enter(:whole_day_percent)}
    />
    <label>
      {Field.overlap.label()}
      <select value={edit @rules.overlap} on.input={on.enter(:overlap)}>
        for choice in Overlap.all { <option value={choice.name}>{choice.label}</option> }
      </select>
    </label>
    <label>
      {Field.transfers.label()}
      <CountsSelect value={edit @rules.transfers} on.input={on.enter(:transfers)}/>
    </label>
  </fieldset>
}

view LeaveRules(edit rules: Draft<RuleSet>, on.enter: Field) {
  <fieldset>
    <legend>"Unpaid leave"</legend>
    <p class="muted whole">"What each kind counts toward, and for how many days in a row."</p>
    for i, rule in @rules.leave key i {
      reason = rule.reason.value() else continue
      <div class="leave-rule whole">
        <span>{reason.label}</span>
        <CountsSelect
          aria-label={Field.leave_counts(reason).label()}
          value={edit @rules.leave[i].counts}
          on.input={on.enter(:leave_counts(reason))}
        />
        <span class="input">
          <input
            aria-label={Field.leave_limit(reason).label()}
            inputmode="numeric"
            placeholder="No limit"
            value={edit @rules.leave[i].limit}
            on.input={on.enter(:leave_limit(reason))}
          />
          <span>"days"</span>
        </span>
      </div>
    }
  </fieldset>
}

view BreakRules(edit rules: Draft<RuleSet>, on.enter: Field) {
  <fieldset>
    <legend>"Gaps and breaks"</legend>
    <NumberField
      label={Field.bridge_days.label()}
      unit="days"
      hint="It counts toward eligibility, once the member is back."
      value={edit @rules.bridge_days}
      on.input={on.enter(:bridge_days)}
    />
    <NumberField
      label={Field.break_days.label()}
      unit="days"
      hint="A shorter one never costs earlier service."
      value={edit @rules.break_days}
      on.input={on.enter(:break_days)}
    />
    <NumberField
      label={Field.vesting_years.label()}
      unit="years"
      hint="That's of eligibility. No break can take vested service."
      value={edit @rules.vesting_years}
      on.input={on.enter(:vesting_years)}
    />
    <label>
      {Field.forfeiture.label()}
      <select value={edit @rules.forfeiture} on.input={on.enter(:forfeiture)}>
        for choice in Forfeiture.all { <option value={choice.name}>{choice.label}</option> }
      </select>
    </label>
  </fieldset>
}

pub view Milestones(edit rules: Draft<Settings>) {
  fn add() {
    @rules.milestones.push(Draft.of(Milestone {
      id: Random.below(1 << 50),
      name: "Long service",
      years: 25,
      measure: :eligibility,
    }))
  }

  <fieldset>
    <legend>"Milestones after vesting"</legend>
    for i, milestone in @rules.milestones {
      <div class="milestone-rule whole">
        <input aria-label="Name of milestone {i + 1}" value={edit @rules.milestones[i].name}/>
        <span class="input">
          <input
            aria-label="Years for milestone {i + 1}"
            inputmode="numeric"
            value={edit @rules.milestones[i].years}
          />
          <span>"years"</span>
        </span>
        <select
          aria-label="Service for milestone {i + 1}"
          value={edit @rules.milestones[i].measure}
        >
          for choice in Measure.all { <option value={choice.name}>{choice.label}</option> }
        </select>
        <button
          type="button"
          class="ghost icon"
          aria-label="Remove {milestone.name.text()}"
          on.click={_ = @rules.milestones.remove(i)}
        >
          <Icon name={icons.trash_2}/>
        </button>
      </div>
    }
    <div class="whole">
      <button type="button" on.click={add()}><Icon name={icons.plus}/>"Add milestone"</button>
    </div>
  </fieldset>
}

pub view WorklistRules(edit rules: Draft<Settings>) {
  <fieldset>
    <legend>"The worklist"</legend>
    <NumberField
      label="Ask about a gap of more than"
      unit="days"
      value={edit @rules.query_gap_days}
    />
    <NumberField
      label="Ask when jobs add up to more than"
      unit="%"
      value={edit @rules.query_percent}
    />
  </fieldset>
}

view NumberField(label: Str, unit: Str, hint: Str = "", ...input) {
  <label>
    {label}
    <span class="input">
      <input aria-label={label} inputmode="numeric" .../><span>{unit}</span>
    </span>
    if hint != "" { <small>{hint}</small> }
  </label>
}

view CountsSelect(edit value: Draft<Counts>, ...select) {
  <select value={edit @value} ...>
    for choice in Counts.all { <option value={choice.name}>{choice.label}</option> }
  </select>
}
