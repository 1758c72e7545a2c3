import ./findings { findings_of }
import ./model { Choices, Entry, history, last_day }
import ./periods { facts_on }

test "settling ends the finding, keeps the choice and leaves other days alone" (
  entries: List<Entry>,
  choices: Choices,
) {
  (periods, rules) = (history(entries), choices.rules())
  finding = findings_of(periods, rules).first_where(it => it.concern.is_a_choice()) else return
  for accepted in finding.evidence(periods) {
    settled = settle(periods, finding, accepted.fact)
    expect not findings_of(settled, rules).has(finding)
    for day in 0..last_day by 36 {
      if finding.span.has(day) {
        expect facts_on(settled, day).has(accepted.fact)
      } else {
        expect facts_on(settled, day) == facts_on(periods, day)
      }
    }
  }
}
