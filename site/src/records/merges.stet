// What becomes of a member's record when two employers turn out to be one.
import ../service/findings { Concern, Finding, Note, findings_of }
import ../service/periods { EmployerId, Fact, Period }
import ../service/rules { Rules }
import ./register { ImportedRow, Member, Register }

pub data Merge { merged: EmployerId, kept: EmployerId }

pub fn Merge.employer(self, id: EmployerId) -> EmployerId {
  if id == @merged { @kept } else { id }
}

fn Merge.fact(self, fact: Fact) -> Fact {
  match fact {
    :work(id, share) => :work(@employer(id), share)
    :leave(id, reason) => :leave(@employer(id), reason)
    :transfer(_, _) => fact
  }
}

fn Merge.finding(self, finding: Finding) -> Finding {
  concern: Concern = match finding.concern {
    :shares_differ(:employer(id), shares) => :shares_differ(:employer(@employer(id)), shares)
    :reasons_differ(id, reasons) => :reasons_differ(@employer(id), reasons)
    :leave_without_job(id) => :leave_without_job(@employer(id))
    :ends_differ(fact, last_day) => :ends_differ(@fact(fact), last_day)
    :shares_differ(:fund(_), _) | :gap | :overbooked(_) | :transfer_overlaps(_) => finding.concern
  }

  Finding { ..finding, concern }
}

pub fn Merge.member(self, take member: Member, rules: Rules) -> Member {
  // Remembered rows move even if no period is left to. An old return's name will mean the kept
  // employer, so it would otherwise file again what the clerk has put right.
  rows = member.imported.map(row => ImportedRow { ..row, fact: @fact(row.fact) })
  imported = Set.of(rows).into_list()
  if not member.is_with(@merged) { return Member { ..member, imported } }

  periods = member.periods.map(period => Period { ..period, fact: @fact(period.fact) })
  carried = @carried_notes(member, findings_of(periods, rules), rules)
  Member { ..member, periods, notes: member.notes + carried, imported }
}

// Returns the notes to add, so that `findings` are explained as they were before the merge. Only
// those that were on show count, since an old one could hide one of the kept employer's findings.
fn Merge.carried_notes(self, member: Member, findings: [Finding], rules: Rules) -> List<Note> {
  shown = findings_of(member.periods, rules)
    .filter_map(was => Note { finding: @finding(was), text: try member.note_on(was) })

  var carried = List<Note>()
  for finding in findings {
    // Both employers may have had this finding, each with a note.
    texts = Set.of(shown.filter(it => it.explains(finding)).map(it => it.text)).into_list()
    if texts.is_empty() { continue }
    note = Note { finding, text: texts.join(" / ") }
    if member.note_on(finding) != note.text { carried.push(note) }
  }

  carried
}

pub data Moving { periods: Int, members: Int }

// How much merging this employer would move.
pub fn count_moving(register: Register, merged: EmployerId) -> Moving {
  counts = register.members.map(
    (_, member) => member.periods.count(period => period.fact.employer() == merged)
  )
  Moving { periods: counts.sum(), members: counts.count(it => it > 0) }
}
