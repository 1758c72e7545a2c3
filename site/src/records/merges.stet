// What becomes of a member's record when two employers turn out to be one.
import ../service/findings { Concern, Finding, findings_of }
import ../service/notes { Note, has_no_note }
import ../service/periods { EmployerId, Fact, Period }
import ../service/rules { Rules }
import ./register { ImportedRow, Member, MemberId, Register }

pub data Merge { merged: EmployerId, kept: EmployerId }

pub fn Merge.employer(self, id: EmployerId) -> EmployerId {
  if id == @merged { @kept } else { id }
}

fn Merge.fact(self, fact: Fact) -> Fact {
  match fact {
    :work(id, share) => :work(@employer(id), share)
    :leave(id, reason) => :leave(@employer(id), reason)
    :transfer(_, _) => fact
  }
}

fn Merge.finding(self, finding: Finding) -> Finding {
  concern: Concern = match finding.concern {
    :shares_differ(:employer(id), shares) => :shares_differ(:employer(@employer(id)), shares)
    :reasons_differ(id, reasons) => :reasons_differ(@employer(id), reasons)
    :leave_without_job(id) => :leave_without_job(@employer(id))
    :ends_differ(fact, last_day) => :ends_differ(@fact(fact), last_day)
    :shares_differ(:fund(_), _) | :gap | :overbooked(_) | :transfer_overlaps(_) => finding.concern
  }

  Finding { ..finding, concern }
}

pub fn Merge.member(self, take member: Member, rules: Rules) -> Member {
  claim moves_just_periods(member, result, self)
    and moves_rows(member.imported, result.imported, self)
  claim keeps_notes(member, result, self, rules)

  // Remembered rows move even if no period is left to. An old return's name will mean the kept
  // employer, so it would otherwise file again what the clerk has put right.
  rows = member.imported.map(row => ImportedRow { ..row, fact: @fact(row.fact) })
  imported = Set.of(rows).into_list()
  if not member.is_with(@merged) { return Member { ..member, imported } }

  periods = member.periods.map(period => Period { ..period, fact: @fact(period.fact) })
  carried = carried_notes(member, findings_of(periods, rules), @shown_notes(member, rules))
  Member { ..member, periods, notes: member.notes + carried, imported }
}

// Returns the notes that the worklist shows, under the kept employer's name. One whose finding has
// gone is left behind, since it could hide one of the kept employer's findings.
fn Merge.shown_notes(self, member: Member, rules: Rules) -> List<Note> {
  claim every finding: Finding {
    has_no_note(result, finding) == not was_explained(finding, member, self, rules)
  }

  findings_of(member.periods, rules)
    .filter_map(was => Note { finding: @finding(was), text: try member.note_on(was) })
}

// Returns the notes that the member needs, for each of `findings` to have what `shown` says of it.
fn carried_notes(member: Member, findings: [Finding], shown: [Note]) -> List<Note> {
  claim every note in result { not has_no_note(shown, note.finding) }
  claim every finding in findings {
    has_no_note(shown, finding) or not has_no_note(member.notes + result, finding)
  }

  var carried = List<Note>()
  for finding in findings {
    // Both employers may have had this finding, each with a note.
    texts = Set.of(shown.filter(it => it.explains(finding)).map(it => it.text)).into_list()
    if texts.is_empty() { continue }
    note = Note { finding, text: texts.join(" / ") }
    if member.note_on(finding) != note.text { carried.push(note) }
  }

  carried
}

pub data Moving { periods: Int, members: Int }

// How much merging this employer would move.
pub fn count_moving(register: Register, merged: EmployerId) -> Moving {
  counts = register.members.map(
    (_, member) => member.periods.count(period => period.fact.employer() == merged)
  )
  Moving { periods: counts.sum(), members: counts.count(it => it > 0) }
}

// The rest of this file is only for the prover.

// The merged employer has gone, and nothing else has changed but what was filed under it.
pub spec fn is_merged(was: Register, now: Register, merge: Merge) -> Bool {
  now.fund == was.fund
    and now.rules == was.rules
    and now.employers.has(merge.kept)
    and (every id: EmployerId {
      now.employers.get(id) == if id == merge.merged { none } else { was.employers.get(id) }
    })
    and every id: MemberId {
      match (was.members.get(id), now.members.get(id)) {
        (some(before), some(after)) =>
          moves_just_periods(before, after, merge) and keeps_notes(before, after, merge, was.rules)
        (before, after) => before == after
      }
    }
}

// What would be on record if it had been entered under the kept employer.
spec fn as_if_kept(fact: Fact, merge: Merge) -> Fact {
  match fact {
    :work(id, share) if id == merge.merged => :work(merge.kept, share)
    :leave(id, reason) if id == merge.merged => :leave(merge.kept, reason)
    else => fact
  }
}

// Totals and findings come from just the periods and the rules, so this settles those too.
spec fn moves_just_periods(was: Member, now: Member, merge: Merge) -> Bool {
  now.person == was.person
    and now.periods.size == was.periods.size
    and (every i in 0..was.periods.size {
      now.periods[i] == Period { ..was.periods[i], fact: as_if_kept(was.periods[i].fact, merge) }
    })
}

// No row is forgotten or made up.
pub spec fn moves_rows(was: [ImportedRow], now: [ImportedRow], merge: Merge) -> Bool {
  every row: ImportedRow {
    now.has(row) == any seen in was {
      row.span == seen.span and row.fact == as_if_kept(seen.fact, merge)
    }
  }
}

// A member with nothing to move has the same findings and notes. For any other, a finding that had
// a note still has one, and none is hidden unless all its days were explained under one name.
spec fn keeps_notes(was: Member, now: Member, merge: Merge, rules: Rules) -> Bool {
  if was.periods.all(period => period.fact.employer() != merge.merged) {
    return now.periods == was.periods and now.notes == was.notes
  }

  every finding in findings_of(now.periods, rules) {
    has_no_note(now.notes, finding)
      == (has_no_note(was.notes, finding) and not was_explained(finding, was, merge, rules))
  }
}

spec fn was_explained(finding: Finding, was: Member, merge: Merge, rules: Rules) -> Bool {
  any earlier in findings_of(was.periods, rules) {
    is_alike(earlier.concern, finding.concern, merge)
      and earlier.span.covers(finding.span)
      and not has_no_note(was.notes, earlier)
  }
}

// They're the same, unless the kept employer has taken the merged one's place.
spec fn is_alike(was: Concern, now: Concern, merge: Merge) -> Bool {
  match was {
    :shares_differ(:employer(id), shares) if id == merge.merged =>
      now == :shares_differ(:employer(merge.kept), shares)
    :reasons_differ(id, reasons) if id == merge.merged =>
      now == :reasons_differ(merge.kept, reasons)
    :leave_without_job(id) if id == merge.merged => now == :leave_without_job(merge.kept)
    :ends_differ(fact, last_day) => now == :ends_differ(as_if_kept(fact, merge), last_day)
    else => now == was
  }
}
