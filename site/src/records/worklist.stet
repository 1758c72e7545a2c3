// The findings of the whole register, gathered in one list.
import ../service/findings { Concern, Finding, findings_of }
import ../service/periods { EmployerId }
import ../service/rules { Rules }
import ./register { Member, MemberId, Register }

pub table Topic | label: Str {
  gap           | "Gap"
  conflict      | "Conflicting reports"
  stray_leave   | "Leave with no job"
  overbooked    | "Overbooked"
  overlap       | "Overlapping transfer"
}

pub fn topic_of(concern: Concern) -> Topic {
  match concern {
    :gap => :gap
    :shares_differ(_, _) | :reasons_differ(_, _) | :ends_differ(_, _) => :conflict
    :leave_without_job(_) => :stray_leave
    :overbooked(_) => :overbooked
    :transfer_overlaps(_) => :overlap
  }
}

// An item is open until it has a note.
pub data Item { id: MemberId, finding: Finding, note: Text? }

// Whether any of the reports behind the item is this employer's.
pub fn Item.is_about(self, employer: EmployerId, register: Register) -> Bool {
  member = register.members.get(@id) else return false
  @finding.evidence(member.periods).any(period => period.fact.employer() == employer)
}

pub fn items_for(id: MemberId, member: Member, rules: Rules) -> List<Item> {
  findings_of(member.periods, rules)
    .map(finding => Item { id, finding, note: member.note_on(finding) })
}

pub fn worklist_of(register: Register) -> List<Item> {
  var items = List<Item>()
  for id, member in register.members { items.append(items_for(id, member, register.rules)) }
  items
}
