// What becomes of a member's record when two employers turn out to be one.
import ../service/periods { EmployerId, Fact, Period }
import ./register { ImportedRow, Member }

pub data Merge { merged: EmployerId, kept: EmployerId }

pub fn Merge.employer(self, id: EmployerId) -> EmployerId {
  if id == @merged { @kept } else { id }
}

fn Merge.fact(self, fact: Fact) -> Fact {
  match fact {
    :work(id, share) => :work(@employer(id), share)
    :leave(id, reason) => :leave(@employer(id), reason)
    :transfer(_, _) => fact
  }
}

// Remembered rows move too, even for a member with no period left to move. An old return's name
// will mean the kept employer, so it would otherwise file again what the clerk has put right.
pub fn Merge.member(self, take member: Member) -> Member {
  rows = member.imported.map(row => ImportedRow { ..row, fact: @fact(row.fact) })
  Member {
    ..member,
    periods: member.periods.map(period => Period { ..period, fact: @fact(period.fact) }),
    imported: Set.of(rows).into_list(),
  }
}
