// Where each member stands on a given day, as the lists show it.
import fields
import time
import ../service/days { Day, date_of }
import ../service/ledger { Ledger, ledger_of }
import ../service/projection { Move, project }
import ../service/rules { Rules }
import ../service/stretches { Credit }
import ./register { Member, MemberId, Register }
import ./worklist { items_for }

pub table Activity | label: Str {
  working          | "Working"
  on_leave         | "On leave"
  not_working      | "Not working"
}

pub data Standing {
  id: MemberId,
  name: Text,
  activity: Activity,
  eligibility: Int,
  benefit: Int,
  is_vested: Bool,
  next_milestone: Text,
  next_date: time.Date?,
  open_findings: Int,
}

pub Standing is fields.Fields

// Counts the member's service up to the end of `as_of`.
pub fn ledger_to(member: Member, rules: Rules, as_of: Day) -> Ledger {
  ledger_of(member.periods, rules, as_of + 1)
}

pub fn standings(register: Register, as_of: Day) -> List<Standing> {
  register.members.map((id, member) => {
    ledger = ledger_to(member, register.rules, as_of)
    next = project(member.periods, register.rules, ledger, :as_recorded).next()
    Standing {
      id,
      name: member.person.name,
      activity: activity_in(ledger),
      eligibility: ledger.total.eligibility,
      benefit: ledger.total.benefit,
      is_vested: ledger.is_vested(),
      next_milestone: next.map(((milestone, _)) => milestone.name) else "",
      next_date: next.map(((_, day)) => date_of(day)),
      open_findings: items_for(id, member, register.rules).count(item => item.note is none),
    }
  })
}

// Someone is on leave only if that's from every job that they have.
pub fn activity_in(ledger: Ledger) -> Activity {
  facts = ledger.stretches.last()?.facts else return :not_working
  jobs = facts.filter(fact => fact is :work(_, _))
  if jobs.is_empty() { return :not_working }

  away_from = facts.filter(fact => fact is :leave(_, _)).map(fact => fact.employer())
  if jobs.all(job => away_from.has(job.employer())) { :on_leave } else { :working }
}

// How a change would move one member's service and milestones.
pub data Shift {
  id: MemberId,
  name: Text,
  was: Credit,
  now: Credit,
  was_vested: Bool,
  is_vested: Bool,
  moves: List<Move>,
}

fn Shift.changes_service(self) -> Bool { @was != @now or @was_vested != @is_vested }

pub fn shifts_under(rules: Rules, register: Register, as_of: Day) -> List<Shift> {
  worst_first(register.members.map((id, member) => {
    shift_of(id, member, register.rules, member, rules, as_of)
  }))
}

// The same for a change to members' periods, which would leave the register as `proposed`.
pub fn shifts_to(proposed: Register, register: Register, as_of: Day) -> List<Shift> {
  var shifts = List<Shift>()
  for id, member in register.members {
    if proposed.members.get(id) is some(changed) and changed.periods != member.periods {
      shifts.push(shift_of(id, member, register.rules, changed, register.rules, as_of))
    }
  }

  worst_first(shifts)
}

fn shift_of(
  id: MemberId,
  member: Member,
  rules: Rules,
  changed: Member,
  new_rules: Rules,
  as_of: Day,
) -> Shift {
  (was, now) = (ledger_to(member, rules, as_of), ledger_to(changed, new_rules, as_of))
  ahead = project(member.periods, rules, was, :as_recorded)
  Shift {
    id,
    name: member.person.name,
    was: was.total,
    now: now.total,
    was_vested: was.is_vested(),
    is_vested: now.is_vested(),
    moves: project(changed.periods, new_rules, now, :as_recorded).moves_from(ahead),
  }
}

// Leaves out whoever isn't affected. Those who would lose their vesting come first, and then those
// who would lose the most eligibility. Those who would only have other dates come last.
fn worst_first(shifts: [Shift]) -> List<Shift> {
  shifts
    .filter(it => it.changes_service() or not it.moves.is_empty())
    .sorted_by(
      it => (
        not it.changes_service(),
        it.is_vested or not it.was_vested,
        it.now.eligibility - it.was.eligibility,
      )
    )
}
