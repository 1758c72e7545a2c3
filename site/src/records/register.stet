// Everything that the page saves: the fund's rules, its employers and its members.
import json { Json }
import unicode
import ../service/choices { is_offered, is_settled, leaves_no_day_bare, settle }
import ../service/days { Day, Span }
import ../service/findings { Finding, choices_cover_their_days, findings_of }
import ../service/last_days {
  accept_last_day, are_ends_of_two, ends_dropped_by, found_ends_are_disputed, is_accepted,
  is_an_earlier_end, open_end_before, other_ends_stay, runs_past, would_drop_an_end,
}
import ../service/notes { Note, has_no_note, keeps_other_explanations, note_on, withdraw_notes }
import ../service/periods { EmployerId, Fact, Period, agree_on_every_day, marked_for_split, split }
import ../service/rules { Name, Rules, usual_rules }
import ./merges { Merge, is_merged, moves_rows }
import ./refusals { Refusal }

part register/employers, register/members, register/answers, register/specs

// A member's number is the fund's own, such as "HC-1042". It's kept in capitals.
pub type MemberId = Text

pub data Person { name: Name, born: Day? = none }

// `imported` has each row that an import has filed for the member, or found on their record.
pub data Member {
  person: Person,
  periods: List<Period> = [],
  notes: List<Note> = [],
  imported: List<ImportedRow> = [],
}

// Rows are the same if they'd give a member the same period, whatever the reference.
pub data ImportedRow { span: Span, fact: Fact }

// A fund's spelling comes from the member's other periods, which may have gone by the next import.
pub fn row_for(period: Period) -> ImportedRow {
  :transfer(fund, share) = period.fact
    else return ImportedRow { span: period.span, fact: period.fact }
  ImportedRow { span: period.span, fact: :transfer(unicode.name_key(fund), share) }
}

// Returns none unless it has a letter or a digit, and works in the address of the member's record.
pub fn member_id(typed: Str) -> MemberId? {
  id = unicode.upper(unicode.trim(typed))
  address: Href = "/members/{id}"
  if address.is_valid() and id.bytes.any(c => c is 'A'..='Z' | '0'..='9') { id } else { none }
}

data FormerName { name: Name, employer: EmployerId }

// `former_names` are in the order that they were given up.
pub type Register {
  pub fund: Name = "Our pension fund",
  pub rules: Rules,
  pub is_sample: Bool = false,
  pub readonly employers: Map<EmployerId, Name> = Map(),
  pub readonly members: Map<MemberId, Member> = Map(),
  pub readonly next_employer: EmployerId = 1,
  former_names: List<FormerName> = [],
}
  // No period names an employer that isn't on the register.
  claim every _, member in @members {
    every period in member.periods { is_known(period.fact, @employers) }
  }
  claim every id, _ in @employers { id < @next_employer }

pub Register is Json

pub fn Register.new() -> Register { Register { rules: usual_rules() } }

fn is_known(fact: Fact, employers: Map<EmployerId, Name>) -> Bool {
  employers.has(fact.employer() else return true)
}
