// Who a member is, as a clerk types it, before it has been checked.
import time
import unicode
import ../service/days { date_of }
import ../service/rules { Name }
import ./refusals { Refusal }
import ./register { MemberId, Person, Register, member_id }
import ./reports { day_in_range }

pub data Details { name: Text = "", number: Text = "", born: time.Date? = none }

pub fn details_of(id: MemberId, person: Person) -> Details {
  Details { name: person.name, number: id, born: person.born.map(date_of) }
}

pub fn name_from(typed: Str) -> Name { Name.of(unicode.trim(typed)) else fail Refusal.no_name }

// `was` is the member's number until now, or none for a new member.
pub fn save_member(edit register: Register, was: MemberId?, details: Details) {
  person = Person {
    name: name_from(details.name),
    born: details.born.map(date => day_in_range(date)),
  }

  id = member_id(details.number) else fail Refusal.no_number
  earlier = was else return register.add_member(id, person)

  if person.born is some(born) and register.member(earlier).periods.any(it => it.span.from < born) {
    fail Refusal.before_birth
  }

  register.amend_member(earlier, id, person)
}
