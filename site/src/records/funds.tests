// Small registers for tests to begin from.
import ../service/fixtures { day }
import ../service/periods { Period }
import ../service/rules { Rules }
import ./changes { Change }
import ./register { MemberId, Person, Register }

const ada: (MemberId, Person) = ("M-1", Person { name: "Ada", born: day("1980-06-15") })

const ann_bo_and_cy: List<(MemberId, Person)> = [
  ("A-1", Person { name: "Ann" }),
  ("B-2", Person { name: "Bo" }),
  ("C-3", Person { name: "Cy" }),
]

// Employers are numbered from 1. Each record is that of the next of `people`.
fn register_of(
  employers: [Str],
  people: [(MemberId, Person)],
  records: [List<Period>],
) -> Register {
  var register = Register()
  for name in employers { _ = register.add_employer(name) }
  for index, periods in records {
    (id, person) = people[index]
    register.add_member(id, person)
    for period in periods { register.add_period(id, period) }
  }

  register
}

// Employer 1 is the Library and 2 is the School. The only member is Ada, whose number is M-1.
pub fn register_with(periods: [Period]) -> Register {
  register_of(["Library", "School"], [ada], [periods])
}

// The employers are the same, and the members are Ann, Bo and Cy, as far as there are records.
pub fn fund_with(rules: Rules, records: [List<Period>]) -> Register {
  var register = register_of(["Library", "School"], ann_bo_and_cy, records)
  register.rules = rules
  register
}

// The same under the usual rules, with the Libary as employer 3.
pub fn misspelled_fund(records: [List<Period>]) -> Register {
  register_of(["Library", "School", "Libary"], ann_bo_and_cy, records)
}

// Both employers are as they are on the register now.
pub fn merge_of(register: Register, merged: Int, kept: Int) -> Change {
  :merge_employers(register.employer(merged) else panic("no employer"), register.employer(kept))
}
