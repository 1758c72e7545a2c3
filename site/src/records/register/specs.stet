// The terms in which claims say what a change leaves alone. They're only for the prover.
part of register

// The member's periods, or none at all for a number that isn't on the register.
pub spec fn Register.periods_of(self, id: MemberId) -> List<Period> {
  @members.get(id)?.periods else []
}

pub spec fn Register.notes_of(self, id: MemberId) -> List<Note> { @members.get(id)?.notes else [] }

pub spec fn Register.imported_of(self, id: MemberId) -> List<ImportedRow> {
  @members.get(id)?.imported else []
}

// The rules are the same, and so is every other member's record.
pub spec fn keeps_the_others(was: Register, now: Register, id: MemberId) -> Bool {
  now.rules == was.rules
    and every other, member in was.members { other == id or now.members.get(other) == member }
}

// The rules are the same, and every member still has all that they had, with any new periods last.
pub spec fn only_adds(was: Register, now: Register) -> Bool {
  now.rules == was.rules and every id, member in was.members {
    now.members.get(id) is some(kept)
      and kept.person == member.person
      and kept.notes == member.notes
      and kept.periods.size >= member.periods.size
      and every i in 0..member.periods.size { kept.periods[i] == member.periods[i] }
  }
}

// No row has been forgotten. Each new period's row was unknown until now, and is remembered.
pub spec fn files_only_new_rows(was: Register, now: Register) -> Bool {
  every id: MemberId {
    (every row in was.imported_of(id) { now.imported_of(id).has(row) })
      and every i in was.periods_of(id).size..now.periods_of(id).size {
        row = row_for(now.periods_of(id)[i])
        now.imported_of(id).has(row) and not was.imported_of(id).has(row)
      }
  }
}

// Each member's record is as it was, but that this employer's rows have been forgotten.
pub spec fn forgets_just_rows_from(was: Register, now: Register, employer: EmployerId) -> Bool {
  every id: MemberId {
    now.members.get(id) == was.members.get(id).map(member => member.without_rows_from(employer))
  }
}

// The registers differ in nothing but this member's periods.
pub spec fn differ_only_in_periods(was: Register, now: Register, id: MemberId) -> Bool {
  differ_only_in_periods_and_notes(was, now, id) and now.notes_of(id) == was.notes_of(id)
}

spec fn differ_only_in_periods_and_notes(was: Register, now: Register, id: MemberId) -> Bool {
  now.fund == was.fund
    and now.rules == was.rules
    and now.employers == was.employers
    and now.members.get(id)?.person == was.members.get(id)?.person
    and now.members.get(id)?.imported == was.members.get(id)?.imported
    and every other: MemberId {
      other == id or now.members.get(other) == was.members.get(other)
    }
}
