// Adding, changing and removing a member, and the periods on their record.
part of register

pub fn Register.member(self, id: MemberId) -> Member {
  @members.get(id) else fail Refusal.no_member
}

pub fn Register.add_member(edit self, id: MemberId, person: Person) {
  // Nobody's record is ever overwritten by a newcomer's.
  claim every other, member in old @members { @members.get(other) == member }

  if @members.has(id) { fail Refusal.number_taken }
  @members[id] = Member { person }
}

pub fn Register.amend_member(edit self, id: MemberId, new_id: MemberId, person: Person) {
  claim every other, member in old @members { other == id or @members.get(other) == member }
  claim if succeeds {
    @members.get(new_id)?.periods == (old @members).get(id)?.periods
      and @members.get(new_id)?.notes == (old @members).get(id)?.notes
      and @members.get(new_id)?.imported == (old @members).get(id)?.imported
  }

  if new_id != id and @members.has(new_id) { fail Refusal.number_taken }
  member = @members.swap_remove(id) else fail Refusal.no_member
  @members[new_id] = Member { ..member, person }
}

pub fn Register.remove_member(edit self, id: MemberId) { _ = @members.swap_remove(id) }

fn Register.set_periods(edit self, id: MemberId, take periods: List<Period>) {
  if not periods.all(period => is_known(period.fact, @employers)) { fail Refusal.no_employer }
  @members[id] = Member { ..@member(id), periods }
}

pub fn Register.add_period(edit self, id: MemberId, period: Period) {
  @set_periods(id, @member(id).periods + [period])
}

pub fn Register.remember(edit self, id: MemberId, row: ImportedRow) {
  edit member = @members.get(id) else fail Refusal.no_member
  if not member.imported.has(row) { member.imported.push(row) }
}

// A period is known by its value, so a change to one that another tab has changed is refused.
pub fn Register.replace_period(edit self, id: MemberId, was: Period, now: [Period]) {
  claim differ_only_in_periods(old self, self, id)
  claim if succeeds { (old self).periods_of(id).has(was) }
  claim if succeeds {
    is_permutation(@periods_of(id) + [was], (old self).periods_of(id) + now)
  }

  periods = @member(id).periods
  index = periods.find(was) else fail Refusal.outdated
  @set_periods(id, periods[..index] + now + periods[index + 1..])
}

pub fn Register.split_period(edit self, id: MemberId, period: Period, day: Day) {
  spec was = (old self).periods_of(id)
  claim succeeds == (was.has(period) and period.span.from < day < period.span.until)
  claim differ_only_in_periods(old self, self, id)
  claim if succeeds { agree_on_every_day(was, @periods_of(id)) }

  if not period.can_split_at(day) { fail Refusal.split_outside }
  periods = @member(id).periods
  index = periods.find(period) else fail Refusal.outdated
  @set_periods(id, split(marked_for_split(periods, index), index, day))
}
