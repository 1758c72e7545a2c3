// The employers on the register, and the names that they've had.
part of register

// An employer as it was at some moment. Renaming it, or merging another into it, adds a former
// name.
pub data Employer { id: EmployerId, name: Name, former_names: List<Name> }

pub fn Register.employer_name(self, id: EmployerId) -> Text {
  @employers.get(id) else "A former employer"
}

pub fn Register.employer(self, id: EmployerId) -> Employer? {
  claim result?.name == @employers.get(id)

  Employer {
    id,
    name: try @employers.get(id),
    former_names: @former_names.filter(it => it.employer == id).map(it => it.name),
  }
}

// A name means the employer on the register that had it last.
pub fn Register.employer_named(self, name: Str) -> EmployerId? {
  @employer_now_named(name) else @former_name(name)?.employer
}

// Returns none unless the name means an employer that has since been given another.
pub fn Register.news_of_name(self, name: Str) -> Text? {
  former = try @former_name(name)
  if @employer_now_named(name) is not none { return none }
  "{former.name} is now {@employer_name(former.employer)}."
}

fn Register.former_name(self, name: Str) -> FormerName? {
  @former_names.last_where(it => unicode.name_key(it.name) == unicode.name_key(name))
}

fn Register.employer_now_named(self, name: Str) -> EmployerId? {
  for id, known in @employers {
    if unicode.name_key(known) == unicode.name_key(name) { return id }
  }

  none
}

pub fn Register.add_employer(edit self, name: Name) -> EmployerId {
  if @employer_now_named(name) is not none { fail Refusal.name_taken }
  @employers[@next_employer] = name
  @next_employer += 1
  @next_employer - 1
}

pub fn Register.rename_employer(edit self, id: EmployerId, name: Name) {
  was = @employers.get(id) else fail Refusal.no_employer
  if (@employer_now_named(name) else id) != id { fail Refusal.name_taken }
  if was != name { @former_names.push(FormerName { name: was, employer: id }) }
  @employers[id] = name
}

pub fn Register.remove_employer(edit self, id: EmployerId) {
  claim if succeeds { forgets_just_rows_from(old self, self, id) }

  if @members.any((_, member) => member.is_with(id)) { fail Refusal.employer_in_use }
  _ = @employers.swap_remove(id)
  @former_names.retain(former => former.employer != id)
  for _, edit member in @members { member = member.without_rows_from(id) }
}

fn Member.without_rows_from(take self, employer: EmployerId) -> Member {
  claim result.person == @person and result.periods == @periods and result.notes == @notes
  claim every row: ImportedRow {
    result.imported.has(row) == (@imported.has(row) and row.fact.employer() != employer)
  }

  Member { ..self, imported: @imported.filter(row => row.fact.employer() != employer) }
}

pub fn Register.merge_employers(edit self, merge: Merge) {
  spec are_known = (old @employers).has(merge.merged) and (old @employers).has(merge.kept)
  claim succeeds == (are_known and merge.merged != merge.kept)
  claim if succeeds { is_merged(old self, self, merge) }
  claim if succeeds {
    every id: MemberId {
      moves_rows((old self).imported_of(id), @imported_of(id), merge)
    }
  }

  if merge.merged == merge.kept { fail Refusal.same_employer }
  if not @employers.has(merge.kept) { fail Refusal.no_employer }
  name = @employers.swap_remove(merge.merged) else fail Refusal.no_employer

  // Its earlier names keep their places, since another employer may have had one since.
  for edit former in @former_names { former.employer = merge.employer(former.employer) }
  @former_names.push(FormerName { name, employer: merge.kept })
  for _, edit member in @members { member = merge.member(member, @rules) }
}

pub fn Member.is_with(self, employer: EmployerId) -> Bool {
  @periods.any(period => period.fact.employer() == employer)
}
