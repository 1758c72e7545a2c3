// Everything that the page saves: the fund's rules, its employers and its members.
import json { Json }
import unicode
import ../service/choices { is_offered, is_settled, leaves_no_day_bare, settle }
import ../service/days { Day, Span }
import ../service/findings { Finding, choices_cover_their_days, findings_of }
import ../service/last_days {
  accept_last_day, are_ends_of_two, ends_dropped_by, found_ends_are_disputed, is_accepted,
  is_an_earlier_end, open_end_before, other_ends_stay, runs_past, would_drop_an_end,
}
import ../service/notes { Note, has_no_note, keeps_other_explanations, note_on, withdraw_notes }
import ../service/periods { EmployerId, Fact, Period, agree_on_every_day, marked_for_split, split }
import ../service/rules { Name, Rules, usual_rules }
import ./merges { Merge, is_merged, moves_rows }
import ./refusals { Refusal }

// A member's number is the fund's own, such as "HC-1042". It's kept in capitals.
pub type MemberId = Text

pub data Person { name: Name, born: Day? = none }

// `imported` has each row that an import has filed for the member, or found on their record.
pub data Member {
  person: Person,
  periods: List<Period> = [],
  notes: List<Note> = [],
  imported: List<ImportedRow> = [],
}

// Rows are the same if they'd give a member the same period, whatever the reference.
pub data ImportedRow { span: Span, fact: Fact }

// A fund's spelling comes from the member's other periods, which may have gone by the next import.
pub fn row_for(period: Period) -> ImportedRow {
  :transfer(fund, share) = period.fact
    else return ImportedRow { span: period.span, fact: period.fact }
  ImportedRow { span: period.span, fact: :transfer(unicode.name_key(fund), share) }
}

// Returns none unless it has a letter or a digit, and works in the address of the member's record.
pub fn member_id(typed: Str) -> MemberId? {
  id = unicode.upper(unicode.trim(typed))
  address: Href = "/members/{id}"
  if address.is_valid() and id.bytes.any(c => c is 'A'..='Z' | '0'..='9') { id } else { none }
}

data FormerName { name: Name, employer: EmployerId }

// An employer as it was at some moment. Renaming it, or merging another into it, adds a former
// name.
pub data Employer { id: EmployerId, name: Name, former_names: List<Name> }

// `former_names` are in the order that they were given up.
pub type Register {
  pub fund: Name = "Our pension fund",
  pub rules: Rules,
  pub is_sample: Bool = false,
  pub readonly employers: Map<EmployerId, Name> = Map(),
  pub readonly members: Map<MemberId, Member> = Map(),
  pub readonly next_employer: EmployerId = 1,
  former_names: List<FormerName> = [],
}
  // No period names an employer that isn't on the register.
  claim every _, member in @members {
    every period in member.periods { is_known(period.fact, @employers) }
  }
  claim every id, _ in @employers { id < @next_employer }

pub Register is Json

pub fn Register.new() -> Register { Register { rules: usual_rules() } }

fn is_known(fact: Fact, employers: Map<EmployerId, Name>) -> Bool {
  employers.has(fact.employer() else return true)
}

pub fn Register.employer_name(self, id: EmployerId) -> Text {
  @employers.get(id) else "A former employer"
}

pub fn Register.employer(self, id: EmployerId) -> Employer? {
  claim result?.name == @employers.get(id)

  Employer {
    id,
    name: try @employers.get(id),
    former_names: @former_names.filter(it => it.employer == id).map(it => it.name),
  }
}

// A name means the employer on the register that had it last.
pub fn Register.employer_named(self, name: Str) -> EmployerId? {
  @employer_now_named(name) else @former_name(name)?.employer
}

// Returns none unless the name means an employer that has since been given another.
pub fn Register.news_of_name(self, name: Str) -> Text? {
  former = try @former_name(name)
  if @employer_now_named(name) is not none { return none }
  "{former.name} is now {@employer_name(former.employer)}."
}

fn Register.former_name(self, name: Str) -> FormerName? {
  @former_names.last_where(it => unicode.name_key(it.name) == unicode.name_key(name))
}

fn Register.employer_now_named(self, name: Str) -> EmployerId? {
  for id, known in @employers {
    if unicode.name_key(known) == unicode.name_key(name) { return id }
  }

  none
}

pub fn Register.add_employer(edit self, name: Name) -> EmployerId {
  if @employer_now_named(name) is not none { fail Refusal.name_taken }
  @employers[@next_employer] = name
  @next_employer += 1
  @next_employer - 1
}

pub fn Register.rename_employer(edit self, id: EmployerId, name: Name) {
  was = @employers.get(id) else fail Refusal.no_employer
  if (@employer_now_named(name) else id) != id { fail Refusal.name_taken }
  if was != name { @former_names.push(FormerName { name: was, employer: id }) }
  @employers[id] = name
}

// Each member's record is as it was, but that this employer's rows have been forgotten.
pub spec fn forgets_just_rows_from(was: Register, now: Register, employer: EmployerId) -> Bool {
  every id: MemberId {
    now.members.get(id) == was.members.get(id).map(member => member.without_rows_from(employer))
  }
}

pub fn Register.remove_employer(edit self, id: EmployerId) {
  claim if succeeds { forgets_just_rows_from(old self, self, id) }

  if @members.any((_, member) => member.is_with(id)) { fail Refusal.employer_in_use }
  _ = @employers.swap_remove(id)
  @former_names.retain(former => former.employer != id)
  for _, edit member in @members { member = member.without_rows_from(id) }
}

fn Member.without_rows_from(take self, employer: EmployerId) -> Member {
  claim result.person == @person and result.periods == @periods and result.notes == @notes
  claim every row: ImportedRow {
    result.imported.has(row) == (@imported.has(row) and row.fact.employer() != employer)
  }

  Member { ..self, imported: @imported.filter(row => row.fact.employer() != employer) }
}

pub fn Register.merge_employers(edit self, merge: Merge) {
  spec are_known = (old @employers).has(merge.merged) and (old @employers).has(merge.kept)
  claim succeeds == (are_known and merge.merged != merge.kept)
  claim if succeeds { is_merged(old self, self, merge) }
  claim if succeeds {
    every id: MemberId {
      moves_rows((old self).imported_of(id), @imported_of(id), merge)
    }
  }

  if merge.merged == merge.kept { fail Refusal.same_employer }
  if not @employers.has(merge.kept) { fail Refusal.no_employer }
  name = @employers.swap_remove(merge.merged) else fail Refusal.no_employer

  // Its earlier names keep their places, since another employer may have had one since.
  for edit former in @former_names { former.employer = merge.employer(former.employer) }
  @former_names.push(FormerName { name, employer: merge.kept })
  for _, edit member in @members { member = merge.member(member, @rules) }
}

pub fn Member.is_with(self, employer: EmployerId) -> Bool {
  @periods.any(period => period.fact.employer() == employer)
}

pub fn Register.add_member(edit self, id: MemberId, person: Person) {
  // Nobody's record is ever overwritten by a newcomer's.
  claim every other, member in old @members { @members.get(other) == member }

  if @members.has(id) { fail Refusal.number_taken }
  @members[id] = Member { person }
}

pub fn Register.amend_member(edit self, id: MemberId, new_id: MemberId, person: Person) {
  claim every other, member in old @members { other == id or @members.get(other) == member }
  claim if succeeds {
    @members.get(new_id)?.periods == (old @members).get(id)?.periods
      and @members.get(new_id)?.notes == (old @members).get(id)?.notes
      and @members.get(new_id)?.imported == (old @members).get(id)?.imported
  }

  if new_id != id and @members.has(new_id) { fail Refusal.number_taken }
  member = @members.swap_remove(id) else fail Refusal.no_member
  @members[new_id] = Member { ..member, person }
}

pub fn Register.remove_member(edit self, id: MemberId) { _ = @members.swap_remove(id) }

pub fn Register.member(self, id: MemberId) -> Member {
  @members.get(id) else fail Refusal.no_member
}

// The member's periods, or none at all for a number that isn't on the register.
pub spec fn Register.periods_of(self, id: MemberId) -> List<Period> {
  @members.get(id)?.periods else []
}

pub spec fn Register.notes_of(self, id: MemberId) -> List<Note> { @members.get(id)?.notes else [] }

pub spec fn Register.imported_of(self, id: MemberId) -> List<ImportedRow> {
  @members.get(id)?.imported else []
}

// The rules are the same, and so is every other member's record.
pub spec fn keeps_the_others(was: Register, now: Register, id: MemberId) -> Bool {
  now.rules == was.rules
    and every other, member in was.members { other == id or now.members.get(other) == member }
}

// The rules are the same, and every member still has all that they had, with any new periods last.
pub spec fn only_adds(was: Register, now: Register) -> Bool {
  now.rules == was.rules and every id, member in was.members {
    now.members.get(id) is some(kept)
      and kept.person == member.person
      and kept.notes == member.notes
      and kept.periods.size >= member.periods.size
      and every i in 0..member.periods.size { kept.periods[i] == member.periods[i] }
  }
}

// No row has been forgotten. Each new period's row was unknown until now, and is remembered.
pub spec fn files_only_new_rows(was: Register, now: Register) -> Bool {
  every id: MemberId {
    (every row in was.imported_of(id) { now.imported_of(id).has(row) })
      and every i in was.periods_of(id).size..now.periods_of(id).size {
        row = row_for(now.periods_of(id)[i])
        now.imported_of(id).has(row) and not was.imported_of(id).has(row)
      }
  }
}

// The registers differ in nothing but this member's periods.
pub spec fn differ_only_in_periods(was: Register, now: Register, id: MemberId) -> Bool {
  differ_only_in_periods_and_notes(was, now, id) and now.notes_of(id) == was.notes_of(id)
}

// The same, but that the finding's note has been withdrawn.
pub spec fn closes_finding(was: Register, now: Register, id: MemberId, finding: Finding) -> Bool {
  differ_only_in_periods_and_notes(was, now, id)
    and now.notes_of(id) == withdraw_notes(was.notes_of(id), finding)
    and keeps_other_explanations(was.notes_of(id), now.notes_of(id), finding)
}

spec fn differ_only_in_periods_and_notes(was: Register, now: Register, id: MemberId) -> Bool {
  now.fund == was.fund
    and now.rules == was.rules
    and now.employers == was.employers
    and now.members.get(id)?.person == was.members.get(id)?.person
    and now.members.get(id)?.imported == was.members.get(id)?.imported
    and every other: MemberId {
      other == id or now.members.get(other) == was.members.get(other)
    }
}

// It's on the member's worklist, with or without a note.
pub spec fn Register.has_finding(self, id: MemberId, finding: Finding) -> Bool {
  @members.has(id) and findings_of(@periods_of(id), @rules).has(finding)
}

spec fn Register.is_open(self, id: MemberId, finding: Finding) -> Bool {
  @has_finding(id, finding) and has_no_note(@notes_of(id), finding)
}

// The review offers this choice, and no last day that's still open would go with it.
pub spec fn Register.can_settle(self, id: MemberId, finding: Finding, accepted: Period) -> Bool {
  @has_finding(id, finding)
    and is_offered(accepted, finding, @periods_of(id))
    and @members.get(id) is some(member)
    and not would_drop_an_end(
      member.periods,
      settle(member.periods, finding, accepted.fact),
      member.notes,
      @rules,
    )
}

// It's on the worklist, and no earlier last day of the same job or leave is open.
pub spec fn Register.can_accept(self, id: MemberId, finding: Finding) -> Bool {
  @has_finding(id, finding) and every asked: Finding {
    not (is_an_earlier_end(asked, finding) and @is_open(id, asked))
  }
}

// A last day that had no answer is still open, if its job or leave is still reported after it.
pub spec fn keeps_open_ends(was: Register, now: Register, id: MemberId) -> Bool {
  every asked: Finding {
    if was.is_open(id, asked) and runs_past(now.periods_of(id), asked) { now.is_open(id, asked) }
  }
}

// Every last day before the one that was answered is still open, if it was.
pub spec fn keeps_earlier_ends(
  was: Register,
  now: Register,
  id: MemberId,
  answered: Finding,
) -> Bool {
  every asked: Finding {
    if asked.concern is :ends_differ(_, day)
        and answered.concern is :ends_differ(_, later)
        and day < later
        and was.is_open(id, asked)
        and findings_of(now.periods_of(id), now.rules) returns left {
      left.has(asked) and has_no_note(now.notes_of(id), asked)
    }
  }
}

fn Register.set_periods(edit self, id: MemberId, take periods: List<Period>) {
  if not periods.all(period => is_known(period.fact, @employers)) { fail Refusal.no_employer }
  @members[id] = Member { ..@member(id), periods }
}

pub fn Register.add_period(edit self, id: MemberId, period: Period) {
  @set_periods(id, @member(id).periods + [period])
}

pub fn Register.remember(edit self, id: MemberId, row: ImportedRow) {
  edit member = @members.get(id) else fail Refusal.no_member
  if not member.imported.has(row) { member.imported.push(row) }
}

// A period is known by its value, so a change to one that another tab has changed is refused.
pub fn Register.replace_period(edit self, id: MemberId, was: Period, now: [Period]) {
  claim differ_only_in_periods(old self, self, id)
  claim if succeeds { (old self).periods_of(id).has(was) }
  claim if succeeds {
    is_permutation(@periods_of(id) + [was], (old self).periods_of(id) + now)
  }

  periods = @member(id).periods
  index = periods.find(was) else fail Refusal.outdated
  @set_periods(id, periods[..index] + now + periods[index + 1..])
}

pub fn Register.split_period(edit self, id: MemberId, period: Period, day: Day) {
  spec was = (old self).periods_of(id)
  claim succeeds == (was.has(period) and period.span.from < day < period.span.until)
  claim differ_only_in_periods(old self, self, id)
  claim if succeeds { agree_on_every_day(was, @periods_of(id)) }

  if not period.can_split_at(day) { fail Refusal.split_outside }
  periods = @member(id).periods
  index = periods.find(period) else fail Refusal.outdated
  @set_periods(id, split(marked_for_split(periods, index), index, day))
}

pub fn Register.settle(edit self, id: MemberId, finding: Finding, accepted: Period) {
  spec was = (old self).periods_of(id)
  claim succeeds == (old self).can_settle(id, finding, accepted)
  claim if succeeds { keeps_open_ends(old self, self, id) }
  claim if succeeds { closes_finding(old self, self, id, finding) } else { self == old self }
  claim if succeeds {
    is_settled(was, @periods_of(id), finding.span, accepted.fact)
  }

  claim if succeeds {
    leaves_no_day_bare(@periods_of(id), finding.span, accepted.fact)
  }

  periods = @member(id).periods
  if not findings_of(periods, @rules).has(finding) or not periods.has(accepted) {
    fail Refusal.outdated
  }

  if not finding.concern.is_a_choice() or not finding.evidence(periods).has(accepted) {
    fail Refusal.not_a_choice
  }

  proof choices_cover_their_days(periods, finding, accepted, @rules)
  settled = settle(periods, finding, accepted.fact)
  if not ends_dropped_by(periods, settled, @member(id).notes, @rules).is_empty() {
    fail Refusal.last_day_first
  }

  @set_periods(id, settled)
  @explain(id, finding, none)
}

pub fn Register.accept_last_day(edit self, id: MemberId, finding: Finding) {
  claim succeeds == (old self).can_accept(id, finding)
  claim if succeeds { keeps_earlier_ends(old self, self, id, finding) }
  claim if succeeds { closes_finding(old self, self, id, finding) } else { self == old self }
  claim if succeeds and finding.concern is :ends_differ(_, _) {
    is_accepted((old self).periods_of(id), @periods_of(id), finding)
  }

  periods = @member(id).periods
  if not findings_of(periods, @rules).has(finding) { fail Refusal.outdated }
  if open_end_before(finding, periods, @member(id).notes, @rules) is not none {
    fail Refusal.earlier_day_first
  }

  proof found_ends_are_disputed(periods, finding, @rules)
  @set_periods(id, accept_last_day(periods, finding))
  @explain(id, finding, none)
  proof earlier_ends_stay(old self, self, id, finding)
}

// None was open for the same job or leave, and the others' reports haven't changed.
proof fn earlier_ends_stay(was: Register, now: Register, id: MemberId, finding: Finding) {
  require was.can_accept(id, finding) and now.members.has(id) and now.rules == was.rules
  require now.periods_of(id) == accept_last_day(was.periods_of(id), finding)
  require now.notes_of(id) == withdraw_notes(was.notes_of(id), finding)
  claim keeps_earlier_ends(was, now, id, finding)

  prove every asked: Finding {
    if are_ends_of_two(finding, asked)
        and was.has_finding(id, asked)
        and findings_of(now.periods_of(id), now.rules) returns left {
      left.has(asked)
    }
  } by {
    other_ends_stay(was.periods_of(id), finding, asked, was.rules)
  }
}

// Replaces any note on the finding's days. With no text, it goes back on the worklist.
pub fn Register.explain(edit self, id: MemberId, finding: Finding, text: Name?) {
  claim succeeds == (old @members).has(id)

  // A note changes nobody's periods, and so no credit.
  claim every other, was in old @members { @members.get(other)?.periods == was.periods }

  // The notes on the member's other findings stay.
  claim every note in (old @members).get(id)?.notes else [] {
    note.explains(finding) or (@members.get(id)?.notes else []).has(note)
  }

  claim keeps_other_explanations((old self).notes_of(id), @notes_of(id), finding)
  claim keeps_earlier_ends(old self, self, id, finding)
  claim if succeeds {
    @members.get(id) is some(noted) and noted.note_on(finding) == text
  }

  var member = @member(id)
  member.notes = withdraw_notes(member.notes, finding)
  if text is some(words) { member.notes.push(Note { finding, text: words }) }
  @members[id] = member
}

pub fn Member.note_on(self, finding: Finding) -> Text? { note_on(@notes, finding) }
