// Everything that a clerk can do to the register. Each is one step of Undo.
import format { Flat }
import time
import ../service/choices { is_settled, leaves_no_day_bare }
import ../service/days { day_of }
import ../service/findings { Finding }
import ../service/last_days { is_accepted }
import ../service/notes { has_no_note, keeps_other_explanations }
import ../service/periods { EmployerId, Period, agree_on_every_day }
import ../service/rules { Amendment, DayCount, Milestone, Name, RuleSet, Rules, Workload }
import ./amendments { with_amendment, without_amendment }
import ./details { Details, name_from, save_member }
import ./merges { Merge, is_merged, moves_rows }
import ./refusals { Refusal }
import ./register {
  Employer, MemberId, Person, Register, answer_hides_no_earlier_day, choice_hides_no_last_day,
  closes_finding, differ_only_in_periods, files_only_new_rows, forgets_just_rows_from,
  keeps_the_others, member_id, only_adds,
}
import ./reports { Report, day_in_range, file_report }
import ./returns { file_return }

// The original rules, and all that has no date.
pub data Settings {
  fund: Name,
  original: RuleSet,
  milestones: List<Milestone>,
  query_gap_days: DayCount,
  query_percent: Workload,
}

pub fn settings_of(register: Register) -> Settings {
  Settings {
    fund: register.fund,
    original: register.rules.original.value,
    milestones: register.rules.milestones,
    query_gap_days: register.rules.query_gap_days,
    query_percent: register.rules.query_percent,
  }
}

// The amendments stay as they are.
pub fn Settings.over(self, take rules: Rules) -> Rules {
  Rules {
    ..rules,
    original: Flat(@original),
    milestones: @milestones,
    query_gap_days: @query_gap_days,
    query_percent: @query_percent,
  }
}

// `was` is what the clerk saw, and means to replace.
pub type Change =
  | replace_all(Register)
  | adopt(Settings)
  | save_amendment(was: Amendment?, first: time.Date?, rules: RuleSet)
  | remove_amendment(was: Amendment)
  | add_employer(name: Text)
  | rename_employer(id: EmployerId, name: Text, was: Text)
  | remove_employer(id: EmployerId)
  | merge_employers(merged: Employer, kept: Employer?)
  | save_member(was: (MemberId, Person)?, details: Details)
  | remove_member(id: MemberId)
  | file_return(text: Text)
  | file_report(id: MemberId, report: Report, was: Period?)
  | split_period(id: MemberId, period: Period, date: time.Date?)
  | remove_period(id: MemberId, period: Period)
  | settle(id: MemberId, finding: Finding, accepted: Period)
  | accept_last_day(id: MemberId, finding: Finding)
  | explain(id: MemberId, finding: Finding, note: Text, was: Text?)
  | reopen(id: MemberId, finding: Finding, was: Text?)

// A change that's refused leaves the register as it was, however far it had got.
pub fn apply(edit register: Register, change: Change) {
  claim if fails { identical(register, old register) }
  claim if succeeds { is_carried_out(change, old register, register) }
  claim if succeeds { remembers_imports(change, old register, register) }
  claim if succeeds { replaces_what_was_seen(change, old register) }
  claim if is_sound(change, old register) { succeeds }

  var draft = register
  carry_out(edit draft, change)
  register = draft
}

// What a change has done to the register, if it wasn't refused. A new kind of change has to say
// here whose record it may touch.
spec fn is_carried_out(change: Change, was: Register, now: Register) -> Bool {
  match change {
    :replace_all(other) => now == other
    :adopt(settings) => settings_of(now) == settings
      and now.rules.amendments == was.rules.amendments
      and now.members == was.members
    :save_amendment(corrected, first, rules) => first is some(date)
      and day_of(date) is some(from)
      and swaps_amendment(was, now, corrected, Amendment { from, rules })
    :remove_amendment(removed) => swaps_amendment(was, now, removed, none)
    :add_employer(_) | :rename_employer(_, _, _) =>
      now.rules == was.rules and now.members == was.members
    :remove_employer(id) => now.rules == was.rules and forgets_just_rows_from(was, now, id)
    :merge_employers(merged, kept) =>
      kept is some(it) and is_merged(was, now, Merge { merged: merged.id, kept: it.id })
    :save_member(none, _) | :file_return(_) => only_adds(was, now)
    :save_member(some((id, _)), details) => keeps_the_others(was, now, id)
      and member_id(details.number) is some(new_id)
      and now.periods_of(new_id) == was.periods_of(id)
      and now.notes_of(new_id) == was.notes_of(id)
    :remove_member(id) => keeps_the_others(was, now, id) and not now.members.has(id)
    :file_report(id, _, none) => keeps_the_others(was, now, id) and only_adds(was, now)
    :file_report(id, _, some(corrected)) => keeps_the_others(was, now, id)
      and now.members.get(id)?.person == was.members.get(id)?.person
      and now.notes_of(id) == was.notes_of(id)
      and replaces_one(was.periods_of(id), now.periods_of(id), corrected)
    :split_period(id, _, _) => differ_only_in_periods(was, now, id)
      and agree_on_every_day(was.periods_of(id), now.periods_of(id))
    :remove_period(id, period) => differ_only_in_periods(was, now, id)
      and is_permutation(now.periods_of(id) + [period], was.periods_of(id))
    :settle(id, finding, accepted) => closes_finding(was, now, id, finding)
      and has_no_note(now.notes_of(id), finding)
      and choice_hides_no_last_day(was, now, id)
      and is_settled(was.periods_of(id), now.periods_of(id), finding.span, accepted.fact)
      and leaves_no_day_bare(now.periods_of(id), finding.span, accepted.fact)
    :accept_last_day(id, finding) => closes_finding(was, now, id, finding)
      and has_no_note(now.notes_of(id), finding)
      and answer_hides_no_earlier_day(was, now, id, finding)
      and if finding.concern is :ends_differ(_, _) {
        is_accepted(was.periods_of(id), now.periods_of(id), finding)
      }
    :explain(id, finding, _, _) | :reopen(id, finding, _) => keeps_the_others(was, now, id)
      and now.periods_of(id) == was.periods_of(id)
      and keeps_other_explanations(was.notes_of(id), now.notes_of(id), finding)
      and answer_hides_no_earlier_day(was, now, id, finding)
  }
}

// Every other set of rules is as it was, and so is all that has no date, and every member's record.
spec fn swaps_amendment(was: Register, now: Register, gone: Amendment?, come: Amendment?) -> Bool {
  settings_of(now) == settings_of(was) and now.members == was.members and every it: Amendment {
    now.rules.amendments.has(it) == (it == come or (it != gone and was.rules.amendments.has(it)))
  }
}

// An import never files a row that's remembered, so a new kind of change has to say here if it
// forgets any.
spec fn remembers_imports(change: Change, was: Register, now: Register) -> Bool {
  match change {
    :file_return(_) => files_only_new_rows(was, now)
    :save_member(some((id, _)), details) =>
      member_id(details.number) is some(new_id) and now.imported_of(new_id) == was.imported_of(id)
    :merge_employers(merged, some(kept)) => every id: MemberId {
      moves_rows(was.imported_of(id), now.imported_of(id), Merge {
        merged: merged.id,
        kept: kept.id,
      })
    }
    // `is_carried_out` says just what these take away.
    :replace_all(_) | :remove_employer(_) | :remove_member(_) => true
    else => every id: MemberId { now.imported_of(id) == was.imported_of(id) }
  }
}

// One copy of `period` has given way to another period, and the rest are as they were.
spec fn replaces_one(before: [Period], after: [Period], period: Period) -> Bool {
  any other: Period { is_permutation(after + [period], before + [other]) }
}

// A form may have been open while another tab saved. So a new kind of change has to say here what
// must still be as the clerk saw it.
spec fn replaces_what_was_seen(change: Change, register: Register) -> Bool {
  match change {
    :save_amendment(some(was), _, _) | :remove_amendment(was) => register.rules.amendments.has(was)
    :rename_employer(id, _, was) => register.employers.get(id) == was
    :merge_employers(merged, kept) => are_as_chosen(merged, kept, register)
    :save_member(some((id, was)), _) => register.members.get(id)?.person == was
    :file_report(id, _, some(was)) | :split_period(id, was, _) | :remove_period(id, was) =>
      register.periods_of(id).has(was)
    :settle(id, finding, _) | :accept_last_day(id, finding) => register.has_finding(id, finding)
    :explain(id, finding, _, was) | :reopen(id, finding, was) =>
      register.members.get(id) is some(member) and member.note_on(finding) == was
    // These only add.
    :save_amendment(none, _, _) => true
    :add_employer(_) | :save_member(none, _) | :file_return(_) | :file_report(_, _, none) => true
    // These are meant to take all that's there, and the form for rules merges by itself.
    :replace_all(_) | :remove_employer(_) | :remove_member(_) | :adopt(_) => true
  }
}

spec fn are_as_chosen(merged: Employer, kept: Employer?, register: Register) -> Bool {
  register.employer(merged.id) == merged and kept is some(it) and register.employer(it.id) == it
}

// These changes are never refused.
spec fn is_sound(change: Change, register: Register) -> Bool {
  amendments = register.rules.amendments
  match change {
    :save_amendment(was, some(date), _) => day_of(date) is some(from)
      and (if was is some(seen) { amendments.has(seen) })
      and every other in amendments { other == was or other.from != from }
    :remove_amendment(was) => amendments.has(was)
    :merge_employers(merged, kept) =>
      are_as_chosen(merged, kept, register) and kept?.id != merged.id
    :settle(id, finding, accepted) => register.can_settle(id, finding, accepted)
    :accept_last_day(id, finding) => register.can_accept(id, finding)
    else => false
  }
}

fn carry_out(edit register: Register, change: Change) {
  claim if succeeds { is_carried_out(change, old register, register) }
  claim if succeeds { remembers_imports(change, old register, register) }
  claim if succeeds { replaces_what_was_seen(change, old register) }
  claim if is_sound(change, old register) { succeeds }

  match change {
    :replace_all(other) => register = other
    :adopt(settings) =>
      (register.fund, register.rules) = (settings.fund, settings.over(register.rules))
    :save_amendment(was, first, rules) =>
      register.rules = with_amendment(register.rules, was, first, rules)
    :remove_amendment(was) => register.rules = without_amendment(register.rules, was)
    :add_employer(name) => _ = register.add_employer(name_from(name))
    :rename_employer(id, name, was) => {
      check_unchanged(register.employers.get(id) else fail Refusal.no_employer, was)
      register.rename_employer(id, name_from(name))
    }
    :remove_employer(id) => register.remove_employer(id)
    :merge_employers(merged, kept) =>
      merge_chosen(edit register, merged, kept else fail Refusal.none_to_keep)
    :save_member(none, details) => save_member(edit register, none, details)
    :save_member(some((id, was)), details) => {
      check_unchanged(register.member(id).person, was)
      save_member(edit register, id, details)
    }
    :remove_member(id) => register.remove_member(id)
    :file_return(text) => file_whole_return(edit register, text)
    :file_report(id, report, was) => file_report(edit register, id, report, was)
    :split_period(id, period, date) =>
      register.split_period(id, period, day_in_range(date else fail Refusal.split_outside))
    :remove_period(id, period) => register.replace_period(id, period, [])
    :settle(id, finding, accepted) => register.settle(id, finding, accepted)
    :accept_last_day(id, finding) => register.accept_last_day(id, finding)
    :explain(id, finding, note, was) => {
      check_unchanged(register.member(id).note_on(finding), was)
      register.explain(id, finding, name_from(note) catch _ { fail Refusal.no_note })
    }
    :reopen(id, finding, was) => {
      check_unchanged(register.member(id).note_on(finding), was)
      register.explain(id, finding, none)
    }
  }
}

fn check_unchanged<T: Equal>(now: T, was: T) {
  if now != was { fail Refusal.outdated }
}

fn merge_chosen(edit register: Register, merged: Employer, kept: Employer) {
  now = [merged, kept].map(it => register.employer(it.id) else fail Refusal.no_employer)
  check_unchanged(now, [merged, kept])
  register.merge_employers(Merge { merged: merged.id, kept: kept.id })
}

fn file_whole_return(edit register: Register, text: Str) {
  if text.is_blank() { fail Refusal.no_file }
  if not file_return(edit register, text).problems.is_empty() { fail Refusal.bad_file }
}

// What the page says once it's done.
pub fn Change.news(self) -> Text {
  match self {
    :replace_all(_) => "Register replaced"
    :adopt(_) => "Rules adopted"
    :save_amendment(none, _, _) => "Amendment adopted"
    :save_amendment(some(_), _, _) => "Amendment corrected"
    :remove_amendment(_) => "Amendment removed"
    :add_employer(_) => "Employer added"
    :rename_employer(_, _, _) => "Employer renamed"
    :remove_employer(_) => "Employer removed"
    :merge_employers(_, _) => "Employers merged"
    :save_member(none, _) => "Member added"
    :save_member(some(_), _) => "Details changed"
    :remove_member(_) => "Member removed"
    :file_return(_) => "Return imported"
    :file_report(_, _, none) => "Period added"
    :file_report(_, _, some(_)) => "Period corrected"
    :split_period(_, _, _) => "Period split"
    :remove_period(_, _) => "Period removed"
    :settle(_, _, _) => "Reports settled"
    :accept_last_day(_, _) => "Last day accepted"
    :explain(_, _, _, _) => "Note saved"
    :reopen(_, _, _) => "Put back on the worklist"
  }
}
