// The three answers to a finding: a note, a choice between reports, and accepting a last day.
// service/ works out what each does, and service/last_days.stet says why some are refused.
part of register

pub fn Member.note_on(self, finding: Finding) -> Text? { note_on(@notes, finding) }

// Replaces any note on the finding's days. With no text, it goes back on the worklist.
pub fn Register.explain(edit self, id: MemberId, finding: Finding, text: Name?) {
  claim succeeds == (old @members).has(id)

  // A note changes nobody's periods, and so no credit.
  claim every other, was in old @members { @members.get(other)?.periods == was.periods }

  // The notes on the member's other findings stay.
  claim every note in (old @members).get(id)?.notes else [] {
    note.explains(finding) or (@members.get(id)?.notes else []).has(note)
  }

  claim keeps_other_explanations((old self).notes_of(id), @notes_of(id), finding)
  claim answer_hides_no_earlier_day(old self, self, id, finding)
  claim if succeeds {
    @members.get(id) is some(noted) and noted.note_on(finding) == text
  }

  var member = @member(id)
  member.notes = withdraw_notes(member.notes, finding)
  if text is some(words) { member.notes.push(Note { finding, text: words }) }
  @members[id] = member
}

pub fn Register.settle(edit self, id: MemberId, finding: Finding, accepted: Period) {
  spec was = (old self).periods_of(id)
  claim succeeds == (old self).can_settle(id, finding, accepted)
  claim if succeeds { choice_hides_no_last_day(old self, self, id) }
  claim if succeeds { closes_finding(old self, self, id, finding) } else { self == old self }
  claim if succeeds {
    is_settled(was, @periods_of(id), finding.span, accepted.fact)
  }

  claim if succeeds {
    leaves_no_day_bare(@periods_of(id), finding.span, accepted.fact)
  }

  periods = @member(id).periods
  if not findings_of(periods, @rules).has(finding) or not periods.has(accepted) {
    fail Refusal.outdated
  }

  if not finding.concern.is_a_choice() or not finding.evidence(periods).has(accepted) {
    fail Refusal.not_a_choice
  }

  proof choices_cover_their_days(periods, finding, accepted, @rules)
  settled = settle(periods, finding, accepted.fact)
  if not ends_dropped_by(periods, settled, @member(id).notes, @rules).is_empty() {
    fail Refusal.choice_hides_last_day
  }

  @set_periods(id, settled)
  @explain(id, finding, none)
}

pub fn Register.accept_last_day(edit self, id: MemberId, finding: Finding) {
  claim succeeds == (old self).can_accept(id, finding)
  claim if succeeds { answer_hides_no_earlier_day(old self, self, id, finding) }
  claim if succeeds { closes_finding(old self, self, id, finding) } else { self == old self }
  claim if succeeds and finding.concern is :ends_differ(_, _) {
    is_accepted((old self).periods_of(id), @periods_of(id), finding)
  }

  periods = @member(id).periods
  if not findings_of(periods, @rules).has(finding) { fail Refusal.outdated }
  if open_end_before(finding, periods, @member(id).notes, @rules) is not none {
    fail Refusal.earlier_day_is_open
  }

  proof found_ends_are_disputed(periods, finding, @rules)
  @set_periods(id, accept_last_day(periods, finding))
  @explain(id, finding, none)
  proof earlier_ends_stay(old self, self, id, finding)
}

// The rest of this file is only for the prover.

// It's on the member's worklist, with or without a note.
pub spec fn Register.has_finding(self, id: MemberId, finding: Finding) -> Bool {
  @members.has(id) and findings_of(@periods_of(id), @rules).has(finding)
}

spec fn Register.is_open(self, id: MemberId, finding: Finding) -> Bool {
  @has_finding(id, finding) and has_no_note(@notes_of(id), finding)
}

// The review offers this choice, and no last day that's still open would go with it.
pub spec fn Register.can_settle(self, id: MemberId, finding: Finding, accepted: Period) -> Bool {
  @has_finding(id, finding)
    and is_offered(accepted, finding, @periods_of(id))
    and @members.get(id) is some(member)
    and not would_drop_an_end(
      member.periods,
      settle(member.periods, finding, accepted.fact),
      member.notes,
      @rules,
    )
}

// It's on the worklist, and no earlier last day of the same job or leave is open.
pub spec fn Register.can_accept(self, id: MemberId, finding: Finding) -> Bool {
  @has_finding(id, finding) and every asked: Finding {
    not (is_an_earlier_end(asked, finding) and @is_open(id, asked))
  }
}

// The registers differ in nothing but this member's periods, and that the finding's note has been
// withdrawn.
pub spec fn closes_finding(was: Register, now: Register, id: MemberId, finding: Finding) -> Bool {
  differ_only_in_periods_and_notes(was, now, id)
    and now.notes_of(id) == withdraw_notes(was.notes_of(id), finding)
    and keeps_other_explanations(was.notes_of(id), now.notes_of(id), finding)
}

// After a choice between reports, each last day that was open still is, if its job or leave is
// still reported after it.
pub spec fn choice_hides_no_last_day(was: Register, now: Register, id: MemberId) -> Bool {
  every asked: Finding {
    if was.is_open(id, asked) and runs_past(now.periods_of(id), asked) { now.is_open(id, asked) }
  }
}

// After one last day is accepted or has a note, each earlier one that was open still is.
pub spec fn answer_hides_no_earlier_day(
  was: Register,
  now: Register,
  id: MemberId,
  answered: Finding,
) -> Bool {
  every asked: Finding {
    if asked.concern is :ends_differ(_, day)
        and answered.concern is :ends_differ(_, later)
        and day < later
        and was.is_open(id, asked)
        and findings_of(now.periods_of(id), now.rules) returns left {
      left.has(asked) and has_no_note(now.notes_of(id), asked)
    }
  }
}

// None was open for the same job or leave, and the others' reports haven't changed.
proof fn earlier_ends_stay(was: Register, now: Register, id: MemberId, finding: Finding) {
  require was.can_accept(id, finding) and now.members.has(id) and now.rules == was.rules
  require now.periods_of(id) == accept_last_day(was.periods_of(id), finding)
  require now.notes_of(id) == withdraw_notes(was.notes_of(id), finding)
  claim answer_hides_no_earlier_day(was, now, id, finding)

  prove every asked: Finding {
    if are_ends_of_two(finding, asked)
        and was.has_finding(id, asked)
        and findings_of(now.periods_of(id), now.rules) returns left {
      left.has(asked)
    }
  } by {
    other_ends_stay(was.periods_of(id), finding, asked, was.rules)
  }
}
