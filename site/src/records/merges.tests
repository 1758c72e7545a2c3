import ../pages { return_heading }
import ../service/fixtures { day, leave, transfer, work }
import ../service/model { Career, Entry, Pick, history, last_day }
import ./changes { Change, apply }
import ./funds { merge_of, misspelled_fund }
import ./refusals { Refusal }
import ./register { Register }
import ./returns { ImportSummary, file_return }
import ./standing { shifts_to, standings }
import ./worklist { worklist_of }

const library = 1
const school = 2
const libary = 3

fn merge_libary(edit register: Register) {
  apply(edit register, merge_of(register, libary, library))
}

fn mixed_record(employer: EmployerId) -> List<Period> {
  [
    work(library, 60, "2019-01-01", ""),
    work(employer, 60, "2019-01-01", ""),
    Period { ..work(employer, 20, "2020-01-01", "2020-06-30"), reference: "Return 7", split_id: 1 },
    leave(employer, :study, "2021-01-01", "2021-12-31"),
    work(school, 10, "2022-01-01", ""),
    transfer("Libary", 50, "2010-01-01", "2018-12-31"),
  ]
}

test "work and leave move with their references and splits, and nothing else does" {
  var register = misspelled_fund([mixed_record(libary)])
  merge_libary(edit register)
  expect register.member("A-1").periods == mixed_record(library)
  expect register.employers.values().sorted() == ["Library", "School"]
}

test "a name that another employer has had since goes on meaning that one" {
  var register = misspelled_fund([])
  register.rename_employer(libary, "Annex")
  register.rename_employer(libary, "Libery")
  register.rename_employer(school, "Annex")
  register.rename_employer(school, "School")
  merge_libary(edit register)
  expect register.employer_named(each("Libary", "LIBERY", "Library")) == library
  expect register.employer_named("Annex") == school
}

test "a return that's sent again after a merge doesn't undo what the clerk did" {
  var register = misspelled_fund([[], []])
  sent = """
    {return_heading}
    A-1,Ann,work,Library,2019-01-01,,60,,
    A-1,Ann,work,Libary,2019-01-01,,60,,
    B-2,Bo,work,Libary,2019-01-01,,100,,
    """
  apply(edit register, :file_return(sent))
  apply(edit register, :remove_period("B-2", work(libary, 100, "2019-01-01", "")))
  merge_libary(edit register)
  expect register.member("A-1").imported.size == 1
  expect file_return(edit register, sent) == ImportSummary {
    repeats: 2,
    left_out: [
      "Line 4: B-2 had this row before, and it has since been changed or removed. It's left out.",
    ],
    renamed: ["Libary is now Library."],
  }
}

test "a merge needs another employer to keep" {
  var register = misspelled_fund([])
  merged = register.employer(libary) else panic("it's on the register")
  expect apply(edit register, :merge_employers(merged, none)) fails Refusal.none_to_keep
  expect apply(edit register, :merge_employers(merged, merged)) fails Refusal.same_employer
}

// Returns why the merge is refused, if it was chosen before these changes were made.
fn refusal_after(changes: [Change]) -> Refusal? {
  var register = misspelled_fund([])
  chosen = merge_of(register, libary, library)
  for change in changes { apply(edit register, change) }
  apply(edit register, chosen) catch refusal { return refusal }
  none
}

test "a merge is refused if either employer has been renamed, removed or merged since" {
  fund = misspelled_fund([])
  (id, other) = each((libary, library), (library, libary))
  renaming = Change.rename_employer(id, "Annex", fund.employer_name(id))
  expect refusal_after([renaming]) == :outdated
  expect refusal_after([renaming, :rename_employer(id, fund.employer_name(id), "Annex")])
    == :outdated
  expect refusal_after([:remove_employer(id)]) == :no_employer
  expect refusal_after([merge_of(fund, id, each(school, other))]) == :no_employer
  expect refusal_after([merge_of(fund, school, id)]) == :outdated
  expect refusal_after([:rename_employer(school, "College", "School"), :remove_employer(school)])
    is none
}

fn conflict(employer: EmployerId, first: Str, last: Str) -> List<Period> {
  [work(employer, 60, first, last), work(employer, 80, first, last)]
}

// Writes a note on the first finding that's still open.
fn explain_next(edit register: Register, text: Str) {
  item = worklist_of(register).first_where(it => it.note is none) else panic("none is open")
  apply(edit register, :explain(item.id, item.finding, text, none))
}

fn notes_shown(register: Register) -> List<Text> {
  worklist_of(register).map(item => item.note else "open")
}

test "each kind of finding keeps its note, which can still be withdrawn" {
  var register = misspelled_fund([
    conflict(libary, "2010-01-01", "2010-12-31") + [
      work(libary, 100, "2012-01-01", "2013-12-31"),
      leave(libary, :study, "2012-01-01", "2012-06-30"),
      leave(libary, :medical, "2012-01-01", "2012-06-30"),
      work(school, 100, "2013-01-01", "2013-06-30"),
      transfer("Libary", 100, "2013-07-01", "2013-12-31"),
      leave(libary, :study, "2014-01-01", "2014-12-31"),
      work(libary, 50, "2015-01-01", "2015-12-31"),
      work(libary, 50, "2015-01-01", ""),
    ],
  ])
  notes: List<Text> = ["Shares", "Gap", "Reasons", "Overbooked", "Transfer", "No job", "Last day"]
  for note in notes { explain_next(edit register, note) }
  merge_libary(edit register)
  expect notes_shown(register) == notes

  for item in worklist_of(register) {
    apply(edit register, :reopen("A-1", item.finding, item.note))
  }

  expect notes_shown(register) == List<Text>.filled(notes.size, "open")
}

test "a finding keeps its note if it loses days, but not if it gains any or its figures change" {
  stray = leave(libary, :study, "2020-01-01", "2021-12-31")
  cases: [(List<Period>, Text)] = [
    ([stray, work(library, 100, "2021-01-01", "")], "Asked"),
    ([stray, leave(library, :study, "2022-01-01", "2022-01-01")], "open"),
    (conflict(libary, "2020-01-01", "") + [work(library, 10, "2020-01-01", "")], "open"),
  ]
  for (periods, shown) in cases {
    var register = misspelled_fund([periods])
    explain_next(edit register, "Asked")
    merge_libary(edit register)
    expect notes_shown(register) == [shown]
  }
}

test "two findings that become one keep both their notes, and the same words only once" {
  (second, shown) = each(("Asked again", "Asked / Asked again"), ("Asked", "Asked"))
  var register = misspelled_fund([
    [library, libary].map(employer => leave(employer, :study, "2020-01-01", "2020-12-31")),
  ])
  explain_next(edit register, "Asked")
  explain_next(edit register, second)
  merge_libary(edit register)
  expect notes_shown(register) == [shown]
}

// Ann's finding with `earlier` had a note, and then she was put down under `later` by hand.
fn refiled(earlier: EmployerId, later: EmployerId) -> Register {
  stray = leave(earlier, :study, "2020-01-01", "2020-12-31")
  var register = misspelled_fund([[stray]])
  explain_next(edit register, "Old")
  register.replace_period("A-1", stray, [leave(later, :study, "2020-01-01", "2020-12-31")])
  register
}

test "a note whose finding had gone doesn't hide one of the kept employer's" {
  var register = refiled(libary, library)
  if each(true, false) {
    register.add_period("A-1", work(libary, 100, "2021-01-01", ""))
  }

  notes = copy register.member("A-1").notes
  merge_libary(edit register)
  expect notes_shown(register) == ["open"] and register.member("A-1").notes == notes
}

test "a note whose finding had gone doesn't take the place of one that's on show" {
  var register = refiled(library, libary)
  explain_next(edit register, "New")
  merge_libary(edit register)
  expect notes_shown(register) == ["New"]
}

// Files generated records, whose three employers are numbered from 0, under the ones in `ids`.
fn filed_under(ids: [EmployerId], records: [List<Period>]) -> Register {
  misspelled_fund(records.map(periods => periods.map(period => {
    fact: Fact = match period.fact {
      :work(source, share) => :work(ids[source], share)
      :leave(source, reason) => :leave(ids[source], reason)
      :transfer(_, _) => period.fact
    }

    Period { ..period, fact }
  })))
}

test "a merge gives what entering its periods under the kept employer would, as its preview says" (
  entries: List<Entry>,
  career: Career,
  merged: Pick,
  is_next_kept: Bool,
) {
  (records, ids) = ([history(entries), career.periods()], [library, school, libary])
  kept = ids[(merged + if is_next_kept { 1 } else { 2 }) % 3]
  before = filed_under(ids, records)
  var after = copy before
  apply(edit after, merge_of(before, ids[merged], kept))

  entered = filed_under(ids.map(id => if id == ids[merged] { kept } else { id }), records)
  expect after.members == entered.members and worklist_of(after) == worklist_of(entered)

  shifts = shifts_to(after, before, last_day)
  for index, now in standings(entered, last_day) {
    was = standings(before, last_day)[index]
    shift = shifts.first_where(it => it.id == now.id)
    expect (shift?.now.eligibility else was.eligibility) == now.eligibility
    expect (shift?.now.benefit else was.benefit) == now.benefit
    expect (shift?.is_vested else was.is_vested) == now.is_vested
  }
}

// Whom a concern names, and the rest of it. This shares no code with the merge.
fn gist(concern: Concern, register: Register) -> (Text, Concern) {
  (named, rest): (EmployerId, Concern) = match concern {
    :shares_differ(:employer(id), shares) => (id, :shares_differ(:employer(0), shares))
    :reasons_differ(id, reasons) => (id, :reasons_differ(0, reasons))
    :leave_without_job(id) => (id, :leave_without_job(0))
    :ends_differ(:work(id, share), last) => (id, :ends_differ(:work(0, share), last))
    :ends_differ(:leave(id, reason), last) => (id, :ends_differ(:leave(0, reason), last))
    else => return ("", concern)
  }

  (register.employer_name(named).replace("Libary", "Library"), rest)
}

test "a finding shows just the notes of those that read the same and had all its days" (
  entries: List<Entry>,
  career: Career,
  is_noted: [Bool; 8],
) {
  var register = filed_under([library, libary, school], [history(entries), career.periods()])
  for index, item in worklist_of(register) {
    if is_noted[index % 8] { register.explain(item.id, item.finding, "Note {index}") }
  }

  earlier = worklist_of(register).map(item => (gist(item.finding.concern, register), item))
  merge_libary(edit register)
  for now in worklist_of(register) {
    notes = earlier.filter_map(((said, was)) => {
      is_same = was.id == now.id and said == gist(now.finding.concern, register)
      if is_same and was.finding.span.covers(now.finding.span) { was.note } else { none }
    })

    expect (now.note else "") == notes.join(" / ")
  }
}
