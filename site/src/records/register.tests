import ../service/fixtures { day, span, work }
import ../service/model { Career, Fund }
import ../service/rules { Amendment, usual_set }
import ./funds { register_with }

const job = work(1, 100, "2001-01-01", "")

expect member_id(" hc-1 ") == "HC-1"
expect member_id("..") is none
expect member_id("12/345.6") == "12/345.6"

test "any number that's accepted can be in the address of its record" {
  pieces = ["", "7", ".", "..", "/", "\\", "%2E", "?", "#", ";"]
  for code in 0..10_000 {
    typed = [1000, 100, 10, 1].map(place => pieces[code / place % 10]).join("")
    id = member_id(typed) else continue
    address: Href = "/members/{id}"
    expect address.is_valid()
  }
}

test "a name or a number can't be taken twice" {
  var register = register_with([job])
  expect register.add_employer("LIBRARY") fails Refusal.name_taken
  expect register.add_member("M-1", Person { name: "Bo" }) fails Refusal.number_taken
  register.add_member("M-2", Person { name: "Bo" })
  expect register.amend_member("M-2", "M-1", Person { name: "Bo" }) fails Refusal.number_taken
  register.amend_member("M-1", "M-3", Person { name: "Ada King" })
  expect register.member("M-3").periods.size == 1 and not register.members.has("M-1")
}

test "an employer can be removed only when no period names it" {
  var register = register_with([job])
  expect register.remove_employer(1) fails Refusal.employer_in_use
  register.replace_period("M-1", job, [])
  register.remove_employer(1)
  expect register.add_period("M-1", job) fails Refusal.no_employer
}

test "a change to a period that has since changed is refused" {
  var register = register_with([job])
  register.split_period("M-1", job, day("2005-01-01"))
  expect register.replace_period("M-1", job, []) fails Refusal.outdated
  expect register.split_period("M-1", job, day("2006-01-01")) fails Refusal.outdated
}

test "a note can be replaced and withdrawn" {
  var register = register_with([job])
  gap = Finding { concern: :gap, span: span("2000-01-01", "2000-12-31") }
  register.explain("M-1", gap, "Abroad")
  register.explain("M-1", gap, "At sea")
  expect register.member("M-1").notes.size == 1 and register.member("M-1").note_on(gap) == "At sea"
  register.explain("M-1", gap, none)
  expect register.member("M-1").note_on(gap) is none
}

test "a note outlasts the others, and a change of the member's number" {
  var register = register_with([job])
  first = Finding { concern: :gap, span: span("1998-01-01", "1998-12-31") }
  second = Finding { concern: :gap, span: span("2000-01-01", "2000-12-31") }
  register.explain("M-1", first, "Abroad")
  register.explain("M-1", second, "At sea")
  register.explain("M-1", second, none)
  register.amend_member("M-1", "M-2", Person { name: "Ada King" })
  expect register.member("M-2").notes == [Note { finding: first, text: "Abroad" }]
}

test "a note on a gap that has been cut in two stays on one half, when the other's is changed" {
  var register = register_with([job])
  register.explain(
    "M-1",
    Finding { concern: :gap, span: span("1997-01-01", "1999-12-31") },
    "Abroad",
  )
  first = Finding { concern: :gap, span: span("1997-01-01", "1997-12-31") }
  second = Finding { concern: :gap, span: span("1999-01-01", "1999-12-31") }
  text: Name? = each(some("At sea"), none)
  register.explain("M-1", first, text)
  expect register.member("M-1").note_on(first) == text
  expect register.member("M-1").note_on(second) == "Abroad"
}

test "any record is read back whole, with its rules and a note on each kind of finding" (
  career: Career,
  fund: Fund,
) {
  var register = register_with([job])
  register.rules = fund.rules()
  _ = register.add_employer("Zoo")
  for period in career.periods() {
    // A generated record's employers are numbered from 0, and a register's from 1.
    fact: Fact = match period.fact {
      :work(employer, share) => :work(employer + 1, share)
      :leave(employer, reason) => :leave(employer + 1, reason)
      :transfer(_, _) => period.fact
    }

    register.add_period("M-1", Period { ..period, fact, reference: "Return \"7\"" })
  }

  for finding in findings_of(register.member("M-1").periods, register.rules) {
    register.explain("M-1", finding, "Checked")
  }

  expect json.try_decode<Register>(json.encode(register)) == register
}

test "saved text is read back, unless it names an unknown employer" {
  text = json.encode(register_with([job]))
  expect json.try_decode<Register>(text) == register_with([job])
  expect json.try_decode<Register>(text.replace(`"work":[1,`, `"work":[7,`)) is none
}

test "saved amendments aren't read back if they're out of order, or if two share a day" {
  var register = register_with([job])
  register.rules.amendments = [7001, 7002].map(from => Amendment { from, rules: usual_set() })
  text = json.encode(register)
  expect json.try_decode<Register>(text) == register
  expect json.try_decode<Register>(text.replace("7002", each("7000", "7001"))) is none
}

test "a last day can't be accepted once a later one has been reported" {
  var register = register_with([job])
  register.add_period("M-1", work(1, 100, "2001-01-01", "2001-12-31"))
  seen = findings_of(register.member("M-1").periods, register.rules)[0]
  register.add_period("M-1", work(1, 100, "2002-01-01", "2002-12-31"))
  expect register.accept_last_day("M-1", seen) fails Refusal.outdated
}

test "a conflict that comes back after a report was chosen has no note, and other notes stay" {
  var register = register_with([job])
  halved = work(1, 50, "2002-01-01", "2002-12-31")
  register.add_period("M-1", halved)
  register.add_period("M-1", work(1, 100, "1999-01-01", "1999-12-31"))
  [gap, conflict] =
    findings_of(register.member("M-1").periods, register.rules) else panic("there should be two")
  register.explain("M-1", gap, "Abroad")
  register.explain("M-1", conflict, "Asked the Library")
  register.settle("M-1", conflict, job)

  register.add_period("M-1", halved)
  member = register.member("M-1")
  expect findings_of(member.periods, register.rules) == [gap, conflict]
  expect member.note_on(conflict) is none and member.note_on(gap) == "Abroad"
}

test "a finding is settled only for one of the reports that it offers" {
  var register = register_with([job])
  (halved, elsewhere) = (work(1, 50, "2002-01-01", "2002-12-31"), work(2, 100, "2005-01-01", ""))
  earlier = work(1, 80, "2000-01-01", "2000-12-31")
  for period in [halved, elsewhere, earlier] { register.add_period("M-1", period) }
  [conflict, overbooked] =
    findings_of(register.member("M-1").periods, register.rules) else panic("there should be two")

  // The first two would leave 2002 with no report at all, and the last would end another job.
  expect register.settle("M-1", conflict, elsewhere) fails Refusal.not_a_choice
  expect register.settle("M-1", conflict, earlier) fails Refusal.not_a_choice
  expect register.settle("M-1", overbooked, elsewhere) fails Refusal.not_a_choice
  expect register.settle("M-1", conflict, halved) succeeds
}
