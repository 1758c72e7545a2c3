// Returns and a clerk's changes, made in any order.
import json
import ../service/findings { findings_of }
import ../service/periods { reported_spans }
import ./funds { merge_of, register_with }
import ./reports { Kind }

// A few days of January 2020, so that rows often repeat, meet and disagree.
type Date = Int where 1 <= it <= 3
data Line { kind: Kind, first: Date, length: Date?, is_other: Bool, is_in_capitals: Bool }
type Lines = List<Line> where it.size <= 4

fn january(date: Int) -> time.Date { time.Date.parse("2020-01-0{date}") else panic("not a date") }

fn Line.report(self) -> Report {
  length = if @kind is :transfer { some(@length else 1) } else { @length }
  Report {
    kind: @kind,
    source: if @is_in_capitals { "LIBRARY" } else { "Library" },
    first: january(@first),
    last: length.map(days => january(@first + days - 1)),
    percent: if @is_other and @kind is not :leave { 50 } else { 100 },
    reason: if @is_other { :study } else { :medical },
  }
}

fn return_of(lines: [Line], reference: Str) -> Text {
  rows = lines.map(line => {
    report = line.report()
    last = report.last.map(date => "{date}") else ""
    cells = "{january(line.first)},{last},{report.percent else 0},{report.reason.name}"
    "M-1,{report.kind.name},{report.source},{cells},{reference}\n"
  })

  "number,kind,employer,first_day,last_day,percent,reason,reference\n" + rows.join("")
}

// A number chooses among the member's periods or findings.
type Step =
  | send(Lines)
  | type_in(Line)
  | correct(u8, Line)
  | split(u8, Date)
  | remove(u8)
  | choose(u8, u8)
  | accept(u8)

type Steps = List<Step> where it.size <= 12

fn pick<T: Copy>(items: [T], choice: u8) -> T? {
  if items.is_empty() { none } else { items[Int(choice) % items.size] }
}

// Returns none if there's nothing for the step to act on.
fn Step.change(self, register: Register) -> Change? {
  periods = try register.members.get("M-1")?.periods
  findings = findings_of(periods, register.rules)
  match self {
    :send(lines) => :file_return(return_of(lines, "First"))
    :type_in(line) => :file_report("M-1", line.report(), none)
    :correct(which, line) => :file_report("M-1", line.report(), some(try pick(periods, which)))
    :split(which, date) => :split_period("M-1", try pick(periods, which), january(date + 1))
    :remove(which) => :remove_period("M-1", try pick(periods, which))
    :choose(which, report) => {
      finding = try pick(findings.filter(it => it.concern.is_a_choice()), which)
      :settle("M-1", finding, try pick(finding.evidence(periods), report))
    }
    :accept(which) => :accept_last_day(
      "M-1",
      try pick(findings.filter(it => it.concern is :ends_differ(_, _)), which),
    )
  }
}

// A step may be refused just for a day outside the period, or for a last day that's still open.
fn Step.make(self, edit register: Register) {
  _ = apply(edit register, @change(register) else return) catch refusal {
    expect (self, refusal) is (:split(_, _), :split_outside)
      | (:choose(_, _), :choice_hides_last_day)
      | (:accept(_), :earlier_day_is_open)
  }
}

test "whatever the clerk has done since, a return that's sent again changes no period" (
  first: Lines,
  steps: Steps,
) {
  var register = register_with([]), sent = List<Line>()
  for step in [Step.send(first)] + steps {
    step.make(edit register)
    if step is :send(lines) { sent.extend(lines) }

    var reloaded = json.decode<Register>(json.encode(register))
    again = sent.map(line => Line { ..line, is_in_capitals: not line.is_in_capitals })
    apply(edit reloaded, :file_return(return_of(again, "Again")))
    expect reloaded.member("M-1").periods == register.member("M-1").periods
  }
}

test "a row is filed just if it's new and isn't on record, and every row is accounted for" (
  first: Lines,
  steps: Steps,
) {
  var register = register_with([]), seen = List<Report>()
  for step in [Step.send(first)] + steps + [Step.send(first)] {
    :send(lines) = step else {
      step.make(edit register)
      continue
    }

    var whole = copy register
    for line in lines {
      before = register.member("M-1").periods
      period = line.report().period(register, "M-1")
      gist = Line { ..line, is_in_capitals: false }.report()
      is_on_record = reported_spans(before, period.fact).has(period.span)
      is_new = not is_on_record and not seen.has(gist)
      summary = file_return(edit register, return_of([line], ""))
      expect register.member("M-1").periods == if is_new { before + [period] } else { before }
      expect (summary.periods, summary.repeats) == (Int(is_new), Int(is_on_record))
      expect summary.left_out.size == Int(not is_new and not is_on_record)
      seen.push(gist)
    }

    summary = file_return(edit whole, return_of(lines, ""))
    expect whole == register
      and summary.periods + summary.repeats + summary.left_out.size == lines.size
  }
}

type Title = library | school | zoo

type Naming =
  | add(Title)
  | rename(u8, Title)
  | remove(u8)
  | merge(u8, u8)
  | send(Title)
  | type_in(Title)

type Namings = List<Naming> where it.size <= 16

// Each period begins in a year of its own, and is removed again so that its employer can be.
test "a name means the employer on the register that had it last, whether it's sent or typed" (
  namings: Namings,
) {
  var register = register_with([])
  var given: List<(Title, EmployerId)> = [(:library, 1), (:school, 2)]
  for index, naming in namings {
    next = register.next_employer
    match naming {
      :add(title) => {
        is_taken = register.employers.values().any(name => name.lower_ascii() == title.name)
        expect is_refused(edit register, :add_employer(title.name)) == is_taken
        if not is_taken { given.push((title, next)) }
      }
      :rename(which, title) => {
        id = pick(register.employers.keys(), which) else continue
        is_taken =
          register.employers.any((other, name) => other != id and name.lower_ascii() == title.name)
        was = register.employer_name(id)
        expect is_refused(edit register, :rename_employer(id, title.name, was)) == is_taken
        if not is_taken { given.push((title, id)) }
      }
      :remove(which) => {
        id = pick(register.employers.keys(), which) else continue
        apply(edit register, :remove_employer(id))
        given.retain(((_, other)) => other != id)
      }
      :merge(which, other) => {
        merged = pick(register.employers.keys(), which) else continue
        kept = pick(register.employers.keys().filter(id => id != merged), other) else continue
        apply(edit register, merge_of(register, merged, kept))
        given = given.map(((title, id)) => (title, if id == merged { kept } else { id }))
      }
      :send(title) | :type_in(title) => {
        (source, first) = (title.name.upper_ascii(), "{2000 + index}-01-01")
        apply(
          edit register,
          if naming is :send(_) {
            :file_return("number,employer,first_day,last_day,percent\nM-1,{source},{first},,100")
          } else {
            :file_report("M-1", Report { source, first: time.Date.parse(first) }, none)
          },
        )

        meant = given.last_where(((name, _)) => name == title)?.1 else next
        if meant == next { given.push((title, next)) }
        [period] = register.member("M-1").periods else panic("one period should have been filed")
        expect period.fact.employer() == meant
        apply(edit register, :remove_period("M-1", period))
      }
    }

    expect Set.of(register.employers.keys()) == Set.of(given.map(((_, id)) => id))
    register = json.decode<Register>(json.encode(register))
  }
}

fn is_refused(edit register: Register, change: Change) -> Bool {
  apply(edit register, change) catch refusal {
    expect refusal is :name_taken
    return true
  }

  false
}
