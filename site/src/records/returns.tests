import ../service/fixtures { day, leave, span, transfer, work }
import ../service/periods { Fact, Period, facts_on }
import ./changes { apply }
import ./funds { register_with }
import ./register { Person }
import ./reports { report_of }
import ./standing { ledger_to }
import ./worklist { worklist_of }

const heading = "Number,Name,Kind,Employer,First day,Last day,Percent,Reason\n"

test "the example is filed, and filing it again adds nothing" {
  var register = register_with([])
  expect file_return(edit register, example_return)
    == ImportSummary { periods: 3, members: 1, employers: ["City Library"] }
  expect file_return(edit register, example_return) == ImportSummary { repeats: 3 }
}

test "a spreadsheet's marks, semicolons and blank rows are taken in stride" {
  var register = register_with([])
  text = "\u{feff}number;employer;first_day;last_day;percent\r\nm-1; LIBRARY ;2020-01-01;;60,0%\r\n;;;;\r\n"
  expect file_return(edit register, text) == ImportSummary { periods: 1 }
  expect register.member("M-1").periods == [work(1, 60, "2020-01-01", "")]
}

test "a column that isn't known is ignored" {
  var register = register_with([])
  text = "number,full name,type,employer,first_day,last_day,percent\nM-1,Bo,transfer,Library,2020-01-01,2020-12-31,40"
  expect file_return(edit register, text) == ImportSummary { periods: 1 }
  expect register.member("M-1").periods == [work(1, 40, "2020-01-01", "2020-12-31")]
}

test "each kind of row is filed as it's written, under a name in any case" {
  var register = register_with([])
  text = """
    number,name,kind,employer,first_day,last_day,percent,reason,reference
    M-1,ADA,work,Library,2020-01-01,,60,,Return 7
    M-1,ada,leave,School,2021-01-01,2021-06-30,,Military,Form 3
    M-1,,transfer,Old,2010-01-01,2019-12-31,25,,
    """
  expect file_return(edit register, text) == ImportSummary { periods: 3 }
  expect register.member("M-1").periods == [
    Period { ..work(1, 60, "2020-01-01", ""), reference: "Return 7" },
    Period { ..leave(2, :military, "2021-01-01", "2021-06-30"), reference: "Form 3" },
    transfer("Old", 25, "2010-01-01", "2019-12-31"),
  ]
}

test "a row is a repeat only if its days and its fact are on record, whatever the reference" {
  known = Period { ..work(1, 60, "2020-01-01", "2020-12-31"), reference: "Return 7" }
  for (row, summary) in [
    ("M-1,,,Library,2020-01-01,2020-12-31,60,", ImportSummary { repeats: 1 }),
    ("M-1,,,Library,2020-01-02,2020-12-31,60,", ImportSummary { periods: 1 }),
    ("M-1,,,Library,2020-01-01,2020-12-30,60,", ImportSummary { periods: 1 }),
    ("M-1,,,Library,2020-01-01,2020-12-31,61,", ImportSummary { periods: 1 }),
    ("M-1,,,School,2020-01-01,2020-12-31,60,", ImportSummary { periods: 1 }),
    ("M-2,Bo,,Library,2020-01-01,2020-12-31,60,", ImportSummary { periods: 1, members: 1 }),
  ] {
    var register = register_with([known])
    expect file_return(edit register, heading + row) == summary
  }
}

test "a last day is asked about, even if the job had been split on the day after it" {
  job = work(1, 100, "2019-01-01", "")
  var register = register_with([job])
  register.split_period("M-1", job, day("2022-07-01"))
  expect file_return(edit register, heading + "M-1,,,Library,2019-01-01,2022-06-30,100,")
    == ImportSummary { periods: 1 }
  expect worklist_of(register).map(it => it.finding.span) == [span("2022-07-01", "")]
}

test "a row is still a repeat once its period has been split" {
  first = work(1, 100, "2019-01-01", "2022-06-30")
  var register = register_with([first, work(1, 100, "2022-07-01", "")])
  register.split_period("M-1", first, day("2020-07-01"))
  expect file_return(edit register, heading + "M-1,,,Library,2019-01-01,2022-06-30,100,")
    == ImportSummary { repeats: 1 }
  expect worklist_of(register).is_empty()
}

test "corrected parts are one report just while they're alike" {
  job = work(1, 100, "2019-01-01", "")
  first_part = heading + "M-1,,,Library,2019-01-01,2022-06-30,100,"
  cases: [(Percent, ImportSummary)] = [
    (100, ImportSummary { periods: 1 }),
    (60, ImportSummary { repeats: 1 }),
  ]
  for (percent, summary) in cases {
    var register = register_with([job])
    register.split_period("M-1", job, day("2022-07-01"))
    second = register.member("M-1").periods[1]
    correction = Report { ..report_of(second, register), percent, reference: "Letter" }
    file_report(edit register, "M-1", correction, second)
    expect file_return(edit register, first_part) == summary
  }
}

// A few days of January 2020, so that rows often repeat, meet and fall on a split.
type Date = Int where 1 <= it <= 4
type Length = Int where 1 <= it <= 3
data Row { first: Date, length: Length?, is_half_time: Bool }

fn return_of(rows: [Row]) -> Text {
  lines = rows.map(row => {
    last = row.length.map(days => "2020-01-0{row.first + days - 1}") else ""
    "M-1,,,Library,2020-01-0{row.first},{last},{if row.is_half_time { 50 } else { 100 }},"
  })

  heading + lines.join("\n")
}

// Each cut chooses one of the periods that can be split after its date.
fn split_up(edit register: Register, cuts: [(u8, Date)]) {
  for (choice, date) in cuts {
    at = day("2020-01-0{date + 1}")
    whole = register.member("M-1").periods.filter(it => it.can_split_at(at))
    if not whole.is_empty() {
      register.split_period("M-1", whole[Int(choice) % whole.size], at)
    }
  }
}

test "returns file the same rows, however the record is split between them" (
  rounds: List<(List<Row>, List<(u8, Date)>)>,
) {
  var whole = register_with([]), parts = register_with([])
  for (rows, cuts) in rounds {
    expect file_return(edit parts, return_of(rows)) == file_return(edit whole, return_of(rows))
    split_up(edit parts, cuts)
    expect file_return(edit parts, return_of(rows)) == ImportSummary { repeats: rows.size }
  }

  for date in day("2020-01-01")..day("2020-01-09") {
    expect facts_on(parts.member("M-1").periods, date)
      == facts_on(whole.member("M-1").periods, date)
  }
}

fn left_out(line: Int, id: Str) -> Text {
  "Line {line}: {id} had this row before, and it has since been changed or removed. It's left out."
}

test "a transfer that was removed is left out, however its fund is spelled" {
  var register = register_with([])
  row = "M-1,,transfer,Old Fund,2014-01-01,2018-12-31,100,"
  _ = file_return(edit register, heading + row)
  register.replace_period("M-1", transfer("Old Fund", 100, "2014-01-01", "2018-12-31"), [])
  expect file_return(edit register, heading + row.replace("Old Fund", "OLD FUND"))
    == ImportSummary { left_out: [left_out(2, "M-1")] }
  expect register.member("M-1").periods.is_empty()
}

test "a row is remembered for just its own member, under any number, until its employer goes" {
  var register = register_with([])
  first = heading + "M-1,,,Library,2020-01-01,,100,\nM-1,,,School,2020-01-01,,100,"
  _ = file_return(edit register, first)
  for period in register.member("M-1").periods { register.replace_period("M-1", period, []) }
  register.amend_member("M-1", "M-2", Person { name: "Ada" })
  renumbered = first.replace("M-1", "M-2")
  expect file_return(edit register, renumbered)
    == ImportSummary { left_out: [left_out(2, "M-2"), left_out(3, "M-2")] }

  register.remove_employer(1)
  expect register.member("M-2").imported.map(row => row.fact) == [:work(2, 10_000)]
  expect file_return(edit register, renumbered)
    == ImportSummary { periods: 1, left_out: [left_out(3, "M-2")], employers: ["Library"] }
  expect file_return(edit register, heading + "M-1,Bo,,School,2020-01-01,,100,")
    == ImportSummary { periods: 1, members: 1 }
}

test "a row from before a birth that was entered later is left out, and only a new one is refused" {
  var register = register_with([])
  row = "M-2,Bo,,Library,1919-01-01,,100,"
  _ = file_return(edit register, heading + row)
  register.replace_period("M-2", work(1, 100, "1919-01-01", ""), [work(1, 100, "2019-01-01", "")])
  register.amend_member("M-2", "M-2", Person { name: "Bo", born: day("1990-01-01") })
  expect file_return(edit register, heading + row)
    == ImportSummary { left_out: [left_out(2, "M-2")] }
  expect file_return(edit register, heading + row.replace("1919", "1920")).problems
    == ["Line 2: Service can't begin before the member was born."]
}

test "a former name is told of once, still finds its remembered rows, and means nothing for a fund" {
  var register = register_with([])
  row = "M-1,,,Library,2020-01-01,,100,\n"
  _ = file_return(edit register, heading + row)
  register.replace_period("M-1", work(1, 100, "2020-01-01", ""), [])
  register.rename_employer(1, "City Library")
  register.rename_employer(2, "College")
  rows = row + "M-1,,,library,2021-01-01,,100,\nM-1,,transfer,School,2010-01-01,2010-12-31,100,"
  expect file_return(edit register, heading + rows) == ImportSummary {
    periods: 2,
    left_out: [left_out(2, "M-1")],
    renamed: ["Library is now City Library."],
  }

  expect register.member("M-1").periods
    == [work(1, 100, "2021-01-01", ""), transfer("School", 100, "2010-01-01", "2010-12-31")]
}

type Writing = plain | capitals | small | padded | decomposed

fn written(cell: Str, writing: Writing) -> Text {
  match writing {
    :plain => cell
    :capitals => unicode.upper(cell)
    :small => unicode.lower(cell)
    :padded => " {cell}\u{a0}"
    :decomposed => cell.replace("é", "e\u{301}")
  }
}

test "a name or a word means the same however it's written, in any column" (
  kind: Kind,
  writings: [Writing; 8],
) {
  percent = if kind is :leave { "100" } else { "50" }
  cells: [Str] = ["M-2", "Zoé", kind.name, "Musée", "2020-01-01", "2020-12-31", percent, "study"]
  var register = register_with([])
  _ = file_return(edit register, heading + cells.join(","))
  rewritten = List.filled_by(8, i => written(cells[i], writings[i]))
  expect file_return(edit register, heading + rewritten.join(",")) == ImportSummary { repeats: 1 }
}

test "each bad row is reported with its line" {
  var register = register_with([])
  rows = [
    "M-1,Bo,,Library,2020-01-01,,100,",
    "M-2,,,Library,2020-01-01,,100,",
    "M-1,,,Library,2020-01-01,03/04/2020,100,",
    "M-1,,,Library,2020-01-01,,,",
    "M-1,,holiday,Library,2020-01-01,,,",
    "M-1,,leave,Library,2020-01-01,,,",
  ]
  expect file_return(edit register, heading + rows.join("\n")).problems == [
    "Line 2: That number belongs to a member with another name.",
    "Line 3: Enter a name.",
    "Line 4: Write dates as year-month-day, as in 2020-03-31.",
    "Line 5: The share of full time has to be over 0%, and at most 100%.",
    "Line 6: The kind has to be work, leave or transfer.",
    "Line 7: The reason has to be parental, medical, military, study or personal.",
  ]
}

type FinePercent = Decimal(3)
type Units = Int where -200 <= it <= 101_000

test "a percent is filed exactly, or is refused for a reason that's true of it" (
  thousandths: Units,
  is_transfer: Bool,
  has_comma: Bool,
) {
  percent = FinePercent.units(thousandths)
  typed = if has_comma { "\"{percent} %\"".replace(".", ",") } else { "{percent}" }
  row =
    "M-1,,{if is_transfer { "transfer" } else { "work" }},Library,2020-01-01,2020-12-31,{typed},"
  var register = register_with([])
  problems = file_return(edit register, heading + row).problems

  is_in_range = (if is_transfer { 0 } else { 1 }) <= thousandths <= 100_000
  out_of_range = if is_transfer { Refusal.bad_transfer_share } else { Refusal.bad_share }
  if not is_in_range {
    expect problems == ["Line 2: {out_of_range.message}"]
  } else if thousandths % 10 != 0 {
    expect problems == ["Line 2: A percent can have at most two decimals."]
  } else {
    expect problems.is_empty()
    expect report_of(register.member("M-1").periods[0], register).percent?.units == thousandths / 10
  }
}

const no_kind = "Give the kind, since this row has a reason."

const part_time_leave =
  "Leave suspends the whole job. Report part-time leave as work at a lower percent."

// The job is on line 2, and line 3 is about all of 2020.
fn job_and_2020(kind: Str, percent: Str, reason: Str) -> Text {
  heading
    + "A-1,Ann,work,Library,2019-01-01,,100,\nA-1,Ann,{kind},Library,2020-01-01,2020-12-31,{percent},{reason}"
}

test "a reason with no kind, or leave that's part time, keeps the whole file out" {
  for (text, message) in [
    (job_and_2020("", "100", "personal"), no_kind),
    (job_and_2020("leave", "20", "personal"), part_time_leave),
    (job_and_2020("leave", "0", "personal"), part_time_leave),
    (job_and_2020("leave", "n/a", "personal"), part_time_leave),
  ] {
    var register = Register()
    expect apply(edit register, :file_return(text)) fails Refusal.bad_file
    expect register == Register()
    expect file_return(edit register, text).problems == ["Line 3: {message}"]
  }
}

test "leave is filed with a percent that's blank or 100, and work with no kind or with a reason" {
  for (text, days) in [
    (job_and_2020("leave", "", "personal"), 2556),
    (job_and_2020("leave", "100", "personal"), 2556),
    (job_and_2020("leave", "100%", "personal"), 2556),
    (job_and_2020("", "100", ""), 2922),
    (job_and_2020("work", "100", "resigned"), 2922),
  ] {
    var register = Register()
    expect file_return(edit register, text).periods == 2
    total = ledger_to(register.member("A-1"), register.rules, day("2026-12-31")).total
    expect (total.eligibility, total.benefit) == (days * 10_000, days * 10_000)
  }
}

test "a row is filed just when one period agrees with its kind, its percent and its reason" {
  kind = each("", " ", "work", "leave", "transfer")
  reason = each("", " ", "study", "resigned")
  percents: [(Str, Int?)] = [
    ("", none), (" ", none), ("100", 10_000), ("100.00 %", 10_000), (`"100,0"`, 10_000),
    ("99.99", 9999), ("20", 2000), ("1", 100), ("0", 0), ("100.01", none), ("-100", none),
    ("%", none), ("n/a", none),
  ]

  for (percent, share) in percents {
    is_work = kind == "work" or (kind.is_blank() and reason.is_blank())
    is_whole_job = percent.is_blank() or share == 10_000
    meant: List<Fact> = match share {
      _ if kind == "leave" and reason == "study" and is_whole_job => [:leave(1, :study)]
      some(worked) if is_work and worked > 0 => [:work(1, worked)]
      some(bought) if kind == "transfer" => [:transfer("Library", bought)]
      else => []
    }

    var register = register_with([])
    row = "M-1,,{kind},Library,2020-01-01,2020-12-31,{percent},{reason}"
    expect file_return(edit register, heading + row).problems.size == 1 - meant.size
    expect register.member("M-1").periods.map(period => period.fact) == meant
  }
}

test "a file of something else is turned down" {
  var register = register_with([])
  expect file_return(edit register, "number,employer,percent\n").problems
    == ["Its first row doesn't name these columns: first_day, last_day."]
  expect file_return(edit register, heading + "M-1,\"Ada").problems[0]
    .starts_with("It can't be read as CSV")
}

test "any text at all gets an answer" (text: Text) {
  var register = register_with([])
  _ = file_return(edit register, heading + text)
  _ = file_return(edit register, text)
}
