// Reads an employer's return, which is a CSV file with a row for each period.
import csv
import time
import unicode
import ../service/periods { Reason, reported_spans }
import ./details { Details, save_member }
import ./refusals { Refusal }
import ./register { MemberId, Register, files_only_new_rows, member_id, only_adds, row_for }
import ./reports { Kind, Percent, Report, file_report }

pub const example_return = """
  number,name,kind,employer,first_day,last_day,percent,reason,reference
  A-100,Sam Example,work,City Library,2019-03-01,,80,,Return 2026
  A-100,Sam Example,leave,City Library,2022-01-10,2022-06-30,,parental,
  A-100,Sam Example,transfer,Teachers' Fund,2014-09-01,2019-02-28,100,,

  """

const needed_columns: List<Text> = ["number", "employer", "first_day", "last_day", "percent"]

// What a return adds. `repeats` counts the rows that were on record already, and `left_out`
// names each of those that once were. `renamed` tells of each employer's former name that it uses.
pub data ImportSummary {
  periods: Int = 0,
  repeats: Int = 0,
  left_out: List<Text> = [],
  members: Int = 0,
  employers: List<Text> = [],
  renamed: List<Text> = [],
  problems: List<Text> = [],
}

// Files every row that it can, and lists what's wrong with the others.
pub fn file_return(edit register: Register, text: Str) -> ImportSummary {
  claim only_adds(old register, register) and files_only_new_rows(old register, register)

  (members, employers) = (register.members.size, register.employers.size)
  var summary = ImportSummary {}
  file_rows(edit register, text, edit summary) catch error {
    summary.problems.push("It can't be read as CSV: {error}")
  }

  summary.members = register.members.size - members
  summary.employers = register.employers.values()[employers..]
  summary
}

fn file_rows(edit register: Register, text: Str, edit summary: ImportSummary) {
  claim only_adds(old register, register) and files_only_new_rows(old register, register)

  var rows = csv.named_reader(text, csv.guess_separator(text))
  rows.rename_columns(name => name.trim().lower_ascii().replace(" ", "_"))
  missing = needed_columns.filter(name => not rows.names.has(name))
  if not missing.is_empty() {
    return summary.problems.push("Its first row doesn't name these columns: {missing.join(", ")}.")
  }

  while rows.next() {
    invariant only_adds(old register, register) and files_only_new_rows(old register, register)

    if rows.row.all(cell => cell.is_blank()) { continue }
    file_row(edit register, rows, edit summary) catch refusal {
      summary.problems.push("Line {rows.line}: {refusal.message}")
    }
  }
}

fn file_row(edit register: Register, row: csv.Reader, edit summary: ImportSummary) {
  claim only_adds(old register, register) and files_only_new_rows(old register, register)

  id = member_id(cell(row, "number")) else fail Refusal.no_number
  find_or_add_member(edit register, id, cell(row, "name"))

  report = report_from_row(row)
  if report.kind is not :transfer
      and register.news_of_name(report.source) is some(news)
      and not summary.renamed.has(news) {
    summary.renamed.push(news)
  }

  match file_once(edit register, id, report) {
    :filed => summary.periods += 1
    :on_record => summary.repeats += 1
    :left_out => summary.left_out.push(
      "Line {row.line}: {id} had this row before, and it has since been changed or removed. It's left out."
    )
  }
}

type Outcome = filed | on_record | left_out

// Employers resend old rows, and filing one again would undo what the clerk has done to it. That
// may have been to mend a first day from before the member was born, so only a new row is refused
// for that.
fn file_once(edit register: Register, id: MemberId, report: Report) -> Outcome {
  claim only_adds(old register, register) and files_only_new_rows(old register, register)

  period = report.period_at_any_age(register, id)
  member = register.member(id)
  is_on_record = reported_spans(member.periods, period.fact).has(period.span)
  if not is_on_record {
    if member.imported.has(row_for(period)) { return :left_out }
    file_report(edit register, id, report, none)
  }

  register.remember(id, row_for(period))
  if is_on_record { :on_record } else { :filed }
}

// A name that doesn't match may mean a mistyped number, which would credit the wrong person.
fn find_or_add_member(edit register: Register, id: MemberId, name: Str) {
  if register.members.get(id) is some(member) {
    if name != "" and unicode.name_key(name) != unicode.name_key(member.person.name) {
      fail Refusal.other_name
    }
  } else {
    save_member(edit register, none, Details { name, number: id })
  }
}

fn report_from_row(row: csv.Reader) -> Report {
  var report = Report {
    kind: kind_in(row),
    source: cell(row, "employer"),
    first: date_in(cell(row, "first_day")),
    last: date_in(cell(row, "last_day")),
    reference: cell(row, "reference"),
  }

  if report.kind is :leave {
    report.reason =
      Reason.from_name(cell(row, "reason").lower_ascii()) else fail Refusal.unknown_reason
    check_whole_job(cell(row, "percent"))
  } else {
    report.percent = percent_in(cell(row, "percent"))
  }

  report
}

fn kind_in(row: csv.Reader) -> Kind {
  name = cell(row, "kind").lower_ascii()
  if name != "" { return Kind.from_name(name) else fail Refusal.unknown_kind }
  if cell(row, "reason") != "" { fail Refusal.no_kind }
  :work
}

// Leave has no share of its own. So any percent but 100 is refused as part-time leave, however many
// decimals it has.
fn check_whole_job(percent: Str) {
  if percent != "" and Percent.read(bare_number(percent)) != 100 { fail Refusal.part_time_leave }
}

// The share of work or a transfer. One that can't be read is refused later for its range, and that
// wouldn't be true of 33.333, so this gives such a number its own reason.
fn percent_in(text: Str) -> Percent? {
  written = bare_number(text)
  percent = Percent.read(written)
  if percent is none and written.to_float() is some(number) and 0.0 <= number <= 100.0 {
    fail Refusal.too_many_decimals
  }

  percent
}

// A spreadsheet may write 62.5 as "62,5 %".
fn bare_number(percent: Str) -> Text { percent.replace("%", "").replace(",", ".").trim() }

// Other ways to write a date are refused, since 03/04/2020 is two different days.
fn date_in(text: Str) -> time.Date? {
  if text == "" { none } else { time.Date.parse(text) else fail Refusal.unreadable_date }
}

fn cell(row: csv.Reader, column: Str) -> Text { unicode.trim(row.get(column) else "") }
