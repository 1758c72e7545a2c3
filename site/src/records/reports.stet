// A period as a clerk types it or an employer's file gives it, before it has been checked.
import time
import unicode
import ../service/days { Day, Span, date_of, day_of, end_of_time }
import ../service/periods { EmployerId, Fact, Period, Reason, Share, all_but }
import ./refusals { Refusal }
import ./register { MemberId, Register }

pub type Percent = Decimal(2)

pub table Kind | label: Str {
  work         | "Work"
  leave        | "Unpaid leave"
  transfer     | "Transfer in"
}

// `source` is the name of the employer, or of the fund that a transfer came from.
pub data Report {
  kind: Kind = :work,
  source: Text = "",
  first: time.Date? = none,
  last: time.Date? = none,
  percent: Percent? = 100,
  reason: Reason = :parental,
  reference: Text = "",
}

pub fn report_of(period: Period, register: Register) -> Report {
  dated = Report {
    first: date_of(period.span.from),
    last: if period.span.is_open() { none } else { date_of(period.span.last()) },
    reference: period.reference,
  }

  match period.fact {
    :work(employer, share) => Report {
      ..dated,
      source: register.employer_name(employer),
      percent: Percent.units(share),
    }
    :leave(employer, reason) => Report {
      ..dated,
      kind: :leave,
      source: register.employer_name(employer),
      reason,
    }
    :transfer(fund, share) => Report {
      ..dated,
      kind: :transfer,
      source: fund,
      percent: Percent.units(share),
    }
  }
}

// Puts a report on a member's record, in place of `was` if there's one. An employer that isn't on
// the register yet is added.
pub fn file_report(edit register: Register, id: MemberId, report: Report, was: Period?) {
  period = report.period(register, id, was: was)
  if period.fact.employer() == register.next_employer {
    _ = register.add_employer(unicode.trim(report.source))
  }

  if was is some(earlier) {
    register.replace_period(id, earlier, [Period { ..period, split_id: earlier.split_id }])
  } else {
    register.add_period(id, period)
  }
}

// A new employer gets the id that it would have if it were added now. `was` is the period that this
// one would replace.
pub fn Report.period(self, register: Register, id: MemberId, was: Period? = none) -> Period {
  period = @period_at_any_age(register, id, was: was)
  if register.member(id).person.born is some(born) and period.span.from < born {
    fail Refusal.before_birth
  }

  period
}

// The same, though it may begin before the member was born.
pub fn Report.period_at_any_age(
  self,
  register: Register,
  id: MemberId,
  was: Period? = none,
) -> Period {
  source = unicode.trim(@source)
  if source.is_blank() {
    fail if @kind is :transfer { Refusal.no_fund_named } else { Refusal.no_employer_named }
  }

  span = @span()
  employer = register.employer_named(source) else register.next_employer
  fund = fund_named(source, all_but(register.member(id).periods, was))
  Period { span, fact: @fact(employer, fund), reference: unicode.trim(@reference) }
}

// The count tells funds apart by their text, so one that's on the record keeps its spelling there.
fn fund_named(name: Str, periods: [Period]) -> Text {
  funds = periods.filter_map(it => if it.fact is :transfer(fund, _) { fund } else { none })
  if funds.has(name) { return name }
  funds.first_where(fund => unicode.name_key(fund) == unicode.name_key(name)) else name
}

fn Report.span(self) -> Span {
  from = day_in_range(@first else fail Refusal.no_first_day)
  if @last is some(date) {
    last = day_in_range(date)
    if last < from { fail Refusal.ends_too_soon }
    return Span { from, until: last + 1 }
  }

  if @kind is :transfer { fail Refusal.open_transfer }
  Span { from, until: end_of_time }
}

pub fn day_in_range(date: time.Date) -> Day { day_of(date) else fail Refusal.year_out_of_range }

fn Report.fact(self, employer: EmployerId, fund: Str) -> Fact {
  share = Share.of(@percent?.units else -1)
  match @kind {
    :leave => :leave(employer, @reason)
    :transfer => :transfer(fund, share else fail Refusal.bad_transfer_share)
    :work if share is some(worked) and worked > 0 => :work(employer, worked)
    :work => fail Refusal.bad_share
  }
}
