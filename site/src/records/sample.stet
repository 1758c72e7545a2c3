// An invented fund for a first visit. Each of its members shows a different rule at work.
import time
import ../service/days { Day, Span, day_of, end_of_time }
import ../service/findings { Finding }
import ../service/periods { Fact, Period }
import ./register { Person, Register }

const employers: List<Text> = [
  "City Library",
  "Harbor Authority",
  "Northside School",
  "St. Anne's Hospital",
  "Water Board",
]

// These are the ids that a new register gives to the employers above.
const library = 1
const harbor = 2
const school = 3
const hospital = 4
const water = 5

pub fn sample_register() -> Register {
  build() catch _ { panic("the sample is valid") }
}

fn build() -> Register {
  var register = Register()
  register.fund = "Harbor Counties Pension Fund"
  register.is_sample = true
  for name in employers { _ = register.add_employer(name) }

  enroll(edit register, "HC-1042", "Amara Okafor", "1976-04-18", [
    period("2001-09-01", "2005-08-31", :transfer("Teachers' Fund", 7500), "Transfer T-311"),
    period("2005-09-01", "2012-08-31", :work(school, 10_000)),
    period("2009-03-01", "2010-08-31", :leave(school, :parental)),
    period("2012-09-01", "2019-06-30", :work(school, 6000)),
    period("2015-01-01", "2021-12-31", :work(library, 6000)),
    period("2022-10-01", "", :work(library, 8000)),
  ])

  enroll(edit register, "HC-0877", "Bruno Silva", "1968-11-02", [
    period("1994-02-01", "2008-05-31", :work(harbor, 10_000)),
    period("2003-03-01", "2004-02-29", :leave(harbor, :military)),
    period("2008-06-23", "", :work(water, 10_000)),
  ])

  enroll(edit register, "HC-1310", "Chen Wei", "1985-07-30", [
    period("2011-01-10", "2020-12-31", :work(hospital, 10_000), "Annual return 2020"),
    period("2018-07-01", "", :work(hospital, 6000), "Payroll correction 88"),
  ])

  enroll(edit register, "HC-1188", "Dana Kowalski", "1988-01-25", [
    period("2010-06-01", "2012-11-30", :work(library, 10_000)),
    period("2017-04-03", "", :work(harbor, 10_000)),
  ])

  away = Finding { concern: :gap, span: span("2012-12-01", "2017-04-02") }
  register.explain(
    "HC-1188",
    away,
    "Resigned and moved abroad. Confirmed by her letter of May 2017.",
  )

  enroll(edit register, "HC-1533", "Elif Demir", "1996-09-12", [
    period("2021-09-01", "", :work(school, 3000)),
    period("2023-02-01", "", :work(library, 4000)),
  ])

  enroll(edit register, "HC-0954", "Farid Haddad", "1971-03-08", [
    period("1999-05-01", "2016-09-30", :work(water, 10_000)),
    period("2016-01-04", "", :work(harbor, 10_000)),
    period("2022-02-01", "2022-12-31", :leave(harbor, :medical)),
  ])

  enroll(edit register, "HC-1261", "Greta Lindqvist", "1982-12-05", [
    period("2008-08-15", "2014-07-31", :work(hospital, 8000)),
    period("2014-08-01", "2015-07-31", :leave(hospital, :study), "Leave form 14-207"),
    period("2015-08-01", "", :work(hospital, 10_000)),
  ])

  enroll(edit register, "HC-0702", "Hugo Marchand", "1961-06-21", [
    period("1987-10-01", "1996-03-31", :work(harbor, 10_000)),
    period("1998-09-01", "2023-06-30", :work(water, 10_000)),
  ])

  enroll(edit register, "HC-1476", "Ines Navarro", "1991-02-14", [
    period("2014-03-01", "2019-12-31", :transfer("State Health Plan", 10_000), "Transfer T-590"),
    period("2019-10-01", "", :work(hospital, 9000)),
    period("2026-06-01", "2027-08-31", :leave(hospital, :parental)),
  ])

  enroll(edit register, "HC-1602", "Jonas Abara", "2000-10-09", [
    period("2023-11-06", "", :work(water, 10_000)),
  ])

  register
}

fn enroll(edit register: Register, id: Text, name: Text, born: Str, periods: [Period]) {
  register.add_member(id, Person { name, born: day(born) })
  for each_period in periods { register.add_period(id, each_period) }
}

fn period(first: Str, last: Str, fact: Fact, reference: Str = "") -> Period {
  Period { span: span(first, last), fact, reference }
}

fn span(first: Str, last: Str) -> Span {
  Span { from: day(first), until: if last == "" { end_of_time } else { day(last) + 1 } }
}

fn day(text: Str) -> Day {
  day_of(time.Date.parse(text) else panic("not a date")) else panic("out of range")
}
