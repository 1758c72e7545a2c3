// Calendar days, and spans of them.
import json { Json }
import time

pub const first_year = 1900
pub const last_year = 2199

// Days are numbered from 1 January 1970. These two are New Year's Day of 1900 and of 2300, which
// leaves room for a projection from the last date that can be entered.
pub const dawn = -25_567
pub const end_of_time = 120_530

pub type Day = Int where dawn <= it <= end_of_time

// Returns none for a date outside the years that the register covers.
pub fn day_of(date: time.Date) -> Day? {
  if first_year <= date.year <= last_year { Day.of(date.day_number()) } else { none }
}

pub fn date_of(day: Day) -> time.Date { time.Date.from_day_number(day) }

// One or more days in a row. `until` is the first day after them, and is `end_of_time` for
// something that's still going on.
pub data Span { from: Day, until: Day } where from < until
pub Span is Json

pub fn Span.days(self) -> Int { @until - @from }
pub fn Span.last(self) -> Day { @until - 1 }
pub fn Span.is_open(self) -> Bool { @until == end_of_time }
pub fn Span.has(self, day: Int) -> Bool { @from <= day < @until }
pub fn Span.covers(self, other: Span) -> Bool { @from <= other.from and other.until <= @until }
pub fn Span.overlaps(self, other: Span) -> Bool { @from < other.until and other.from < @until }
