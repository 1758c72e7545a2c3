// Today's date, and the day that service is counted to.
import locale
import ../service/days { Day, day_of }

pub var today = read_today()
pub var as_of = @today

// In a tab that's left open overnight, the figures stay as they were and Today offers the new date.
task follow_the_calendar {
  loop {
    await sleep(10m)
    @today = read_today()
  }
}

fn read_today() -> Day {
  date = locale.local_date(Clock.now()) else panic("the clock has no date")
  day_of(date) else panic("the clock is centuries out")
}

pub fn count_to(day: Day) { @as_of = day }
