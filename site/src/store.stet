// The page's state: the register, which the browser saves, and the day that service is counted to.
import locale
import storage
import ./records/register { Register }
import ./records/sample { sample_register }
import ./service/days { Day, day_of }

live slot = storage.slot("register", sample_register(), shows_notice: false)

pub live register = @slot.value
pub live rules = @register.rules

pub var today = read_today()
pub var as_of = @today

fn read_today() -> Day {
  date = locale.local_date(Clock.now()) else panic("the clock has no date")
  day_of(date) else panic("the clock is centuries out")
}

pub fn count_to(day: Day) { @as_of = day }
