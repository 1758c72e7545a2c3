// How the page writes dates, shares and lengths of service.
import locale
import ../service/days { Day, Span, date_of }
import ../service/periods { Fact }
import ../service/rules { days_in_year, full_day }

pub fn day_text(day: Day) -> Text { locale.date(date_of(day)) }

pub fn span_text(span: Span) -> Text {
  if span.is_open() { return "{day_text(span.from)} onward" }
  if span.days() == 1 { return day_text(span.from) }
  "{day_text(span.from)} – {day_text(span.last())}"
}

// Rounds down, so that nobody seems to have reached a milestone before they have.
pub fn service_text(credit: Int) -> Text {
  days = credit / full_day
  "{days / days_in_year} y {days % days_in_year} d"
}

// Gives the credit in days, exactly.
pub fn credit_text(credit: Int) -> Text { decimal_text(credit, 4) }

pub fn change_text(credit: Int) -> Text {
  if credit == 0 { return "no change" }
  "{if credit > 0 { "+" } else { "−" }}{credit_text(credit.abs())} d"
}

pub fn percent_text(share: Int) -> Text { "{decimal_text(share, 2)}%" }

pub fn fact_text(fact: Fact) -> Text {
  match fact {
    :work(_, share) => "Work at {percent_text(share)}"
    :leave(_, reason) => "{reason.label} leave"
    :transfer(_, share) => "Transfer at {percent_text(share)}"
  }
}

pub fn days_text(days: Int) -> Text { days.with_noun("day", "days") }

fn decimal_text(units: Int, places: Int) -> Text {
  locale.number(F64(units) / F64(Int(10).pow(places)), max_decimals: places)
}
