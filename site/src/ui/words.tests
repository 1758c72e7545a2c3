import messages
import ../service/fixtures { span }

with Intl = messages.English {}

test "service is rounded down, and credit is exact" {
  expect service_text(18_249_999) == "4 y 364 d"
  expect service_text(18_250_000) == "5 y 0 d"
  expect credit_text(18_249_999) == "1,824.9999"
  expect credit_text(18_250_000) == "1,825"
  expect percent_text(6250) == "62.5%"
  expect days_text(1200) == "1,200 days"
}

test "a span shows its last day" {
  expect span_text(span("2020-01-01", "2020-02-29")) == "Jan 1, 2020 – Feb 29, 2020"
  expect span_text(span("2020-01-01", "2020-01-01")) == "Jan 1, 2020"
  expect span_text(span("2020-01-01", "")) == "Jan 1, 2020 onward"
}
