// Every member's service as a CSV file, for whoever figures the benefits.
import csv
import ../service/days { Day, date_of }
import ./register { Register }
import ./standing { standings }

type Days = Decimal(4)

pub fn service_csv(register: Register, as_of: Day) -> Text {
  var out = csv.Writer.for_people(',', [:words, :words])
  out.write_row([
    "number", "name", "counted_to", "eligibility_days", "benefit_days", "vested", "open_findings",
  ])
  for row in standings(register, as_of).sorted_by(row => row.id) {
    out.write_row([
      row.id,
      row.name,
      "{date_of(as_of)}",
      "{Days.units(row.eligibility)}",
      "{Days.units(row.benefit)}",
      if row.is_vested { "yes" } else { "no" },
      "{row.open_findings}",
    ])
  }

  // Excel needs this mark to read accents.
  "\u{feff}{out.take_text()}"
}
