// A member's stretches, each with its credit and the reason for it.
import fields
import extra/data_table
import ../records/register { Register }
import ../service/ledger { Ledger }
import ../service/rules { Measure }
import ../service/stretches { Stretch }
import ../store
import ./explanations { stretch_reasons, stretch_title }
import ./tables { one_page }
import ./words { credit_text, day_text, days_text, percent_text }

data StretchRow { index: Size, title: Text, reasons: Text, eligibility: Int, benefit: Int }
StretchRow is fields.Fields

fn rows_of(ledger: Ledger, register: Register) -> List<StretchRow> {
  List.filled_by(ledger.stretches.size, index => {
    stretch = ledger.stretches[index]
    StretchRow {
      index,
      title: stretch_title(stretch, register),
      reasons: stretch_reasons(stretch, register),
      eligibility: stretch.earned().eligibility,
      benefit: stretch.earned().benefit,
    }
  })
}

pub view StretchTable(ledger: Ledger) {
  live rows = rows_of(ledger, store.register)
  live columns = [
    data_table.column("dates", "Dates", has_data: false),
    data_table.column("title", "What it is, and why", sortable: false, cell_class: "wrap"),
    data_table.column("eligibility", "Eligibility days", sortable: false),
    data_table.column("benefit", "Benefit days", sortable: false),
  ]
  live table = data_table.table(@rows, row => "{row.index}", @columns, one_page(@rows.size))

  <data_table.Table
    table={@table}
    label="Stretches"
    class="stretches"
    empty="No service had begun by this date."
  >
    view cell(row, field) {
      stretch = ledger.stretches.get(row.index) else return
      is_forfeited = ledger.is_forfeited(row.index) and not stretch.forfeits()
      match field {
        "dates" => {
          <div class="two-lines dates">
            <span>"{day_text(stretch.span.from)} – {day_text(stretch.span.last())}"</span>
            <small>{days_text(stretch.span.days())}</small>
          </div>
        }
        "title" => {
          <div class="two-lines why">
            <strong>
              {row.title} if is_forfeited { " " <span class="badge danger">"Forfeited"</span> }
            </strong>
            <small>{row.reasons}</small>
          </div>
        }
        else => <Earned
          stretch={stretch}
          measure={if field == "benefit" { :benefit } else { :eligibility }}
          is_forfeited={is_forfeited}
        />
      }
    }
  </data_table.Table>
}

view Earned(stretch: Stretch, measure: Measure, is_forfeited: Bool) {
  rate = stretch.rate.toward(measure)

  <div class="two-lines earned {measure.name}" class.is-nothing={rate == 0}>
    <span class="amount" class.is-forfeited={is_forfeited}>
      {credit_text(stretch.earned().toward(measure))}
    </span>
    if rate > 0 { <small>"at {percent_text(rate)}"</small> }
  </div>
}
