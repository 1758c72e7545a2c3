// The periods on a member's record, as they were reported.
import fields
import icons
import extra/data_table
import ../records/register { Register }
import ../service/periods { Period }
import ../store
import ./explanations { source_name }
import ./tables { RowButton, one_page }
import ./words { fact_text, span_text }
import ../service/daily { source_of }

data PeriodRow { index: Size, from: Int, what: Text, source: Text, reference: Text }
PeriodRow is fields.Fields

fn rows_of(periods: [Period], register: Register) -> List<PeriodRow> {
  List.filled_by(periods.size, index => {
    period = periods[index]
    source = source_name(source_of(period.fact), register)
    PeriodRow {
      index,
      from: period.span.from,
      what: fact_text(period.fact),
      source,
      reference: period.reference,
    }
  })
}

pub view PeriodTable(periods: [Period], on.correct: Period, on.split: Period, on.remove: Period) {
  live rows = rows_of(periods, store.register)
  live columns = [
    data_table.column("dates", "Dates", has_data: false),
    data_table.column("what", "Reported", sortable: false),
    data_table.column("source", "By", sortable: false, cell_class: "wrap"),
    data_table.column("reference", "Reference", sortable: false, cell_class: "wrap"),
    data_table.actions_column("Actions", width: 120),
  ]
  live table = data_table.table(
    @rows.sorted_by(row => row.from),
    row => row_id(row, periods),
    @columns,
    one_page(@rows.size),
  )

  <data_table.Table table={@table} label="Periods" class="periods">
    view cell(row, field) {
      period = periods.get(row.index) else return
      name = "{row.what}, {span_text(period.span)}"
      match field {
        "dates" => "{span_text(period.span)}"
        "actions" => {
          <div class="row-buttons">
            <RowButton verb="Correct" row={name} icon={icons.pencil} on.click={on.correct(period)}/>
            <RowButton verb="Split" row={name} icon={icons.scissors} on.click={on.split(period)}/>
            <RowButton verb="Remove" row={name} icon={icons.trash_2} on.click={on.remove(period)}/>
          </div>
        }
        else => "{@table.cell_text(row, field)}"
      }
    }
  </data_table.Table>
}

// A row's id isn't just its place, or a double click on Remove would take the next period too.
fn row_id(row: PeriodRow, periods: [Period]) -> Text { "{row.index} of {periods.size}" }
