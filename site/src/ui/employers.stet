// The employers that report to the fund.
import fields
import icons { Icon }
import extra/data_table { DataTable }
import ../records/register { Employer, Register }
import ../records/worklist { Item }
import ../service/days { Day }
import ../service/periods { EmployerId, Fact, facts_on }
import ../store
import ../store/calendar
import ./form_dialog { FormDialog }
import ./layout { Layout }
import ./merge_form { MergeForm }
import ./tables { RowButton }
import ./words { day_text }

data EmployerRow { id: EmployerId, name: Text, employed: Int, ever: Int, open_findings: Int }
EmployerRow is fields.Fields

fn rows_of(register: Register, worklist: [Item], as_of: Day) -> List<EmployerRow> {
  open_items = worklist.filter(item => item.note is none)
  register.employers.map((id, name) => EmployerRow {
    id,
    name,
    employed: register.members.count(
      (_, member) => facts_on(member.periods, as_of).any(fact => is_job_with(fact, id))
    ),
    ever: register.members.count((_, member) => member.is_with(id)),
    open_findings: open_items.count(item => item.is_about(id, register)),
  })
}

fn is_job_with(fact: Fact, id: EmployerId) -> Bool { fact is :work(employer, _) and employer == id }

view Employers() at "/employers" in Layout {
  var is_adding = false
  var renaming: EmployerRow? = none
  var merging: Employer? = none
  live rows = rows_of(store.register, store.worklist, calendar.as_of)
  live columns = [
    data_table.column("name", "Employer"),
    data_table.column("employed", "Members employed", searchable: false),
    data_table.column("ever", "Members on record", searchable: false),
    data_table.column("open_findings", "Open findings", searchable: false),
    data_table.actions_column("Actions", width: 150),
  ]
  live table = data_table.table(@rows, row => "{row.id}", @columns, default_sort: "name")

  <title>"Employers · Service Record"</title>
  <header>
    <hgroup>
      <h1>"Employers"</h1>
      <p>
        "Who reports to the fund, and how many members each employs on {day_text(calendar.as_of)}"
      </p>
    </hgroup>
    <button class="primary" on.click={@is_adding = true}>
      <Icon name={icons.plus}/>"Add employer"
    </button>
  </header>
  <DataTable
    table={@table}
    label="Employers"
    class="employers"
    empty="No employers are on the register yet."
  >
    view cell(row, field) {
      if field == "actions" {
        <div class="row-buttons">
          <RowButton verb="Rename" row={row.name} icon={icons.pencil} on.click={@renaming = row}/>
          if @rows.size > 1 {
            <RowButton
              verb="Merge"
              row={row.name}
              icon={icons.merge}
              on.click={@merging = store.register.employer(row.id)}
            />
          }
          <RowButton
            verb="Remove"
            row={row.name}
            icon={icons.trash_2}
            on.click={store.make(:remove_employer(row.id))}
          />
        </div>
      } else {
        "{@table.cell_text(row, field)}"
      }
    }
  </DataTable>
  if @is_adding { <EmployerForm was={none} on.close={@is_adding = false}/> }
  if @renaming is some(row) { <EmployerForm was={row} on.close={@renaming = none}/> }
  if @merging is some(employer) {
    <MergeForm merged={employer} on.close={@merging = none}/>
  }
}

view EmployerForm(was: EmployerRow?, on.close) {
  var name: Text = was?.name else ""

  <FormDialog
    title={if was is none { "Add an employer" } else { "Rename an employer" }}
    accept="Save employer"
    change={
      if was is some(row) {
        :rename_employer(row.id, @name, row.name)
      } else {
        :add_employer(@name)
      }
    }
    on.close={on.close()}
  >
    <label>"Name" <input value={edit @name}/></label>
  </FormDialog>
}
