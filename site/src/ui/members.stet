// The first screen: every member, with their service so far.
import avatar { Avatar }
import icons { Icon }
import locale
import extra/data_table { DataTable, FilterOption }
import ../records/register { MemberId, Register }
import ../records/standing { Activity, Standing, ledger_to, standings }
import ../service/days { Day }
import ../store
import ../store/calendar
import ./backups { SampleNotice }
import ./geometry { scale_over }
import ./import_form { ImportForm }
import ./layout { Layout }
import ./member_form { MemberForm }
import ./timeline { Strip }
import ./words { day_text, service_text }

// All the histories are drawn on one axis, so that they can be compared.
live history_scale = scale_over(first_day(store.register) else calendar.as_of, calendar.as_of)

fn first_day(register: Register) -> Day? {
  register.members
    .map((_, member) => member.periods.map(it => it.span.from))
    .flat_map(days => days)
    .min()
}

fn columns() -> List<data_table.Column> {
  activities = Activity.all.map(it => FilterOption { value: it.name, label: it.label })
  [
    data_table.column("name", "Member", also_shows: ["id"]),
    data_table.column("activity", "Status", options: activities),
    data_table.column("history", "History", cell_class: "wide-only", has_data: false),
    data_table.column("eligibility", "Eligibility", searchable: false),
    data_table.column("benefit", "Benefit", searchable: false),
    data_table.column("next_date", "Next milestone", also_shows: ["next_milestone"]),
    data_table.column("open_findings", "To review", searchable: false),
  ]
}

view Members() at "/" in Layout {
  var is_adding = false
  var is_importing = false
  live rows = standings(store.register, calendar.as_of)
  live table = data_table.table(@rows, row => row.id, columns(), default_sort: "name")

  <title>"Members · Service Record"</title>
  <header>
    <hgroup>
      <h1>{store.register.fund}</h1>
      <p>"Credited service to {day_text(calendar.as_of)}"</p>
    </hgroup>
    <div class="row screen-only">
      <button class="ghost" on.click={@is_importing = true}>
        <Icon name={icons.file_up}/>"Import a return"
      </button>
      <button class="primary" on.click={@is_adding = true}>
        <Icon name={icons.user_plus}/>"Add member"
      </button>
    </div>
  </header>
  if @is_adding { <MemberForm was={none} on.close={@is_adding = false}/> }
  if @is_importing { <ImportForm on.close={@is_importing = false}/> }
  <SampleNotice/>
  <Totals rows={@rows}/>
  <DataTable
    table={@table}
    label="Members"
    class="members"
    empty="Nobody is on the register yet."
    cell={MemberCell}
  />
}

view Totals(rows: [Standing]) {
  year_on = calendar.as_of + 365

  <dl class="stats">
    <div><dt>"Members"</dt><dd>{rows.size.with_commas()}</dd></div>
    <div><dt>"Vested"</dt><dd>{rows.count(row => row.is_vested).with_commas()}</dd></div>
    <div>
      <dt>"Milestone within a year"</dt>
      <dd>
        {
          rows
            .count(row => row.next_date is some(date) and date.day_number() <= year_on)
            .with_commas()
        }
      </dd>
    </div>
    <div>
      <dt>"Findings to review"</dt><dd>{rows.sum(row => row.open_findings).with_commas()}</dd>
    </div>
  </dl>
}

view MemberCell(row: Standing, field: Text) {
  match field {
    "name" => {
      <div class="person">
        <Avatar name={row.name} aria-hidden="true"/>
        <div>
          <a class="row-link" href="/members/{row.id}">{row.name}</a><small>{row.id}</small>
        </div>
      </div>
    }
    "activity" => <ActivityStatus activity={row.activity}/>
    "history" => <History id={row.id}/>
    "eligibility" => <span class="amount eligibility">{service_text(row.eligibility)}</span>
    "benefit" => <span class="amount benefit">{service_text(row.benefit)}</span>
    "next_date" => {
      if row.next_date is some(date) {
        <div class="two-lines next">
          <span>{row.next_milestone}</span><small>{locale.date(date)}</small>
        </div>
      } else {
        <span class="muted next">"None ahead"</span>
      }
    }
    else => if row.open_findings > 0 { <span class="badge warning">"{row.open_findings}"</span> }
  }
}

view History(id: MemberId) {
  member = store.register.members.get(id) else return

  <Strip ledger={ledger_to(member, store.rules, calendar.as_of)} scale={@history_scale}/>
}

pub view ActivityStatus(activity: Activity) {
  <span class="status" class.success={activity is :working} class.warning={activity is :on_leave}>
    {activity.label}
  </span>
}
