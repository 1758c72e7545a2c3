// Every gap and contradiction in the register, in one list to work through.
import fields
import extra/data_table { DataTable, FilterOption }
import widgets/tabs
import ../records/register { Register }
import ../records/worklist { Item, Topic, topic_of }
import ../store
import ./explanations { finding_text }
import ./layout { Layout }
import ./review_form { ReviewForm }
import ./words { span_text }

type Shelf = open | explained

data ItemRow {
  index: Size,
  id: Text,
  name: Text,
  topic: Topic,
  from: Int,
  dates: Text,
  text: Text,
  note: Text,
}

ItemRow is fields.Fields

fn rows_of(items: [Item], register: Register) -> List<ItemRow> {
  List.filled_by(items.size, index => {
    item = items[index]
    ItemRow {
      index,
      id: item.id,
      name: register.members.get(item.id)?.person.name else item.id,
      topic: topic_of(item.finding.concern),
      from: item.finding.span.from,
      dates: span_text(item.finding.span),
      text: finding_text(item.finding, register),
      note: item.note else "",
    }
  })
}

fn columns() -> List<data_table.Column> {
  topics = Topic.all.map(it => FilterOption { value: it.name, label: it.label })
  [
    data_table.column("name", "Member", also_shows: ["id"]),
    data_table.column("topic", "Kind", options: topics),
    data_table.column("text", "Finding", sortable: false, cell_class: "wrap", also_shows: [
      "dates", "note",
    ]),
    data_table.actions_column("Actions", width: 190),
  ]
}

fn items_on(shelf: Shelf, items: [Item]) -> List<Item> {
  items.filter(item => (item.note is none) == (shelf is :open))
}

view Worklist(edit shelf: Shelf = :open) at "/worklist" in Layout {
  var reviewing: Item? = none
  live items = items_on(@shelf, store.worklist)
  live rows = rows_of(@items, store.register)
  live table = data_table.table(
    @rows,
    row => "{row.id} {row.from} {row.index}",
    columns(),
    default_sort: "name",
  )

  <title>"Worklist · Service Record"</title>
  <header>
    <hgroup>
      <h1>"Worklist"</h1>
      <p>"Unexplained gaps, and reports that contradict each other"</p>
    </hgroup>
  </header>
  <tabs.Tabs
    id="shelves"
    aria-label="Findings"
    items={Shelf.all}
    selected={@shelf}
    on.select={@shelf = value}
  >
    view label(tab) {
      "{if tab is :open { "Open" } else { "Explained" }} ({items_on(tab, store.worklist).size})"
    }
  </tabs.Tabs>
  <tabs.Panel id="shelves">
    <DataTable
      table={@table}
      label="Findings"
      class="worklist"
      empty={
        if @shelf is :open {
          "All clear. There's nothing to review."
        } else {
          "Nothing has been explained by a note."
        }
      }
    >
      view cell(row, field) {
        item = @items.get(row.index) else return
        match field {
          "name" => <div class="two-lines">
            <a href="/members/{row.id}">{row.name}</a><small>{row.id}</small>
          </div>
          "topic" => <TopicBadge item={item}/>
          "text" => <ItemText item={item}/>
          // The next finding may take over this row. It gets buttons of its own, or a double click
          // on Reopen would take its note too.
          else => <ItemButtons
            key={(item.id, item.finding)}
            item={item}
            name="{row.name}, {row.dates}"
            on.review={@reviewing = item}
          />
        }
      }
    </DataTable>
  </tabs.Panel>
  if @reviewing is some(item) { <ReviewForm item={item} on.close={@reviewing = none}/> }
}

// The same findings, for one member's record.
pub view ItemList(items: [Item]) {
  var reviewing: Item? = none

  if not items.is_empty() {
    <ul class="findings" aria-label="Findings">
      for item in items key item.finding {
        <li class.is-open={item.note is none}>
          <TopicBadge item={item}/>
          <ItemText item={item}/>
          <ItemButtons
            item={item}
            name={span_text(item.finding.span)}
            on.review={@reviewing = item}
          />
        </li>
      }
    </ul>
  }
  if @reviewing is some(item) { <ReviewForm item={item} on.close={@reviewing = none}/> }
}

view TopicBadge(item: Item) {
  <span class="badge" class.warning={item.note is none}>
    {topic_of(item.finding.concern).label}
  </span>
}

view ItemText(item: Item) {
  <div class="two-lines finding">
    <span>{finding_text(item.finding, store.register)}</span>
    <small>{span_text(item.finding.span)}</small>
    if item.note is some(note) { <q>{note}</q> }
  </div>
}

view ItemButtons(item: Item, name: Str, on.review) {
  <div class="row-buttons">
    if item.note is not none {
      <button
        class="ghost small"
        aria-label="Reopen {name}"
        on.click={store.make(:reopen(item.id, item.finding, item.note))}
      >
        "Reopen"
      </button>
    }
    <button class="small" aria-label="Review {name}" on.click={on.review()}>"Review"</button>
  </div>
}
