// Every test of both runs, to search, sort and filter.
import fields
import extra/data_table { DataTable, FilterOption }
import ../desk
import ../navigation
import ../rules/failures
import ../rules/messages { Message }
import ../rules/results { TestId }
import ../rules/rows { Category, Row, RowKey }
import ../wording
import ./marks { CategoryBadge, TestLink }

data Entry {
  row_key: RowKey,
  id: TestId,
  history: Text,
  category: Category,
  before: Text,
  after: Text,
  message: Text,
  preview: Text,
}

Entry is fields.Fields

fn entry_for(row: Row) -> Entry {
  said = messages_of(row)
  Entry {
    row_key: row.new_key,
    id: row.pair.id(),
    history: if row.pair.rename() is none { "" } else { wording.history(row) else "" },
    category: row.category,
    before: wording.status(row.pair.before?.status),
    after: wording.status(row.pair.after?.status),
    message: said.map(message => message.text).join("\n"),
    preview: if said.is_empty() { "" } else { preview_of(said[0]) },
  }
}

// The candidate's messages, starting with the one that the test goes by.
fn messages_of(row: Row) -> List<Message> {
  after = row.pair.after else return []
  lead = failures.leading(row.failures, row.former_failures)?.message else after.message()
  var said = after.attempts.map(attempt => attempt.message).filter(message => message != lead)
  said.insert(0, lead)
  said
}

// The line that opens a block says nothing.
fn preview_of(message: Message) -> Text {
  (first_line, _) = message.text.cut('\n')
  if first_line == "---" { message.gist() } else { first_line }
}

live entries = desk.all_rows.map(entry_for)

live columns = [
  data_table.column("id.name", "Test", cell_class: "wrap", also_shows: ["history", "message"]),
  data_table.column("category", "Category", options: Category.all.map(category => FilterOption {
    value: category.name,
    label: category.label,
  })),
  data_table.column("before", "Before", filter: true),
  data_table.column("after", "Now", filter: true),
]

pub view ResultTable() {
  live table = data_table.table(
    @entries,
    entry => "{entry.row_key.is_extra} {entry.row_key.id.repeat} {entry.id.name}",
    @columns,
    navigation.query,
    default_sort: "category",
    on.query: navigation.search_results(value),
  )

  <div class="sheet results">
    <DataTable table={@table} label="All results">
      view cell(entry, field) {
        match field {
          "id.name" => <TestCell entry={entry}/>
          "category" => <CategoryBadge category={entry.category}/>
          else => "{@table.cell_text(entry, field)}"
        }
      }
    </DataTable>
  </div>
}

view TestCell(entry: Entry) {
  <div class="test">
    <TestLink id={entry.id} row_key={entry.row_key}/>
    if not entry.history.is_empty() { <small>{entry.history}</small> }
    if not entry.preview.is_empty() {
      <samp>{wording.shortened(entry.preview)}</samp>
    }
  </div>
}
