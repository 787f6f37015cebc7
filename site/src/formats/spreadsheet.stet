// Reads CSV, or cells that were copied from a spreadsheet.
import csv
import ../rules/messages { Message }
import ../rules/results { Result, Status, Environment }
import ./reading { Column, Reading, Unread }

pub const separators: List<csv.Separator> = ['\t', ',', ';', '|']
const leniency = csv.Leniency { quotes: :allow_stray, trim_around_quotes: true }
const padding = ascii_set(" \r\"")
const message_words: List<Text> = ["message", "error", "exception", "failure", "reason", "detail"]

// The columns that say where a test ran, in the order that they take in its name.
const scope_words: List<Text> = ["browser", "platform", "file", "suite", "class"]

// Which column has what.
pub type Layout {
  pub readonly separator: csv.Separator,
  titles: List<Text> = [],
  columns: Int,
  name: Int,
  pub readonly status: Int,
  other_statuses: List<Int> = [],
  messages: List<Int>,
  scopes: List<Int> = [],
  browsers: List<Int> = [],
  platforms: List<Int> = [],
}

// Returns none unless the line has titles, or a status in one of its first two cells.
pub fn layout_of(first_line: Str, separator: csv.Separator) -> Layout? {
  cells = cells_of(first_line, separator)
  if cells.size < 2 { return none }
  named_layout(titles_in(first_line, separator), separator) else untitled_layout(cells, separator)
}

pub fn Layout.has_titles(self) -> Bool { not @titles.is_empty() }

fn untitled_layout(cells: [Text], separator: csv.Separator) -> Layout? {
  status = try cells[..2].find_last_where(cell => reading.status_named(cell) is not none)
  Layout { separator, columns: 3, name: 1 - status, status, messages: [2] }
}

pub fn cells_of(line: Str, separator: csv.Separator) -> List<Text> {
  line.split(separator).list().map(cell => Text(cell.trim_chars(padding)))
}

// A title in quotes may have the separator in it. A line that isn't a whole row is just split.
fn titles_in(line: Str, separator: csv.Separator) -> List<Text> {
  rows = csv.rows(csv.repair(line, separator, leniency), separator) catch _ {
    return cells_of(line, separator)
  }

  rows.flatten().map(title => Text(title.trim_chars(padding)))
}

fn named_layout(titles: [Text], separator: csv.Separator) -> Layout? {
  names = columns_titled(titles, ["test", "name", "test name", "test case", "testcase", "title"])
  statuses = columns_titled(titles, ["status", "result", "outcome"])
  (name, status) = (try names.first(), try statuses.first())
  Layout {
    separator,
    titles,
    columns: titles.size,
    name,
    status,
    other_statuses: statuses[1..],
    messages: columns_where(titles, is_message_title),
    scopes: scope_words.flat_map(word => columns_for(titles, word)),
    browsers: columns_for(titles, "browser"),
    platforms: columns_for(titles, "platform"),
  }
}

fn columns_titled(titles: [Text], names: [Str]) -> List<Int> {
  columns_where(titles, title => names.has(title.lower_ascii().replace("_", " ")))
}

fn columns_for(titles: [Text], scope_word: Str) -> List<Int> {
  columns_where(titles, title => stem_of(title) == scope_word)
}

fn columns_where(titles: [Text], matches: fn(Str) -> Bool) -> List<Int> {
  List.filled_by(titles.size, at => at).filter(at => matches(titles[at]))
}

// "Test Class_Name" is "class".
fn stem_of(title: Str) -> Text {
  title.lower_ascii().replace(" ", "").replace("_", "").trim_prefix("test").trim_suffix("name")
}

fn is_message_title(title: Str) -> Bool {
  message_words.any(word => title.lower_ascii().contains(word))
}

// Visits each row that isn't blank, with the number of its first line. This fails if a quote is
// never closed.
pub fn Layout.each_row(self, text: Str, visit: fn(Int, [Text])) {
  repaired = csv.repair(text, @separator, leniency)
  var reader = csv.reader(repaired, @separator)
  while reader.next() {
    if not is_blank_row(reader.row) { visit(reader.line, reader.row) }
  }
}

pub fn is_blank_row(cells: [Text]) -> Bool { cells.all(cell => cell.is_blank()) }

// The row at `doubtful_line` is read, and is also listed as not understood.
pub fn read(text: Str, layout: Layout, doubtful_line: Int?) -> Reading {
  var found = Reading { ignored_columns: layout.ignored_columns() }
  var is_header = layout.has_titles()
  layout.each_row(text, (line, cells) => {
    if replace(edit is_header, false) { return }
    if layout.result_in(cells) is some(one) {
      found.results.push(one)
      if line != doubtful_line and not layout.says_more(cells, one.status) { return }
    }

    found.unread.push(Unread { line, text: layout.joined(cells) })
  })

  found
}

fn Layout.ignored_columns(self) -> List<Column> {
  var ignored = List<Column>()
  for at, title in @titles {
    is_used = at == @name or at == @status or @scopes.has(at) or @messages.has(at)
    if not is_used { ignored.push(Column { number: at + 1, title }) }
  }

  ignored
}

pub fn Layout.joined(self, cells: [Text]) -> Text { cells.join("{Char(@separator)}") }

pub fn Layout.result_in(self, cells: [Text]) -> Result? {
  status = try reading.status_named(try cells.get(@status))
  name = (try cells.get(@name)).trim()
  if name.is_empty() { return none }
  var found = Result.of(
    name_in(cells, @scopes + [@name]),
    status,
    Message.of_parts(@messages.map(at => Text(@message_at(cells, at).trim()))),
  )
  found.environment = Environment {
    browser: name_in(cells, @browsers),
    platform: name_in(cells, @platforms),
  }

  found
}

fn name_in(cells: [Text], columns: [Int]) -> Text {
  reading.joined_name(columns.map(at => Text(cells.get(at)?.trim() else "")))
}

// Whether a row has a second status that differs, or a cell that may have spilled into the next.
fn Layout.says_more(self, cells: [Text], status: Status) -> Bool {
  others = @other_statuses.filter_map(at => reading.status_named(try cells.get(at)))
  if others.any(other => other != status) { return true }
  if cells.size <= @columns or @messages.has(@columns - 1) { return false }
  status == :failed or cells[@columns..].any(cell => not cell.is_blank())
}

// A message in the last column is the rest of the row, even if it has commas that aren't in quotes.
fn Layout.message_at(self, cells: [Text], at: Int) -> Text {
  if at >= cells.size { "" } else if at + 1 < @columns { cells[at] } else { @joined(cells[at..]) }
}
