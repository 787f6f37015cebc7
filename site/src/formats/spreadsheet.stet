// Reads CSV, or cells that were copied from a spreadsheet.
import csv
import ../rules/messages { Message }
import ../rules/results { Result, Status, Target }
import ./headings
import ./plain_list
import ./reading { Column, Reading, Unread }

const separators: List<csv.Separator> = ['\t', ',', ';', '|']
const leniency = csv.Leniency { quotes: :allow_stray, trim_around_quotes: true }
const padding = ascii_set(" \r\"")
const message_words: List<Text> = ["message", "error", "exception", "failure", "reason", "detail"]

// The columns that say where a test ran, in the order that they take in its name.
const scope_words: List<Text> = ["browser", "platform", "file", "suite", "class"]

// Which column has what.
pub type Layout {
  separator: csv.Separator,
  titles: List<Text> = [],
  columns: Int,
  name: Int,
  status: Int,
  other_statuses: List<Int> = [],
  messages: List<Int>,
  scopes: List<Int> = [],
  browsers: List<Int> = [],
  platforms: List<Int> = [],
}

// Returns none unless the first line is a header, or has a status in one of its first two cells.
// Even then, it's a list if more of its lines fit only a list than fit only the table.
pub fn layout_of(text: Str) -> Layout? {
  first_line = try text.lines().first_where(line => not line.is_blank())
  for separator in separators {
    cells = cells_of(first_line, separator)
    if cells.size < 2 { continue }
    layout = named_layout(titles_in(first_line, separator), separator)
      else untitled_layout(cells, separator)
      else continue
    is_header = not layout.titles.is_empty() and not layout.has_list_status(first_line)
    if is_header or layout.lead_of_list(text) <= 0 { return layout }
  }

  none
}

fn untitled_layout(cells: [Text], separator: csv.Separator) -> Layout? {
  status = try cells[..2].find_last_where(cell => reading.status_named(cell) is not none)
  Layout { separator, columns: 3, name: 1 - status, status, messages: [2] }
}

// How many more of the lines fit only a list than fit only this table.
fn Layout.lead_of_list(self, text: Str) -> Int {
  lines = text.lines()
  unread_in_list = Set.of(plain_list.read(text).unread.filter_map(one => one.line))
  var lead = 0
  for at, (number, cells) in rows_in(text, @separator) {
    (line, status) = (lines[number - 1], @result_in(cells)?.status)
    if status is none and (at > 0 or @titles.is_empty()) {
      if not unread_in_list.has(number) { lead += 1 }
    } else if @fits_only_list(line, status) {
      lead += 1
    } else if unread_in_list.has(number) {
      lead -= 1
    }
  }

  lead
}

// Each row that isn't blank, with the number of its first line. A list may have a quote that's
// never closed, and then each line is a row.
fn rows_in(text: Str, separator: csv.Separator) -> List<(Int, List<Text>)> {
  var rows = List<(Int, List<Text>)>()
  repaired = csv.repair(text, separator, leniency)
  var reader = csv.reader(repaired, separator)
  {
    while reader.next() { rows.push((reader.line, reader.row)) }
  } catch _ {
    lines = text.lines()
    rows = List.filled_by(lines.size, at => (at + 1, cells_of(lines[at], separator)))
  }

  rows.filter(((_, cells)) => not cells.all(cell => cell.is_blank()))
}

// A list can't see the failure in "SKIP link,failed", so that's left to the table.
fn Layout.fits_only_list(self, row: Str, status: Status?) -> Bool {
  if status == :failed and @is_plain_csv(row) and headings.heading_of(row)?.status != :failed {
    return false
  }

  @has_list_status(row) or (status is some(:passed | :skipped) and @may_be_list_failure(row))
}

// Whether a cell is a list's line by itself, as "SKIP export" is in "SKIP export | disabled".
fn Layout.has_list_status(self, line: Str) -> Bool {
  @name_cells(line)
    .any(cell => headings.heading_of(cell) is not none or headings.may_be_failure(cell))
}

// A name is doubted beside its status, as it would be in a list's "pays failed: pending".
fn Layout.may_be_list_failure(self, row: Str) -> Bool {
  if headings.may_be_failure(row.trim()) { return true }
  status = cells_of(row, @separator).get(@status) else ""
  not @is_plain_csv(row)
    and @name_cells(row).any(cell => headings.may_be_failure("{cell}: {status}"))
}

// The cells that a list could have its name and status in. A bar or a tab ends a list's name, but
// a sentence goes on past its commas.
fn Layout.name_cells(self, line: Str) -> List<Text> {
  cells = cells_of(line, @separator)
  cells.first_items(if @is_sentence(line) { cells.size } else { 1 })
    .filter(cell => reading.status_named(cell) is none)
}

fn Layout.is_sentence(self, line: Str) -> Bool {
  @separator is ',' | ';' and line.cut(@separator).1?.starts_with(" ") == true
}

fn Layout.is_plain_csv(self, line: Str) -> Bool {
  @separator is ',' | ';' and not @is_sentence(line)
}

fn cells_of(line: Str, separator: csv.Separator) -> List<Text> {
  line.split(separator).list().map(cell => Text(cell.trim_chars(padding)))
}

// A title in quotes may have the separator in it. A line that isn't a whole row is just split.
fn titles_in(line: Str, separator: csv.Separator) -> List<Text> {
  rows = csv.rows(csv.repair(line, separator, leniency), separator) catch _ {
    return cells_of(line, separator)
  }

  rows.flatten().map(title => Text(title.trim_chars(padding)))
}

fn named_layout(titles: [Text], separator: csv.Separator) -> Layout? {
  names = columns_titled(titles, ["test", "name", "test name", "test case", "testcase", "title"])
  statuses = columns_titled(titles, ["status", "result", "outcome"])
  (name, status) = (try names.first(), try statuses.first())
  Layout {
    separator,
    titles,
    columns: titles.size,
    name,
    status,
    other_statuses: statuses[1..],
    messages: columns_where(titles, is_message_title),
    scopes: scope_words.flat_map(word => columns_for(titles, word)),
    browsers: columns_for(titles, "browser"),
    platforms: columns_for(titles, "platform"),
  }
}

fn columns_titled(titles: [Text], names: [Str]) -> List<Int> {
  columns_where(titles, title => names.has(title.lower_ascii().replace("_", " ")))
}

fn columns_for(titles: [Text], scope_word: Str) -> List<Int> {
  columns_where(titles, title => stem_of(title) == scope_word)
}

fn columns_where(titles: [Text], matches: fn(Str) -> Bool) -> List<Int> {
  List.filled_by(titles.size, at => at).filter(at => matches(titles[at]))
}

// "Test Class_Name" is "class".
fn stem_of(title: Str) -> Text {
  title.lower_ascii().replace(" ", "").replace("_", "").trim_prefix("test").trim_suffix("name")
}

fn is_message_title(title: Str) -> Bool {
  message_words.any(word => title.lower_ascii().contains(word))
}

pub fn read(text: Str, layout: Layout) -> Reading {
  var found = Reading { ignored_columns: layout.ignored_columns() }
  var is_header = not layout.titles.is_empty()
  repaired = csv.repair(text, layout.separator, leniency)
  var reader = csv.reader(repaired, layout.separator)
  while reader.next() {
    if reader.row.all(cell => cell.is_blank()) or replace(edit is_header, false) { continue }
    if layout.result_in(reader.row) is some(one) {
      // With no titles, it was the first row that made this look like a table at all.
      is_doubtful = layout.titles.is_empty()
        and found.results.is_empty()
        and one.status != :failed
        and layout.may_be_list_failure(layout.joined(reader.row))
      found.results.push(one)
      if not is_doubtful and not layout.says_more(reader.row, one.status) { continue }
    }

    found.unread.push(Unread { line: reader.line, text: layout.joined(reader.row) })
  }

  found
}

fn Layout.ignored_columns(self) -> List<Column> {
  var ignored = List<Column>()
  for at, title in @titles {
    is_used = at == @name or at == @status or @scopes.has(at) or @messages.has(at)
    if not is_used { ignored.push(Column { number: at + 1, title }) }
  }

  ignored
}

fn Layout.joined(self, cells: [Text]) -> Text { cells.join("{Char(@separator)}") }

fn Layout.result_in(self, cells: [Text]) -> Result? {
  status = try reading.status_named(try cells.get(@status))
  name = (try cells.get(@name)).trim()
  if name.is_empty() { return none }
  var found = Result.of(
    name_in(cells, @scopes + [@name]),
    status,
    Message.of_parts(@messages.map(at => Text(@message_at(cells, at).trim()))),
  )
  found.target = Target { browser: name_in(cells, @browsers), platform: name_in(cells, @platforms) }
  found
}

fn name_in(cells: [Text], columns: [Int]) -> Text {
  reading.joined_name(columns.map(at => Text(cells.get(at)?.trim() else "")))
}

// Whether a row has a second status that differs, or a cell that may have spilled into the next.
fn Layout.says_more(self, cells: [Text], status: Status) -> Bool {
  others = @other_statuses.filter_map(at => reading.status_named(try cells.get(at)))
  if others.any(other => other != status) { return true }
  if cells.size <= @columns or @messages.has(@columns - 1) { return false }
  status == :failed or cells[@columns..].any(cell => not cell.is_blank())
}

// A message in the last column is the rest of the row, even if it has commas that aren't in quotes.
fn Layout.message_at(self, cells: [Text], at: Int) -> Text {
  if at >= cells.size { "" } else if at + 1 < @columns { cells[at] } else { @joined(cells[at..]) }
}
