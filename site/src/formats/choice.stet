// Chooses the format that a file is read in. Some lines fit both a list and a table, so the lines
// of such a file vote.
import ../rules/results { Status }
import ./headings { heading_of, may_be_failure }
import ./plain_list
import ./reading
import ./spreadsheet { Layout, cells_of }

pub type Format = xml | table(layout: Layout, doubtful_line: Int?) | list

type TableRow { line: Int, cells: List<Text> }

pub fn format_of(text: Str) -> Format {
  if is_xml(text) { return :xml }
  first_line = text.lines().first_where(line => not line.is_blank()) else return :list
  for separator in spreadsheet.separators {
    layout = spreadsheet.layout_of(first_line, separator) else continue
    if layout.has_titles() and not has_list_status(first_line, layout) {
      return :table(layout, none)
    }

    lines = text.lines()
    rows = rows_in(text, lines, layout)
    if lead_of_list(text, lines, rows, layout) <= 0 {
      return :table(layout, doubtful_line(rows, layout))
    }
  }

  :list
}

// A test's name may start with a tag too, as in "<Button /> renders ... ok".
fn is_xml(text: Str) -> Bool {
  first_line = text.trim_start().cut('\n').0.trim()
  if not first_line.starts_with("<") { return false }
  text.contains("<testsuite")
    or text.contains("<testcase")
    or (first_line.ends_with(">") and not may_be_failure(first_line))
}

// A list may have a quote that's never closed, and then each line is a row.
fn rows_in(text: Str, lines: [Str], layout: Layout) -> List<TableRow> {
  var rows = List<TableRow>()
  layout.each_row(text, (line, cells) => rows.push(TableRow { line, cells })) catch _ {
    return List
      .filled_by(lines.size, at => TableRow {
        line: at + 1,
        cells: cells_of(lines[at], layout.separator),
      })
      .filter(row => not spreadsheet.is_blank_row(row.cells))
  }

  rows
}

// With no titles, it was the first result that made the file look like a table at all. This is that
// row's line, if it passes or skips what may be a list's failure.
fn doubtful_line(rows: [TableRow], layout: Layout) -> Int? {
  if layout.has_titles() { return none }
  first = try rows.first_where(row => layout.result_in(row.cells) is not none)
  status = layout.result_in(first.cells)?.status
  if may_hide_list_failure(layout.joined(first.cells), status, layout) { first.line } else { none }
}

// How many more of the lines fit only a list than fit only this table.
fn lead_of_list(text: Str, lines: [Str], rows: [TableRow], layout: Layout) -> Int {
  unread_in_list = Set.of(plain_list.read(text).unread.filter_map(one => one.line))
  var lead = 0
  for at, row in rows {
    status = layout.result_in(row.cells)?.status
    fits_table = status is not none or (at == 0 and layout.has_titles())
    fits_list = not unread_in_list.has(row.line)
    if not fits_table {
      if fits_list { lead += 1 }
    } else if fits_only_list(lines[row.line - 1], status, layout) {
      lead += 1
    } else if not fits_list {
      lead -= 1
    }
  }

  lead
}

// Whether a line that the table can read, with this status, is surely a list's all the same. A list
// can't see the failure in "SKIP link,failed", so that's left to the table.
fn fits_only_list(line: Str, status: Status?, layout: Layout) -> Bool {
  if status == :failed and is_plain_csv(line, layout) and heading_of(line)?.status != :failed {
    return false
  }

  has_list_status(line, layout) or may_hide_list_failure(line, status, layout)
}

// Whether a cell is a list's line by itself, as "SKIP export" is in "SKIP export | disabled".
fn has_list_status(line: Str, layout: Layout) -> Bool {
  name_cells(line, layout).any(cell => heading_of(cell) is not none or may_be_failure(cell))
}

// Whether the table passes or skips what may be a list's failure. A name is doubted beside its
// status, as it would be in a list's "pays failed: pending".
fn may_hide_list_failure(line: Str, status: Status?, layout: Layout) -> Bool {
  if status is not some(:passed | :skipped) { return false }
  if may_be_failure(line.trim()) { return true }
  word = cells_of(line, layout.separator).get(layout.status) else ""
  not is_plain_csv(line, layout)
    and name_cells(line, layout).any(cell => may_be_failure("{cell}: {word}"))
}

// The cells that a list could have its name and status in. A bar or a tab ends a list's name, but
// a sentence goes on past its commas.
fn name_cells(line: Str, layout: Layout) -> List<Text> {
  cells = cells_of(line, layout.separator)
  cells.first_items(if is_sentence(line, layout) { cells.size } else { 1 })
    .filter(cell => reading.status_named(cell) is none)
}

fn is_sentence(line: Str, layout: Layout) -> Bool {
  layout.separator is ',' | ';' and line.cut(layout.separator).1?.starts_with(" ") == true
}

fn is_plain_csv(line: Str, layout: Layout) -> Bool {
  layout.separator is ',' | ';' and not is_sentence(line, layout)
}
