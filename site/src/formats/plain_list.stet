// Reads a list with a test on each line, and its message either there or indented below.
import ../rules/errors { indent_of }
import ../rules/results { Result }
import ./headings { Heading, heading_of, is_plainly_test, without_duration }
import ./reading { Reading, Unread }

pub fn read(text: Str) -> Reading {
  lines = text.lines()
  var found = Reading {}, at = 0
  while at < lines.size {
    line = lines[at]
    at += 1
    if is_comment(line.trim()) { continue }
    heading = heading_of(line.trim()) else {
      found.unread.push(Unread { line: at, text: line.trim() })
      continue
    }

    size = if heading.status == :passed { 0 } else { message_size(lines[at..], indent_of(line)) }
    found.results.push(result_of(heading, lines[at..at + size]))
    at += size
  }

  found
}

fn is_comment(line: Str) -> Bool {
  line.is_empty() or ["# ", "TAP version ", "1.."].any(start => line.starts_with(start))
}

// How many of these lines are indented under a test, and aren't plainly tests themselves.
fn message_size(lines: [Str], indent: Int) -> Int {
  lines.find_where(
    line => not line.is_blank() and (indent_of(line) <= indent or is_plainly_test(line.trim()))
  ) else lines.size
}

fn result_of(heading: Heading, below: [Str]) -> Result {
  (name, opening) = if heading.message is some(message) {
    (heading.name, message)
  } else {
    split_off_message(heading, below)
  }

  indent = below.filter(line => not line.is_blank()).map(indent_of).min() else 0
  rest = below.map(line => if line.is_blank() { "" } else { line[indent..] }).join("\n")
  Result(without_duration(name.trim()), heading.status, "{opening.trim()}\n{rest}".trim())
}

// A bar or a tab always ends a name. A colon or a dash may be part of one, so it only ends the name
// if there's no message otherwise.
fn split_off_message(heading: Heading, below: [Str]) -> (Str, Str) {
  needs_message =
    heading.status != :passed and below.all(line => line.is_blank() or errors.is_frame(line.trim()))
  if cut_at_first(heading.name, [" | ", "\t"]) is some(parts) { return parts }
  if needs_message and cut_at_first(heading.name, [": ", " - "]) is some(parts) { return parts }
  (heading.name, "")
}

fn cut_at_first(text: Str, separators: [Str]) -> (Str, Str)? {
  nearest = try separators.min_by(separator => text.find_bytes(separator) else text.size)
  at = try text.find_bytes(nearest)
  (text[..at], text[at + nearest.size..])
}
