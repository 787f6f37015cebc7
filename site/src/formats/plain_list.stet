// Reads a list with a test on each line, and its message either there or indented below.
import ../rules/errors
import ../rules/masks
import ../rules/results { Result, Status }
import ./reading { Reading, Unread }

const brackets = ascii_set("[]():")
const punctuation = ascii_set(" \t.:|-")
const tap_numbering = ascii_set("0123456789")

// A test's line. If the status comes first, `name` may still have the message on its end.
type Heading { status: Status, name: Str, message: Str? = none }

pub fn read(text: Str) -> Reading {
  lines = text.lines()
  var found = Reading {}, at = 0
  while at < lines.size {
    line = lines[at]
    at += 1
    if is_comment(line.trim()) { continue }
    heading = heading_of(line.trim()) else {
      found.unread.push(Unread { line: at, text: line.trim() })
      continue
    }

    size = if heading.status == :passed { 0 } else { message_size(lines[at..], indent_of(line)) }
    found.results.push(heading.with_lines(lines[at..at + size]))
    at += size
  }

  found
}

fn is_comment(line: Str) -> Bool {
  line.is_empty() or ["# ", "TAP version ", "1.."].any(start => line.starts_with(start))
}

fn indent_of(line: Str) -> Int { line.size - line.trim_start().size }

// How many of these lines are indented under a test, and aren't plainly tests themselves.
fn message_size(lines: [Str], indent: Int) -> Int {
  lines.find_where(
    line => not line.is_blank() and (indent_of(line) <= indent or is_plainly_test(line.trim()))
  ) else lines.size
}

fn is_plainly_test(line: Str) -> Bool {
  word = line.trim_prefix("--- ").words_n(2).first() else return false
  tap_heading(line) is not none or (loud_status(word) is not none and not word.contains("ERROR"))
}

// A status in capitals, or a tick or a cross, which is unlikely to be just a word in a sentence.
fn loud_status(word: Str) -> Status? {
  if word == word.upper_ascii() { status_of(word) } else { none }
}

fn status_of(word: Str) -> Status? { reading.status_named(word.trim_chars(brackets)) }

// A name can have a word such as "pass" in it, so a status in capitals is believed before any
// other.
fn heading_of(whole_line: Str) -> Heading? {
  line = whole_line.trim_prefix("--- ")
  heading = try (tap_heading(line) else loud_heading(line) else quiet_heading(line))
  might_have_failed =
    line.starts_with_no_case_ascii("fail ") or line.ends_with(" FAIL") or line.ends_with(" FAILED")
  if heading.name.is_blank() or (heading.status == :passed and might_have_failed) { return none }
  heading
}

// "not ok 3 - name", or "ok 4 - name # SKIP reason".
fn tap_heading(line: Str) -> Heading? {
  rest = try (line.strip_prefix("ok ") else line.strip_prefix("not ok "))
  title = rest.trim_start_chars(tap_numbering).trim_start_chars(punctuation)
  for directive in ["# SKIP", "# skip", "# TODO", "# todo"] {
    if title.cut_text(directive) is (name, some(reason)) {
      return Heading { status: :skipped, name, message: reason }
    }
  }

  Heading {
    status: if line.starts_with("ok") { :passed } else { :failed },
    name: title,
    message: "",
  }
}

// "FAIL name" or "name FAILED message".
fn loud_heading(line: Str) -> Heading? {
  var rest = line
  while rest.words_n(2).first() is some(word) {
    name = line[..line.size - rest.size].trim_end_chars(punctuation)
    rest = rest[word.size..].trim_start()
    status = loud_status(word) else continue
    after = rest.trim_start_chars(punctuation)
    if name.is_empty() { return Heading { status, name: after } }

    // In "returns 200 OK ... FAILED", the OK is part of the name.
    if status != :passed or without_progress(after).is_empty() {
      return Heading { status, name, message: without_progress(after) }
    }
  }

  none
}

// "name ... ok", "name: failed" or "pass name".
fn quiet_heading(line: Str) -> Heading? {
  (start, some(last)) = line.cut_last(' ') else return none
  if start.ends_with("...") or start.ends_with(":") {
    if status_of(last) is some(status) {
      return Heading { status, name: start.trim_end_chars(punctuation), message: "" }
    }
  }

  // "Failed to connect" is a stray message, and "pass is rejected failed" could be read either way.
  (first, some(rest)) = line.cut(' ') else return none
  if first.lower_ascii().trim_chars(brackets) is not "pass" | "fail" | "skip" { return none }
  status = try status_of(first)
  if status == :passed and status_of(last) is not none {
    none
  } else {
    Heading { status, name: rest }
  }
}

// Drops what runners put after a status, such as "[ 40%]" or "(12 ms)".
fn without_progress(text: Str) -> Str {
  if text.ends_with("%]") { text.cut_last('[').0.trim() } else { without_duration(text) }
}

fn without_duration(text: Str) -> Str {
  (start, some(end)) = text.cut_last('(') else return text
  if masks.masked(end, [:durations]) == "‹duration›)" { start.trim() } else { text }
}

fn Heading.with_lines(self, below: [Str]) -> Result {
  (name, opening) = if @message is some(message) { (@name, message) } else { @split(below) }
  indent = below.filter(line => not line.is_blank()).map(indent_of).min() else 0
  rest = below.map(line => if line.is_blank() { "" } else { line[indent..] }).join("\n")
  Result(without_duration(name.trim()), @status, "{opening.trim()}\n{rest}".trim())
}

// A bar or a tab always ends a name. A colon or a dash may be part of one, so it only ends the name
// if there's no message otherwise.
fn Heading.split(self, below: [Str]) -> (Str, Str) {
  needs_message =
    @status != :passed and below.all(line => line.is_blank() or errors.is_frame(line.trim()))
  if cut_at_first(@name, [" | ", "\t"]) is some(parts) { return parts }
  if needs_message and cut_at_first(@name, [": ", " - "]) is some(parts) { return parts }
  (@name, "")
}

fn cut_at_first(text: Str, separators: [Str]) -> (Str, Str)? {
  nearest = try separators.min_by(separator => text.find_bytes(separator) else text.size)
  at = try text.find_bytes(nearest)
  (text[..at], text[at + nearest.size..])
}
