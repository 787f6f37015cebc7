// Reads a list with a test on each line, and its message either there or indented below.
import ../rules/errors { indent_of }
import ../rules/headlines
import ../rules/messages { Message }
import ../rules/results { Result, Status }
import ./headings { Heading, heading_of, is_test_under, without_duration }
import ./reading { Reading, Unread }
import ./yaml_blocks

// A result, whose own line is at `start`. The lines before `end` belong to it.
type Entry { found: Result, start: Int, end: Int }

// An `ok` or `not ok` line, with its result's position in the run.
type TapLine { position: Int, indent: Int }

type Listing { entries: List<Entry>, unread: List<Unread>, tap_lines: List<TapLine> }

pub fn read(text: Str) -> Reading {
  // A list never reads as clean if a line outside its blocks may be a failure.
  claim if result.count(:failed) == 0 and result.unread.is_empty() {
    every at, line in text.lines() { not is_suspect(line) or is_in_block(text.lines(), at) }
  }

  listing_of(text.lines()).reading()
}

fn Listing.reading(self) -> Reading {
  claim result.unread == @unread
    and differ_only_in_name(result.results, @entries.map(entry => entry.found))

  var run = @entries.map(entry => entry.found)
  add_enclosing_names(edit run, @tap_lines)
  Reading { results: run, unread: @unread }
}

spec fn differ_only_in_name(a: [Result], b: [Result]) -> Bool {
  a.size == b.size and every at in 0..a.size { a[at].differs_only_in_id(b[at]) }
}

// Whether this is a failure, and the line is its own or a compared part of its message.
spec fn Entry.fails_by(self, lines: [Str], at: Int) -> Bool {
  @found.status == :failed
    and (at == @start or (@start < at < @end and is_part_of(@found.message().gist(), lines[at])))
}

spec fn is_in_block(lines: [Str], at: Int) -> Bool {
  any start in 0..=at {
    yaml_blocks.size_at(lines[start..]) is some(size) and at < start + size
  }
}

fn listing_of(lines: [Str]) -> Listing {
  // No failure is lost. Outside a block, a line that may be one is in a failed result, or is
  // unread.
  claim every at in 0..lines.size {
    if is_suspect(lines[at]) and not is_in_block(lines, at) {
      (any entry in result.entries { entry.fails_by(lines, at) })
        or any one in result.unread { one.line == at + 1 }
    }
  }

  var entries = List<Entry>(), unread = List<Unread>(), tap_lines = List<TapLine>(), at = 0
  while at < lines.size {
    invariant every done in 0..at {
      if is_suspect(lines[done]) and not is_in_block(lines, done) {
        (any entry in entries { entry.fails_by(lines, done) })
          or any one in unread { one.line == done + 1 }
      }
    }

    (start, line) = (at, lines[at])
    at += 1
    if is_comment(line.trim()) { continue }
    heading = heading_of(line.trim()) else {
      unread.push(unread_at(lines, start))
      continue
    }

    indent = indent_of(line)
    if heading.is_tap { tap_lines.push(TapLine { position: entries.size, indent }) }
    at += comments_before_block(lines[at..], indent)
    (end, suspects) = message_from(lines, at, indent, heading.status)
    found = result_of(heading, lines[at..end])
    unread.append(left_out_of(found.message(), lines, suspects))
    entries.push(Entry { found, start, end })
    at = end
  }

  Listing { entries, unread, tap_lines }
}

fn unread_at(lines: [Str], at: Int) -> Unread { Unread { line: at + 1, text: lines[at].trim() } }

// A suite's line comes after those of its tests, so the lines are taken from the last.
fn add_enclosing_names(edit run: [Result], tap_lines: [TapLine]) {
  var enclosing = List<TapLine>()
  for line in reverse tap_lines {
    enclosing.retain(outer => outer.indent < line.indent)
    if enclosing.last() is some(suite) {
      run[line.position].id.name = "{run[suite.position].id.name} > {run[line.position].id.name}"
    }

    enclosing.push(line)
  }
}

fn is_comment(line: Str) -> Bool {
  line.is_blank() or line.starts_with("# ") or line.starts_with("TAP version ") or is_plan(line)
}

// "1..4", or "1..0 # no tests".
fn is_plan(line: Str) -> Bool {
  rest = line.strip_prefix("1..") else return false
  rest.cut('#').0.trim().parse_digits(10) is not none
}

// A message may have a line like a plan, so that counts only if a test follows it.
fn opens_subtests(lines: [Str], status: Status) -> Bool {
  (line, next) = (lines[0].trim(), lines.get(1)?.trim() else "")
  line.starts_with("# Subtest")
    or (is_plan(line) and (next.starts_with("# Subtest") or is_test_under(status, next)))
}

fn is_suspect(line: Str) -> Bool {
  not is_comment(line.trim())
    and not errors.is_frame(line.trim())
    and headings.may_be_failure(line.trim())
}

// A comment doesn't part a test from its block.
fn comments_before_block(lines: [Str], indent: Int) -> Int {
  claim 0 <= result <= lines.size and every at in 0..result { is_comment(lines[at].trim()) }

  size =
    lines.find_where(line => indent_of(line) > indent or not is_comment(line.trim())) else return 0
  if yaml_blocks.size_at(lines[size..]) is none { 0 } else { size }
}

// Finds the end of the lines that belong to the test above `from`. A block always does. Unless the
// test passed, so does any other line that's indented under it, and isn't plainly a test itself.
// Only a failure's message can have lines that may be failures, and their positions are returned.
fn message_from(lines: [Str], from: Int, indent: Int, status: Status) -> (Int, List<Int>) {
  require 0 <= from <= lines.size
  claim from <= result.0 <= lines.size and every at in result.1 { from <= at < result.0 }
  claim every at in from..result.0 {
    if is_suspect(lines[at]) and not is_in_block(lines, at) {
      status == :failed and result.1.has(at)
    }
  }

  var end = from, suspects = List<Int>()
  while lines.get(end) is some(line) {
    if yaml_blocks.size_at(lines[end..]) is some(size) {
      end += size
      continue
    }

    if not line.is_blank()
        and (status == :passed or indent_of(line) <= indent or is_test_under(status, line.trim())) {
      break
    }

    if opens_subtests(lines[end..], status) { break }
    if is_suspect(line) {
      if status != :failed { break }
      suspects.push(end)
    }

    end += 1
  }

  (end, suspects)
}

// Another test's failure is noticed in a message only if it changes the kind of error.
fn left_out_of(failure: Message, lines: [Str], suspects: [Int]) -> List<Unread> {
  require every at in suspects { 0 <= at < lines.size }
  claim every at in suspects {
    is_part_of(failure.gist(), lines[at]) or any one in result { one.line == at + 1 }
  }

  if suspects.is_empty() { return [] }
  compared = failure.gist()

  // The lines are in order, so each search goes on from the last, and a long log is read just once.
  var unread = List<Unread>(), from = 0
  for at in suspects {
    if compared.bytes[from..].find_bytes(errors.gist(lines[at].trim())) is some(distance) {
      from += distance
    } else {
      unread.push(unread_at(lines, at))
    }
  }

  unread
}

spec fn is_part_of(gist: Str, line: Str) -> Bool { gist.contains(errors.gist(line.trim())) }

fn result_of(heading: Heading, below: [Str]) -> Result {
  claim result.status == heading.status

  (name, opening) = if heading.message is some(message) {
    (heading.name, message)
  } else {
    split_off_message(heading, below)
  }

  test_name = without_duration(name.trim())
  if heading.status == :passed { return Result(test_name, :passed, opening.trim()) }
  (outside, entries) = split_off_blocks(opening, below)
  parts = errors.parts_of(outside, [opening.trim()]) + entries.map(of_block => of_block.join("\n"))
  Result.of(test_name, heading.status, Message {
    text: text_of(opening, below),
    error_parts: parts.filter(part => not part.is_empty()),
    outline: headlines.outline_of(outside, entries.flatten()),
  })
}

fn text_of(opening: Str, below: [Str]) -> Text {
  indent = below.filter(line => not line.is_blank()).map(indent_of).min() else 0
  rest = below.map(line => if line.is_blank() { "" } else { line[indent..] }).join("\n")
  "{opening.trim()}\n{rest}".trim()
}

// What's written outside any block, and each block's entries about the error.
fn split_off_blocks(opening: Str, below: [Str]) -> (Text, List<List<Text>>) {
  var outside = List<Str>(), entries = List<List<Text>>(), at = 0
  while at < below.size {
    if yaml_blocks.size_at(below[at..]) is some(size) {
      entries.push(yaml_blocks.compared_entries(below[at..at + size]))
      at += size
    } else {
      outside.push(below[at])
      at += 1
    }
  }

  (text_of(opening, outside), entries)
}

// A bar or a tab always ends a name. A colon or a dash may be part of one, so it only ends the name
// if there's no message otherwise.
fn split_off_message(heading: Heading, below: [Str]) -> (Str, Str) {
  needs_message =
    heading.status != :passed and below.all(line => line.is_blank() or errors.is_frame(line.trim()))
  if cut_at_first(heading.name, [" | ", "\t"]) is some(parts) { return parts }
  if needs_message and cut_at_first(heading.name, [": ", " - "]) is some(parts) { return parts }
  (heading.name, "")
}

fn cut_at_first(text: Str, separators: [Str]) -> (Str, Str)? {
  nearest = try separators.min_by(separator => text.find_bytes(separator) else text.size)
  at = try text.find_bytes(nearest)
  (text[..at], text[at + nearest.size..])
}
