// Works out what kind of error a failure's message describes.
import ./masks { Mask }

// Two failures are of one kind if these are equal. `names` has the likes of TypeError and
// ECONNRESET. They're found before any masking, so that no mask can make two of them look alike.
pub data ErrorKind { names: List<Text>, pattern: Text }

pub fn kind_of(error_gist: Str, enabled: [Mask]) -> ErrorKind {
  claim result.names == names_in(error_gist)
  claim result.pattern.is_empty() == error_gist.is_empty()

  ErrorKind { names: names_in(error_gist), pattern: masks.masked(error_gist, enabled) }
}

const separators = ascii_set_where(c => c is not 'a'..='z' | 'A'..='Z' | '0'..='9')

pub fn names_in(error_gist: Str) -> List<Text> {
  error_gist.split_in(separators).filter(is_error_name).map(name => Text(name))
}

fn is_error_name(word: Str) -> Bool {
  is_system_code = word.size >= 5 and word.starts_with("E") and word.bytes.all(c => c is 'A'..='Z')
  is_system_code or word.ends_with("Error") or word.ends_with("Exception")
}

// What a message says, on one line and without its stack trace, which differs from test to test
// even when the cause is the same.
pub fn gist(message: Str) -> Text {
  lines = message.lines()
  kept = marked_by_pytest(lines) else without_frames(lines)
  without_error_brackets(kept.join(" ").words().list()).join(" ")
}

// What to compare of a message that was put together from these pieces. One piece may hide another,
// as pytest's output does, and then that's a part of its own.
pub fn parts_of(message: Str, pieces: [Text]) -> List<Text> {
  claim result.last() == message
  claim every piece in pieces {
    result.has(piece) or gist(piece).is_empty() or gist(message).contains(gist(piece))
  }

  others = pieces.filter(piece => piece != message and not gist(piece).is_empty())
  compared = if others.is_empty() { "" } else { gist(message) }
  others.filter(piece => not compared.contains(gist(piece))) + [Text(message)]
}

// pytest prints the test's source, and marks the lines of the error itself with an E. With no sign
// of Python beside it, such a line may be just a row of a table.
fn marked_by_pytest(lines: [Str]) -> List<Str>? {
  marked = lines.filter_map(line => line.strip_prefix("E   "))
  if marked.is_empty() { return none }
  others = lines.filter(line => not line.starts_with("E   ") and line.trim() is not "" | "E")
  if others.all(line => is_frame(line.trim())) or others.any(is_python) { marked } else { none }
}

fn is_python(line: Str) -> Bool {
  line.starts_with(">   ")
    or line.contains(".py:")
    or line.trim().trim_prefix("async ").starts_with("def ")
}

fn without_frames(lines: [Str]) -> List<Str> {
  var kept = List<Str>(), at = 0
  while lines.get(at) is some(line) {
    at += 1
    if line.trim().starts_with("Traceback (") and line.trim().trim_suffix(":").cut(')').1 == "" {
      at += traceback_size(lines[at..], indent_of(line))
    } else if not is_frame(line.trim()) {
      kept.push(line)
    }
  }

  kept
}

// All of a Python traceback is indented, up to the line that has the error.
fn traceback_size(below: [Str], indent: Int) -> Int {
  first = below.first() else return 0
  depth = max(indent + 1, indent_of(first))
  below.find_where(line => indent_of(line) < depth) else below.size
}

pub fn indent_of(line: Str) -> Int { line.size - line.trim_start().size }

// Node opens an error's fields at the end of its stack's last line. If there's no stack, it writes
// "[Error: boom] {" instead.
fn without_error_brackets(words: [Str]) -> List<Str> {
  var kept = words.list(), opening: Int? = none
  for at, word in words {
    if opening is some(start) {
      if word != "\{" or not words[at - 1].ends_with("]") { continue }
      kept[start] = words[start].trim_prefix("[")
      kept[at - 1] = words[at - 1].trim_suffix("]")
      kept[at] = ""
      opening = none
    } else if word.strip_prefix("[") is some(name) and is_error_name(name.trim_suffix(":")) {
      opening = at
    }
  }

  kept.filter(word => not word.is_blank())
}

// A sentence can start with "at" too, as in "at least 3 items (got 2)".
pub fn is_frame(whole_line: Str) -> Bool {
  line = whole_line.trim_suffix(" \{").trim_suffix(",")
  if line.strip_prefix("at ") is some(rest) { return ends_in_place(rest) or is_call(rest) }
  line.starts_with("... ") and (line.ends_with(" more") or line.ends_with(" stack trace ..."))
}

// "load (shop.js:4:7)", "Total() in Cart.cs:line 12" or "new Promise (<anonymous>)".
fn ends_in_place(text: Str) -> Bool {
  place = text.trim_suffix(")")
  if place.ends_with("<anonymous>") { return true }
  (_, some(end)) = place.cut_last(':') else return false
  has_line = end.trim_prefix(" line ").trim_prefix("line ").parse_digits(10) is not none
  has_line and (text.ends_with(")") or not is_sentence(text.trim_prefix("async ")))
}

const path_signs = ascii_set(`/\(<`)

// "startup: refused db:5432" ends in a number too. A frame of several words names a file, and has a
// colon and a space only in "cart.ps1: line 12".
fn is_sentence(text: Str) -> Bool {
  (start, some(last_word)) = text.cut_last(' ') else return false
  if start.ends_with("line") { return false }
  text.contains(": ") or (text.bytes.find_in(path_signs) is none and not last_word.has('.'))
}

// "async Promise.all (index 0)", "Cart.total(Native Method)" or "map (native)".
fn is_call(text: Str) -> Bool {
  (callee, some(_)) = text.trim_prefix("async ").trim_prefix("new ").cut('(') else return false
  (name, more) = callee.trim().cut(' ')
  is_long_name = name.has('.') and (not callee.ends_with(" ") or callee.ends_with("] "))
  text.ends_with(")") and not name.ends_with(":") and (more is none or is_long_name)
}
