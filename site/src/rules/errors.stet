// Works out what kind of error a failure's message describes.
import ./masks { Mask }

// Two failures are of one kind if these are equal. `names` has the likes of TypeError and
// ECONNRESET. They're found before any masking, so that no mask can make two of them look alike.
pub data ErrorKind { names: List<Text>, pattern: Text }

pub fn kind_of(error_gist: Str, enabled: [Mask]) -> ErrorKind {
  claim result.names == names_in(error_gist)
  claim result.pattern.is_empty() == error_gist.is_empty()

  ErrorKind { names: names_in(error_gist), pattern: masks.masked(error_gist, enabled) }
}

const separators = ascii_set_where(c => c is not 'a'..='z' | 'A'..='Z' | '0'..='9')

pub fn names_in(error_gist: Str) -> List<Text> {
  error_gist.split_in(separators).filter(is_error_name).map(name => Text(name))
}

fn is_error_name(word: Str) -> Bool {
  is_system_code = word.size >= 5 and word.starts_with("E") and word.bytes.all(c => c is 'A'..='Z')
  is_system_code or word.ends_with("Error") or word.ends_with("Exception")
}

// What a message says, on one line and without its stack trace, which differs from test to test
// even when the cause is the same.
pub fn gist(message: Str) -> Text {
  lines = message.lines()

  // pytest prints the test's source, and marks the lines of the error itself with an E.
  marked = lines.filter_map(line => line.strip_prefix("E   "))
  kept = if marked.is_empty() { without_frames(lines) } else { marked }
  (if kept.is_empty() { lines } else { kept }).join(" ").words().list().join(" ")
}

fn without_frames(lines: [Str]) -> List<Str> {
  var kept = List<Str>(), is_in_traceback = false
  for line in lines {
    // All of a Python traceback is indented, up to the line that has the error.
    is_in_traceback = line.starts_with("Traceback (") or (is_in_traceback and line.starts_with(" "))
    if not is_in_traceback and not is_frame(line.trim()) { kept.push(line) }
  }

  kept
}

pub fn is_frame(line: Str) -> Bool {
  ends_in_place = line.bytes.last() is some(')' | '0'..='9') and (line.has(':') or line.has('('))
  (line.starts_with("at ") and ends_in_place)
    or (line.starts_with("... ") and line.ends_with(" more"))
}
