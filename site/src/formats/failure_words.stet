// Finds a word such as "failed" that may be a line's own status, and not just part of a name.
import ./reading

// Each of these may come between a name, a status and a message.
const separators: List<Text> = ["...", ": ", " - ", "|", "–", "—", "…", "→", " -> ", " => "]

// "test_error", "src/error.rs" and "error-page" are one word each.
const word_ends = ascii_set(" ,;:=()[]<>\{}\"'`!?*")
const stops = ascii_set(".,;!")

// A quick look, which spares most lines the others.
pub fn may_have_one(line: Str) -> Bool {
  lowercase = line.lower_ascii()
  ["fail", "error", "broken", "not ", "✗", "✘", "✕", "✖", "×"].any(part => lowercase.contains(part))
}

// "pays [failed] status: ok" or "pays FAILED, status: ok".
pub fn one_stands_out(line: Str) -> Bool {
  line.words().list().any(word => {
    bare = word.trim_end_chars(stops)
    if bare.starts_with("[") and bare.ends_with("]") {
      is_failure(bare[1..bare.size - 1])
    } else {
      bare == bare.upper_ascii() and is_failure(bare)
    }
  })
}

// Whether all that comes before a line's last status may be a failure and most of its message, as
// in "pays: failed - status". The last part is only a name, as in "auth: logs failed logins".
pub fn one_is_in_name(name: Str) -> Bool {
  parts = parts_of(name)
  clauses = parts_of(name.replace(", ", "|"))
  one_starts_a_part(parts)
    or one_ends_a_part(parts)
    or reads_as_failure(clauses[..clauses.size - 1])
}

// The same for a line whose status may be any word in a message, as OK is in "expected 200 OK".
// After a status, "failed" may be an adjective, as in "OK retries a failed upload".
pub fn one_is_in_line(line: Str, starts_with_status: Bool) -> Bool {
  clauses = parts_of(line.replace(", ", "|").replace(" (", "|"))
  one_starts_a_part(parts_of(line))
    or one_ends_a_part(clauses)
    or clauses.last()?.last() == "failed"
    or (not starts_with_status and reads_as_failure(clauses))
}

// Whether a line that has no status as a list gives one has a cell of its own that says it failed,
// as in "pays: failed - timeout" or "Failed pays | timeout".
pub fn one_is_set_apart(line: Str) -> Bool {
  cells = line.replace("\t", "|").split('|').list()
  is_named_failure = cells is [first, second, ..]
    and is_failure(first.words_n(2).first() else "")
    and second.trim().lower_ascii() is not "passed" | "pass" | "skipped" | "skip"
  is_named_failure or split(line)[1..].any(part => is_failure(part.cut('(').0.cut(',').0))
}

pub fn starts_or_ends_in_failed(text: Str) -> Bool {
  words = parts_of(text).flatten()
  words.first() == "failed" or words.last() == "failed"
}

fn one_starts_a_part(parts: [List<Text>]) -> Bool {
  parts[1..].any(words => is_failure(words.first() else ""))
}

// Only a part that has another after it counts, since a name may end in "an error".
fn one_ends_a_part(parts: [List<Text>]) -> Bool {
  parts[..parts.size - 1].any(words => is_failure(words.last() else ""))
}

// "Error pays" or "pays failed twice", but not "shows an error page".
fn reads_as_failure(parts: [List<Text>]) -> Bool {
  words = parts.flatten()
  is_failure(words.first() else "") or words.has("failed")
}

fn is_failure(word: Str) -> Bool { reading.status_named(word) == :failed }

// The words of each part, in lowercase. There's always at least one part.
fn parts_of(text: Str) -> List<List<Text>> {
  split(text.replace("::", "_")).map(
    part => part.split_in(word_ends)
      .map(word => Text(word.trim_end_chars(stops)))
      .filter(word => not word.is_empty())
  )
}

fn split(text: Str) -> List<Text> {
  spaced = text.lower_ascii().replace("\u{a0}", " ")
  var marked = spaced.replace("not ok", "failed").replace("not passed", "failed")
  for separator in separators { marked = marked.replace(separator, "\t") }
  marked.split('\t').list().map(part => Text(part))
}
