// Finds the status and the name on one line of a plain list.
import ../rules/masks
import ../rules/results { Status }
import ./failure_words { Shape }
import ./reading

const brackets = ascii_set("[]():")
const punctuation = ascii_set(" \t.:|-")
const tap_numbering = ascii_set("0123456789")
const letters = ascii_set_where(c => c is 'a'..='z' | 'A'..='Z')

const everyday_words: List<Text> = [
  "OK", "SUCCESS", "PENDING", "DISABLED", "BLOCKED", "IGNORED", "UNTESTED",
]

// A test's line. If the status comes first, `name` may still have the message on its end.
// `is_tap` marks an `ok` or `not ok` line.
pub data Heading { status: Status, name: Str, message: Str? = none, is_tap: Bool = false }

// A name can have a word such as OK or PENDING in it. So a failure is looked for before any other
// status inside a line, and a line that may have another status isn't taken for a pass or a skip.
pub fn heading_of(whole_line: Str) -> Heading? {
  line = whole_line.trim_prefix("--- ").trim()
  heading = try likeliest_heading(line)
  if heading.name.is_blank() { return none }
  if heading.status == :failed { return heading }
  if may_say_it_failed(line, heading.name, heading) { return none }
  if statuses_after_name(line).any(status => status != heading.status) { return none }
  heading
}

// Whether a line, if it stood alone, would be read as a failure or left unread as a possible one.
pub fn may_be_failure(line: Str) -> Bool {
  if not failure_words.may_have_one(line) { return false }
  if heading_of(line) is some(heading) { return heading.status == :failed }

  // It isn't understood, so any of it may be the name.
  may_say_it_failed(line, line, likeliest_heading(line))
}

fn likeliest_heading(line: Str) -> Heading? {
  tap_heading(line)
    else status_first(line)
    else status_inside(line, :failed)
    else status_last(without_progress(line))
    else lowercase_first(line)
    else status_inside(line, :skipped)
}

// README.md's rule: a line that may say that its test failed never counts as a pass or a skip
// without being listed. `name` leaves out a skip's reason, which may well have FAILED in it.
fn may_say_it_failed(line: Str, name: Str, likeliest: Heading?) -> Bool {
  failure_words.may_have_one(line)
    and (has_failed_status(line, name)
      or failure_words.one_may_be_status(line, shape_of(line, likeliest)))
}

// Whether a failure is written just as a list gives one, whatever other status the line has.
fn has_failed_status(line: Str, name: Str) -> Bool {
  first_word(line).trim_chars(brackets).equals_no_case_ascii("fail")
    or line == "not ok"
    or statuses_after_dots(line).has(:failed)
    or statuses_after_name(line).has(:failed)
    or name.words().list().any(word => word.trim_chars(brackets) is "FAIL" | "FAILED")
}

fn shape_of(line: Str, likeliest: Heading?) -> Shape {
  heading = likeliest else return :no_status
  if surely_starts_with_status(line) { return :sure_status_first }
  is_first = not line.starts_with(heading.name)
  if not is_first and ends_in_plain_status(without_progress(line)) {
    :plain_status_last(heading.name)
  } else {
    :doubtful_status(is_first)
  }
}

// Whether it ends as few messages do. "pays: ok" and "pays PASSED" are plain, but not "got 200 OK",
// "pays NOT PASSED", "pays (status: ok)" or "pays failed: pending".
fn ends_in_plain_status(line: Str) -> Bool {
  [.., before, word] = line.words().list() else return false
  if status_last(line) is none or word.has(')') != word.has('(') { return false }
  start = line.trim_suffix(word)
  if before.ends_with("...") or start.ends_with("\t") { return true }
  if not everyday_words.has(word.upper_ascii()) { return not before.equals_no_case_ascii("not") }
  ends_in_dots_colon_or_dash(start.trim_end()) and not failure_words.starts_or_ends_in_failed(start)
}

// The statuses that a line may have, if it may start with its name.
fn statuses_after_name(line: Str) -> List<Status> {
  if surely_starts_with_status(line) { return [] }
  found = [status_inside(line, :failed), status_last(without_progress(line))]
  var statuses = found.filter_map(heading => heading?.status) + statuses_after_dots(line)
  if line.contains(" SKIPPED") or line.contains(" XFAIL") { statuses.push(:skipped) }
  statuses
}

// "OK button closes" and "PENDING orders load" may be names.
fn surely_starts_with_status(line: Str) -> Bool {
  if line.strip_prefix("ok ") is some(rest) { return rest.bytes.first() is some('0'..='9' | '-') }
  word = first_word(line)
  line.starts_with("not ok ") or (loud_status(word) is not none and not everyday_words.has(word))
}

fn statuses_after_dots(line: Str) -> List<Status> {
  line.split_text(" ... ")[1..].filter_map(rest => status_of(first_word(rest).trim_suffix(",")))
}

fn first_word(text: Str) -> Str { text.words_n(2).first() else "" }

// A table's cell may start with a tab, and then its first word's size may end inside a character.
fn after(word: Str, text: Str) -> Str { text[text.first_bytes(word.size).size..] }

fn is_plainly_test(line: Str) -> Bool {
  word = line.trim_prefix("--- ").words_n(2).first() else return false
  tap_heading(line) is not none or (loud_status(word) is not none and not word.contains("ERROR"))
}

// A failure's message may have a line such as "PENDING != SHIPPED".
pub fn is_test_under(status: Status, line: Str) -> Bool {
  is_plainly_test(line)
    and not (status == :failed and everyday_words.has(first_word(line).trim_end_chars(brackets)))
}

// A status in capitals, or a tick or a cross, which is unlikely to be just a word in a sentence.
fn loud_status(word: Str) -> Status? {
  if word == word.upper_ascii() { status_of(word) } else { none }
}

fn status_of(word: Str) -> Status? { reading.status_named(word.trim_chars(brackets)) }

// "not ok 3 - name", or "ok 4 - name # SKIP reason".
fn tap_heading(line: Str) -> Heading? {
  rest = try (line.strip_prefix("ok ") else line.strip_prefix("not ok "))
  title = rest.trim_start_chars(tap_numbering).trim_start_chars(punctuation)
  if cut_at_directive(title) is some((name, reason)) {
    return Heading { status: :skipped, name, message: reason, is_tap: true }
  }

  Heading {
    status: if line.starts_with("ok") { :passed } else { :failed },
    name: title,
    message: "",
    is_tap: true,
  }
}

// A directive's hash has a space before it, as those in "C#" and the escape "\#" don't.
fn cut_at_directive(title: Str) -> (Str, Str)? {
  for at, byte in title.bytes {
    if byte != '#' or (at > 0 and not title[at - 1].is_space()) { continue }
    rest = title[at + 1..].trim_start()
    word = rest[..rest.bytes.skip(0, letters)]

    // "#skip" is how some suites name a method.
    is_method = title[at + 1..] == rest and word != word.upper_ascii()
    if word.lower_ascii() is "skip" | "skipped" | "skipping" | "todo" and not is_method {
      return (title[..at], rest[word.size..].trim_prefix(":"))
    }
  }

  none
}

// "FAIL name" or "✓ name".
fn status_first(line: Str) -> Heading? {
  word = try line.words_n(2).first()
  Heading { status: try loud_status(word), name: after(word, line).trim_start_chars(punctuation) }
}

// "name FAILED message".
fn status_inside(line: Str, status: Status) -> Heading? {
  var rest = line
  while rest.words_n(2).first() is some(word) {
    name = line[..line.size - rest.size].trim_end_chars(punctuation)
    rest = after(word, rest).trim_start()
    if loud_status(word) == status {
      return Heading { status, name, message: without_progress(rest.trim_start_chars(punctuation)) }
    }
  }

  none
}

// "name PASSED", "name ... ok" or "name: failed".
fn status_last(line: Str) -> Heading? {
  word = try line.words().list().last()
  start = line.trim_suffix(word).trim_end()
  status = try if ends_in_dots_colon_or_dash(start) { status_of(word) } else { loud_status(word) }
  Heading { status, name: start.trim_end_chars(punctuation), message: "" }
}

fn ends_in_dots_colon_or_dash(start: Str) -> Bool {
  start.ends_with("...") or start.ends_with(":") or start.ends_with(" -")
}

// "pass name". Only the short words count, since "Failed to connect" is a stray message.
fn lowercase_first(line: Str) -> Heading? {
  (first, some(name)) = line.cut(' ') else return none
  if first.lower_ascii().trim_chars(brackets) is not "pass" | "fail" | "skip" { return none }
  Heading { status: try status_of(first), name }
}

// Drops what runners put after a status, such as "[ 40%]" or "(12 ms)".
fn without_progress(text: Str) -> Str {
  if text.ends_with("%]") { text.cut_last('[').0.trim() } else { without_duration(text) }
}

pub fn without_duration(text: Str) -> Str {
  if text.cut_last_text(" # time=") is (name, some(time)) and is_duration(time) {
    return name.trim()
  }

  (start, some(end)) = text.cut_last('(') else return text
  if end.strip_suffix(")") is some(time) and is_duration(time) { start.trim() } else { text }
}

fn is_duration(text: Str) -> Bool { masks.masked(text, [:durations]) == "‹duration›" }
