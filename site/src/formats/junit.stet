// Reads JUnit XML, which nearly every test runner can write.
import scan
import ../rules/errors
import ../rules/messages { Message }
import ../rules/results { Attempt, Result, Status }
import ./reading { Reading, Unread }
import ./xml_tokens { Tag, Token }

pub fn read(source: Str) -> Reading { read_tokens(source, xml_tokens.tokens_of(source)) }

fn read_tokens(source: Str, tokens: [Token]) -> Reading {
  // Each test is a result, and a report with a failure anywhere in it never reads as clean.
  claim result.results.size == tokens.count(token => token is :open(tag) and tag.name == "testcase")
  claim if tokens.any(opens_failure) { result.count(:failed) > 0 or not result.unread.is_empty() }

  // Nor does one with a further failed attempt, or in which a suite counts an error or a failure.
  claim if tokens.any(
    token => token is :open(tag) and (is_further_attempt(tag) or counts_failures(tag))
  ) {
    shows_trouble(result)
  }

  lines = scan.LineIndex(source)
  var found = Reading {}, suites = List<Text>(), case_end = 0
  for at, token in tokens {
    invariant every done in 0..min(max(at, case_end), tokens.size) {
      if opens_failure(tokens[done]) { found.count(:failed) > 0 or not found.unread.is_empty() }
    }

    invariant every done in 0..min(max(at, case_end), tokens.size) {
      if opens_further_attempt(tokens[done]) { shows_trouble(found) }
    }

    invariant if tokens[..at].any(tells_of_failure) {
      shows_trouble(found) or tokens[at..].any(tells_of_failure)
    }

    if token is :open(tag) and counts_failures(tag) and not has_failure_inside(tokens[at + 1..]) {
      found.unread.push(crashed_suite(lines, tag))
    }

    match token {
      :open(tag) if tag.name == "testsuite" => suites.push(tag.get("name").trim())
      :close("testsuite") => suites.pop()
      :open(tag) if tag.name == "testcase" => {
        inside = contents(tokens[at + 1..], tag)
        found.results.push(result_of(full_name(tag, suites), status_of(tag, inside), inside))
        case_end = max(case_end, at + 1 + inside.size)
      }
      :open(tag)
        if (tag.name is "failure" | "error" or is_further_attempt(tag)) and at >= case_end =>
          found.unread.push(stray_failure(source, tag, contents(tokens[at + 1..], tag)))
      :stray(text, offset) => found.unread.append(stray_lines(source, text, offset))
      else => {}
    }
  }

  found
}

spec fn opens_failure(token: Token) -> Bool {
  token is :open(tag) and tag.name is "failure" | "error"
}

spec fn opens_further_attempt(token: Token) -> Bool {
  token is :open(tag) and tag.name is "flakyFailure" | "flakyError" | "rerunFailure" | "rerunError"
}

spec fn shows_trouble(found: Reading) -> Bool {
  found.count(:failed) > 0 or found.count(:flaky) > 0 or not found.unread.is_empty()
}

fn is_further_attempt(tag: Tag) -> Bool {
  tag.name is "flakyFailure" | "flakyError" | "rerunFailure" | "rerunError"
}

fn counts_failures(tag: Tag) -> Bool {
  tag.name is "testsuite" | "testsuites"
    and ["errors", "failures"].any(count => tag.get(count).trim().to_float() is some(n) and n > 0.0)
}

// Each of these leads to a failed attempt, or to a line that isn't understood.
fn tells_of_failure(token: Token) -> Bool {
  :open(tag) = token else return false
  tag.name is "failure" | "error"
    or is_further_attempt(tag)
    or counts_failures(tag)
    or (tag.name == "testcase" and status_of(tag, []) == :failed)
}

// `following` starts just inside a tag. Suites nest, so the first closing tag may be another's.
fn has_failure_inside(following: [Token]) -> Bool {
  claim if result { following.any(tells_of_failure) }

  var depth = 0
  for token in following {
    if tells_of_failure(token) { return true }
    if token is :open(_) { depth += 1 } else if token is :close(_) { depth -= 1 }
    if depth < 0 { break }
  }

  false
}

fn crashed_suite(lines: scan.LineIndex, tag: Tag) -> Unread {
  name = if tag.get("name").is_blank() { "" } else { " name=\"{tag.get("name").trim()}\"" }
  Unread {
    line: lines.line_at(tag.offset),
    text: "<{tag.name}{name}> counts an error or a failure, but shows none",
  }
}

fn contents(following: [Token], tag: Tag) -> [Token] {
  end = following.find_where(token => token is :close(name) and name == tag.name)
  following[..end else panic("every tag is closed")]
}

// A suite can fail to set up, in which case none of its tests is listed.
fn stray_failure(source: Str, tag: Tag, inside: [Token]) -> Unread {
  Unread {
    line: scan.position(source, tag.offset).line,
    text: "<{tag.name}> outside any test: {errors.gist(describe(tag, text_in(inside)))}",
  }
}

// These may be more results, pasted in another format.
fn stray_lines(source: Str, text: Str, offset: Size) -> List<Unread> {
  first = scan.position(source, offset).line
  var unread = List<Unread>()
  for at, line in text.lines() {
    if not line.is_blank() { unread.push(Unread { line: first + at, text: line.trim() }) }
  }

  unread
}

fn full_name(case: Tag, suites: [Text]) -> Text {
  class = case.get("classname").trim()
  var parts = suites.filter(suite => not is_stamped_class(suite, class))
  parts.push(class)
  parts.push(case.get("name").trim())
  reading.joined_name(parts)
}

// Some runners name a suite after its class and the time of the run, as in "Cart-20270108104200".
fn is_stamped_class(suite: Str, class: Str) -> Bool {
  stamp = suite.strip_prefix("{class}-") else return false
  not class.is_empty() and not stamp.is_empty() and stamp.bytes.all(byte => byte.is_digit())
}

fn status_of(case: Tag, inside: [Token]) -> Status {
  claim if inside.any(opens_failure) { result == :failed }

  if inside.any(token => token is :open(tag) and tag.name is "failure" | "error") { return :failed }

  own = [own_status(case.get("status"), "run"), own_status(case.get("result"), "completed")]
  if own.has(:failed) { return :failed }
  is_skipped = inside.any(token => token is :open(tag) and tag.name == "skipped")
  if is_skipped or own.has(:skipped) { :skipped } else { :passed }
}

// Some runners add a status of their own. One that's unknown, such as "notrun", isn't a pass.
fn own_status(word: Str, usual_word: Str) -> Status {
  if word == "" or word == usual_word { :passed } else { reading.status_named(word) else :skipped }
}

fn result_of(name: Str, status: Status, inside: [Token]) -> Result {
  claim result.attempts.count(attempt => attempt.has_failed)
    == Int(status is :failed | :flaky) + inside.count(opens_further_attempt)
  claim if status == :failed { result.status == :failed }
  claim if inside.any(opens_further_attempt) {
    result.status is :failed | :flaky
  } else {
    result.status == status
  }

  var own = List<(read Tag, Text)>(), further = List<Attempt>()
  for at, token in inside {
    invariant further.size == inside[..at].count(opens_further_attempt)
    invariant every attempt in further { attempt.has_failed }

    :open(tag) = token else continue
    if tag.name is "failure" | "error" | "skipped" {
      own.push((tag, text_in(contents(inside[at + 1..], tag))))
    } else if is_further_attempt(tag) {
      text = text_without_output(contents(inside[at + 1..], tag))
      further.push(Attempt { has_failed: true, message: message_of([(tag, text)]) })
    }
  }

  var found = Result.of(name, status, message_of(own))
  if status == :passed and not further.is_empty() {
    // A runner stops trying once a test has passed, so that attempt is the last.
    further.extend(found.attempts)
    found = Result(name, :skipped)
  }

  found.add_attempts(further)
  found
}

// Each tag comes with its text.
fn message_of(tags: [(read Tag, Text)]) -> Message {
  whole = tags.map(((tag, text)) => describe(tag, text)).join("\n")
  var pieces = List<Text>()
  for (tag, text) in tags {
    pieces.extend([tag.get("type"), tag.get("message"), text.trim()])
  }

  Message { ..Message.of_parts(errors.parts_of(whole, pieces)), text: whole }
}

fn text_without_output(inside: [Token]) -> Text {
  var text = "", open_outputs = 0
  for token in inside {
    match token {
      :open(tag) if tag.name is "system-out" | "system-err" => open_outputs += 1
      :close("system-out" | "system-err") => open_outputs -= 1
      :text(part) if open_outputs == 0 => text.add(part)
      else => {}
    }
  }

  text
}

fn text_in(inside: [Token]) -> Text {
  var text = ""
  for token in inside {
    if token is :text(part) { text.add(part) }
  }

  text
}

// Runners put the error in the tag's text, in its attributes or in both.
fn describe(tag: Tag, take text: Text) -> Text {
  if not says(text, tag.get("message")) { text = "{tag.get("message")}\n{text.trim()}" }
  if not says(text, tag.get("type")) {
    starts_with_stack = errors.gist(text.trim().cut('\n').0).is_empty()
    text = "{tag.get("type")}:{if starts_with_stack { "\n" } else { " " }}{text.trim()}"
  }

  text.trim()
}

// Words that are only in the stack don't count, since the stack is never compared.
fn says(text: Str, words: Str) -> Bool {
  words.is_empty() or (text.contains(words) and errors.gist(text).contains(errors.gist(words)))
}
