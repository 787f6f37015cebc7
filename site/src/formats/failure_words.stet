// Finds a word such as "failed" that may be a line's own status, and not just part of a name.
// README.md gives three signs of that. The word is next to a separator, or it stands out in
// capitals or brackets, or it leads where a message may follow.
import ./reading { words_for_failure }

// Each of these may come between a name, a status and a message.
const separators: List<Text> = ["...", ": ", " - ", "|", "–", "—", "…", "→", " -> ", " => "]

// "test_error", "src/error.rs" and "error-page" are one word each.
const word_ends = ascii_set(" ,;:=()[]<>\{}\"'`!?*")
const stops = ascii_set(".,;!")

// "failed" needs no search of its own, since it has "fail" in it. "not " starts the two phrases
// that `split` takes for "failed".
const stems: List<Text> = words_for_failure.filter(
  word => not words_for_failure.any(other => other != word and word.contains(other))
) + ["not "]

// A quick look, which spares most lines the others.
pub fn may_have_one(line: Str) -> Bool {
  lowercase = line.lower_ascii()
  stems.any(stem => lowercase.contains(stem))
}

// Where a line seems to have its status. The surer that is, the more of the line is only a name,
// and the fewer places count as a sign.
pub type Shape =
  | sure_status_first
  | plain_status_last(name: Str)
  | doubtful_status(is_first: Bool)
  | no_status

pub fn one_may_be_status(line: Str, shape: Shape) -> Bool {
  match shape {
    // "PASS payment: failed" is a pass.
    :sure_status_first => false

    // "pays: ok", or else "pays: failed - status: ok". A name often has commas and brackets, as
    // "handles 404, error, and timeout" does, so they aren't separators. A comma only shows that a
    // message may follow. None follows the last clause, as in "auth: logs failed logins: ok".
    :plain_status_last(name) => {
      (parts, clauses) = (parts_of(name), parts_of(name.replace(", ", "|")))
      one_follows_a_separator(parts)
        or one_precedes_a_separator(parts)
        or one_stands_out(line)
        or one_leads(clauses[..clauses.size - 1])
    }

    // The status may be any word in a message, as in "pays error (got 200 OK)". So a comma or a
    // bracket separates the word before it, but not the one after, as in "SKIPPED (broken on CI)".
    // After a status, "failed" may be an adjective, as in "OK retries a failed upload", unless it
    // ends the line.
    :doubtful_status(is_first) => {
      clauses = parts_of(line.replace(", ", "|").replace(" (", "|"))
      one_follows_a_separator(parts_of(line))
        or one_precedes_a_separator(clauses)
        or one_stands_out(line)
        or clauses.last()?.last() == "failed"
        or (not is_first and one_leads(clauses))
    }

    // This may be a sentence, such as a skip's reason, or a table's row. So the word has to be all
    // of its part, or lead a row that doesn't pass or skip.
    :no_status => one_fills_a_part(line) or one_leads_a_row(line)
  }
}

// "pays: failed - status".
fn one_follows_a_separator(parts: [List<Text>]) -> Bool {
  parts[1..].any(words => is_failure(words.first() else ""))
}

// "pays failed | timeout". The last part doesn't count, since a name may end in "an error".
fn one_precedes_a_separator(parts: [List<Text>]) -> Bool {
  parts[..parts.size - 1].any(words => is_failure(words.last() else ""))
}

// "pays: failed - timeout" or "pays: failed (timeout)", but not "see: error handling".
fn one_fills_a_part(line: Str) -> Bool {
  split(line)[1..].any(part => is_failure(part.cut('(').0.cut(',').0))
}

// "pays [failed] status: ok" or "pays FAILED, status: ok".
fn one_stands_out(line: Str) -> Bool {
  line.words().list().any(word => {
    bare = word.trim_end_chars(stops)
    if bare.starts_with("[") and bare.ends_with("]") {
      is_failure(bare[1..bare.size - 1])
    } else {
      bare == bare.upper_ascii() and is_failure(bare)
    }
  })
}

// "Error pays" or "pays failed twice", but not "shows an error page".
fn one_leads(parts: [List<Text>]) -> Bool {
  words = parts.flatten()
  is_failure(words.first() else "") or words.has("failed")
}

// "Failed pays | timeout", but not "error page loads | passed".
fn one_leads_a_row(line: Str) -> Bool {
  line.replace("\t", "|").split('|').list() is [first, second, ..]
    and is_failure(first.words_n(2).first() else "")
    and second.trim().lower_ascii() is not "passed" | "pass" | "skipped" | "skip"
}

pub fn starts_or_ends_in_failed(text: Str) -> Bool {
  words = parts_of(text).flatten()
  words.first() == "failed" or words.last() == "failed"
}

fn is_failure(word: Str) -> Bool { reading.status_named(word) == :failed }

// The words of each part, in lowercase. There's always at least one part.
fn parts_of(text: Str) -> List<List<Text>> {
  split(text.replace("::", "_")).map(
    part => part.split_in(word_ends)
      .map(word => Text(word.trim_end_chars(stops)))
      .filter(word => not word.is_empty())
  )
}

// Cuts a text at each separator and tab.
fn split(text: Str) -> List<Text> {
  spaced = text.lower_ascii().replace("\u{a0}", " ")
  var marked = spaced.replace("not ok", "failed").replace("not passed", "failed")
  for separator in separators { marked = marked.replace(separator, "\t") }
  marked.split('\t').list().map(part => Text(part))
}
