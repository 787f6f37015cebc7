// What every format's reader returns.
import ../rules/results { Result, Status }

// Something in the text that wasn't understood. It might be a failure, so it's never just dropped.
// It has no `line` if it's the whole file.
pub data Unread { line: Int?, text: Text, file: Text = "", file_gave_no_result: Bool = false }

// A table's column, counted from 1.
pub data Column { number: Int, title: Text }

pub data Reading {
  results: List<Result> = [],
  unread: List<Unread> = [],
  ignored_columns: List<Column> = [],
}

pub fn Reading.count(self, status: Status) -> Int { @results.count(one => one.status == status) }

// Joins the parts of a test's name, without any that's empty or equal to the next.
pub fn joined_name(parts: [Text]) -> Text {
  var kept = parts.filter(part => not part.is_empty())
  kept.dedup()
  kept.join(" > ")
}

pub const words_for_failure: List<Text> = [
  "fail", "failed", "failure", "error", "broken", "✗", "✘", "✕", "✖", "×",
]

// An expected failure counts as skipped, since it certainly hasn't passed.
pub fn status_named(word: Str) -> Status? {
  lowercase = word.trim().lower_ascii()
  if words_for_failure.has(lowercase) { return :failed }
  match lowercase {
    "pass" | "passed" | "ok" | "success" | "xpass" | "✓" | "✔" | "√" => :passed
    "skip" | "skipped" | "ignored" | "pending" | "disabled" | "xfail" | "○" => :skipped
    "not run" | "untested" | "blocked" => :skipped
    else => none
  }
}
