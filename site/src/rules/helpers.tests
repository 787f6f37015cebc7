import ./masks { Mask }
import ./partners
import ./results { Result, Status }
import ./rows { Row }

pub fn rows_of(
  before: [Result],
  after: [Result],
  enabled: [Mask] = masks.usual,
  fingerprint: Str = "",
) -> List<Row> {
  rows.compare(before, after, partners.propose(before, after, Map()), Map(), enabled, fingerprint)
}

// A run of these tests, with its namesakes numbered. A generated test draws each name from a small
// type, so that names repeat, and `spell` gives its text.
pub fn run_of<Name>(
  tests: [(Name, Status)],
  spell: fn(Name) -> Text,
  message: Str = "",
) -> List<Result> {
  var run = tests.map(((name, status)) => Result(spell(name), status, message))
  results.number_repeats(edit run)
  run
}

// A test with an attempt for each of these errors. "ok" stands for a pass.
pub fn tried(name: Str, outcomes: [Str]) -> Result {
  var found = Result(name, :skipped)
  for text in outcomes {
    found.add_attempts(
      (if text == "ok" { Result(name, :passed) } else { Result(name, :failed, text) }).attempts
    )
  }

  found
}
