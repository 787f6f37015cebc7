import ./masks { Mask }
import ./partners
import ./results { Result }
import ./rows { Row }

pub fn rows_of(
  before: [Result],
  after: [Result],
  enabled: [Mask] = masks.usual,
  fingerprint: Str = "",
) -> List<Row> {
  rows.compare(before, after, partners.propose(before, after, Map()), Map(), enabled, fingerprint)
}

// A test with an attempt for each of these errors. "ok" stands for a pass.
pub fn tried(name: Str, outcomes: [Str]) -> Result {
  var found = Result(name, :skipped)
  for text in outcomes {
    found.add_attempts(
      (if text == "ok" { Result(name, :passed) } else { Result(name, :failed, text) }).attempts
    )
  }

  found
}
