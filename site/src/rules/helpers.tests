import ./masks { Mask }
import ./partners
import ./results { Result }
import ./rows { Row }

pub fn rows_of(
  before: [Result],
  after: [Result],
  enabled: [Mask] = masks.usual,
  fingerprint: Str = "",
) -> List<Row> {
  rows.compare(before, after, partners.propose(before, after, Map()), Map(), enabled, fingerprint)
}
