// The whole comparison of two runs, as the page makes it.
import ./masks { Mask }
import ./pairs { Answers }
import ./partners
import ./results { Result, TestId }
import ./rows { Row }

pub fn rows_for(
  before: [Result],
  after: [Result],
  answers: Answers,
  masks: [Mask],
  fingerprint: Str,
) -> List<Row> {
  // No name is vanished or renamed in one row while it's new in another.
  claim every gone in result {
    every come in result { not pairs.part_namesakes(gone.pair, come.pair) }
  }

  // So a name that's in both runs is on both sides of a row.
  claim every earlier in before {
    every later in after {
      if earlier.id.name == later.id.name {
        any row in result {
          row.pair.before?.id.name == earlier.id.name and row.pair.after?.id.name == later.id.name
        }
      }
    }
  }

  // No two rows have a key in common. `formats.read` claims that a run's ids differ.
  claim if results.have_own_ids(before) and results.have_own_ids(after) {
    rows.have_own_keys(result)
  }

  // A name that isn't shared has the same key in any two runs, so a blocking mark finds it again.
  claim if results.numbers_only_namesakes(before) and results.numbers_only_namesakes(after) {
    every row in result {
      if not row.has_shared_name {
        (if row.pair.before is some(one) { row.has_key(TestId { name: one.id.name }) })
          and if row.pair.after is some(one) { row.has_key(TestId { name: one.id.name }) }
      }
    }
  }

  proposed = partners.propose(before, after, answers)
  all = rows.compare(before, after, proposed, answers, masks, fingerprint)
  prove every earlier in before { all.count(row => row.pair.before == earlier) > 0 }
  prove every later in after { all.count(row => row.pair.after == later) > 0 }
  prove every row in all {
    if row.pair.before is some(one) { before.count(other => other == one) > 0 }
  }

  prove every row in all {
    if row.pair.after is some(one) { after.count(other => other == one) > 0 }
  }

  all
}
