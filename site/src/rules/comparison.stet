// The whole comparison of two runs, as the page makes it.
import ./masks { Mask }
import ./pairs { Answers }
import ./partners
import ./results { Result }
import ./rows { Row }

pub fn rows_for(
  before: [Result],
  after: [Result],
  answers: Answers,
  masks: [Mask],
  fingerprint: Str,
) -> List<Row> {
  // No name is vanished or renamed in one row while it's new in another.
  claim every gone in result {
    every come in result { not pairs.part_namesakes(gone.pair, come.pair) }
  }

  // So a name that's in both runs is on both sides of a row.
  claim every earlier in before {
    every later in after {
      if earlier.id.name == later.id.name {
        any row in result {
          row.pair.before?.id.name == earlier.id.name and row.pair.after?.id.name == later.id.name
        }
      }
    }
  }

  proposed = partners.propose(before, after, answers)
  all = rows.compare(before, after, proposed, answers, masks, fingerprint)
  prove every earlier in before { all.count(row => row.pair.before == earlier) > 0 }
  prove every later in after { all.count(row => row.pair.after == later) > 0 }
  all
}
