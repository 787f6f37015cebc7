// The whole comparison of two runs, as the page makes it.
import ./masks { Mask }
import ./pairs { Answers }
import ./partners
import ./results { Result, TestId }
import ./rows { Row }

pub fn rows_for(
  before: [Result],
  after: [Result],
  answers: Answers,
  masks: [Mask],
  fingerprint: Str,
) -> List<Row> {
  // Every result is in exactly one row, and so in exactly one category.
  claim holds_each_result(result, before, after)

  claim every row in result {
    row.is_changed_just_by_kind(masks) and row.has_its_error_as_cause(masks)
  }

  // The rest of what `rows.compare` claims holds of these rows too.
  claim identical(
    result,
    rows.compare(
      before,
      after,
      partners.propose(before, after, answers),
      answers,
      masks,
      fingerprint,
    ),
  )

  // No name is vanished or renamed in one row while it's new in another.
  claim parts_no_namesakes(result)

  // So a name that's in both runs is on both sides of a row.
  claim every earlier in before {
    every later in after {
      if earlier.id.name == later.id.name {
        any row in result {
          row.pair.before?.id.name == earlier.id.name and row.pair.after?.id.name == later.id.name
        }
      }
    }
  }

  // No two rows have a key in common. `whole_run.combined` claims that a run's ids differ.
  claim if results.have_own_ids(before) and results.have_own_ids(after) {
    rows.have_own_keys(result)
  }

  // A name that isn't shared has the same key in any two runs, so a blocking mark finds it again.
  claim if results.numbers_only_namesakes(before) and results.numbers_only_namesakes(after) {
    every row in result { row.has_shared_name or is_keyed_by_names(row) }
  }

  proposed = partners.propose(before, after, answers)
  all = rows.compare(before, after, proposed, answers, masks, fingerprint)
  prove every later in after { all.count(row => row.pair.after == later) > 0 }
  prove every row in all {
    if row.pair.before is some(one) { before.count(other => other == one) > 0 }
  }

  prove every row in all {
    if row.pair.after is some(one) { after.count(other => other == one) > 0 }
  }

  prove every row in all {
    if row.pair.after is some(one) and not row.has_shared_name {
      every earlier in before {
        earlier.id.name != one.id.name or row.pair.before?.id.name == one.id.name
      }
    }
  } by {
    only_bearer_is_paired(all, before, after, row)
  }

  all
}

spec fn holds_each_result(all: [Row], before: [Result], after: [Result]) -> Bool {
  every one: Result {
    all.count(row => row.pair.before == one) == before.count(other => other == one)
      and all.count(row => row.pair.after == one) == after.count(other => other == one)
  }
}

spec fn parts_no_namesakes(all: [Row]) -> Bool {
  every gone in all {
    every come in all { not pairs.part_namesakes(gone.pair, come.pair) }
  }
}

spec fn is_keyed_by_names(row: Row) -> Bool {
  if row.pair.before is some(earlier) and not row.has_key(TestId { name: earlier.id.name }) {
    return false
  }

  later = row.pair.after else return true
  row.has_key(TestId { name: later.id.name })
}

// If the candidate has a name just once, and the release has it too, then that result is paired.
proof fn only_bearer_is_paired(all: [Row], before: [Result], after: [Result], row: Row) {
  require all.has(row), holds_each_result(all, before, after), parts_no_namesakes(all)
  claim if row.pair.after is some(one) and after.count(other => other.id.name == one.id.name) <= 1 {
    every earlier in before {
      earlier.id.name != one.id.name or row.pair.before?.id.name == one.id.name
    }
  }

  if row.pair.after is some(one) and after.count(other => other.id.name == one.id.name) <= 1 {
    prove every other in all {
      if other.pair.after is some(later) { after.count(each => each == later) > 0 }
    }

    // That result is the only one in the candidate with its name.
    prove every later in after { later.id.name != one.id.name or later == one }

    // So no other row has that name in the candidate, for the release's result to be paired in.
    prove every other in all { other.pair.after != one or other == row }
    prove every earlier in before { all.count(other => other.pair.before == earlier) > 0 }
  }
}
