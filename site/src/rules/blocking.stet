// Follows each test that was marked blocking into later runs, where no group may have it.
import ./results { Status, TestId }
import ./rows { Row, RowKey }

// A blocking mark, on the name and number `id`. A renamed test has one for each of its names, and
// those have the same `test`.
pub data Block { row_key: RowKey, id: TestId, test: TestId, note: Text }

// A test that blocks, though no group shows that. It has no `status` if the candidate lacks it.
pub data BlockedTest { key test: TestId, blocks: List<Block>, status: Status? }

pub fn BlockedTest.label(self) -> Text {
  Set.of(@blocks.map(block => block.id.label())).keys().join(" or ")
}

pub fn BlockedTest.note(self) -> Text {
  Set.of(@blocks.map(block => block.note).filter(note => not note.is_empty())).keys().join("; ")
}

pub fn still_blocking(blocks: [Block], all: [Row]) -> List<BlockedTest> {
  claim result.is_empty() == every block in blocks {
    has_passed(block.test, blocks, all) or is_in_group(block.test, blocks, all)
  }

  if blocks.is_empty() { return [] }
  grouped = keys_of(all.filter(row => row.cause is not none))
  found = statuses_in(all)
  tests = blocks
    .group_by(block => block.test)
    .map((test, own) => BlockedTest { test, blocks: own, status: worst_status(own, found) })
  prove every blocked in tests {
    blocked.blocks == blocks.filter(block => block.test == blocked.test)
  }

  prove every blocked in tests {
    every status: Status {
      blocked.blocks.any(block => found.has((block.id, status)))
        == has_status(blocked.test, status, blocks, all)
    }
  }

  prove every blocked in tests {
    (blocked.status == :passed) == has_passed(blocked.test, blocks, all)
  }

  prove every blocked in tests {
    blocked.blocks.any(one => grouped.has(one.row_key)) == is_in_group(blocked.test, blocks, all)
  }

  prove every blocked in tests {
    any block in blocks { block.test == blocked.test }
  }

  prove every block in blocks {
    any blocked in tests { block.test == blocked.test }
  }

  tests
    .filter(
      blocked => blocked.status != :passed
        and not blocked.blocks.any(one => grouped.has(one.row_key))
    )
    .sorted_by(blocked => (blocked.test.name[..], blocked.test.repeat))
}

// Whether the candidate has the test under one of its names, and passes it under each that it has.
pub spec fn has_passed(test: TestId, blocks: [Block], all: [Row]) -> Bool {
  has_status(test, :passed, blocks, all)
    and not has_status(test, :skipped, blocks, all)
    and not has_status(test, :flaky, blocks, all)
    and not has_status(test, :failed, blocks, all)
}

spec fn has_status(test: TestId, status: Status, blocks: [Block], all: [Row]) -> Bool {
  any block in blocks {
    block.test == test and any row in all { row.pair.is_now(status) and goes_by(row, block.id) }
  }
}

// A guess gives a test no other name, or deleting it would do whenever a similar one was added.
pub spec fn goes_by(row: Row, id: TestId) -> Bool {
  row.pair.after?.id == id or (row.pair.tie == :confirmed and row.pair.before?.id == id)
}

pub spec fn is_in_group(test: TestId, blocks: [Block], all: [Row]) -> Bool {
  any block in blocks {
    block.test == test and any row in all {
      row.cause is not none and (row.old_key == block.row_key or row.new_key == block.row_key)
    }
  }
}

fn statuses_in(all: [Row]) -> Set<(TestId, Status)> {
  claim every id: TestId {
    every status: Status {
      result.has((id, status)) == any row in all { row.pair.is_now(status) and goes_by(row, id) }
    }
  }

  var found = Set<(TestId, Status)>()
  for at, row in all {
    invariant every id: TestId {
      every status: Status {
        found.has((id, status))
          == any done in all[..at] { done.pair.is_now(status) and goes_by(done, id) }
      }
    }

    after = row.pair.after else continue
    found.add((after.id, after.status))
    if row.pair.tie == :confirmed and row.pair.before is some(before) {
      found.add((before.id, after.status))
    }
  }

  found
}

fn worst_status(own: [Block], found: Set<(TestId, Status)>) -> Status? {
  [Status.failed, :flaky, :skipped, :passed].first_where(
    status => own.any(block => found.has((block.id, status)))
  )
}

fn keys_of(all: [Row]) -> Set<RowKey> {
  claim every row_key: RowKey {
    result.has(row_key) == any row in all { row.old_key == row_key or row.new_key == row_key }
  }

  Set.of(all.map(row => row.old_key) + all.map(row => row.new_key))
}

// Deciding about a test again also ends its blocks under other names, unless another test on the
// desk has that name.
pub fn leftovers(blocks: [Block], chosen: [Row], all: [Row]) -> List<Block> {
  claim every block in result { is_in_group(block.test, blocks, chosen) }

  own_keys = keys_of(chosen.filter(row => row.cause is not none))
  tests = Set.of(blocks.filter(block => own_keys.has(block.row_key)).map(block => block.test))
  if tests.is_empty() { return [] }
  used_keys = keys_of(all)
  others = all.filter(row => not own_keys.has(row.new_key))
  used_ids = Set.of(others.filter_map(row => row.pair.after?.id))
  blocks.filter(
    block => tests.has(block.test)
      and not used_keys.has(block.row_key)
      and not used_ids.has(block.id)
  )
}
