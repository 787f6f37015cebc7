// What the tester has decided. She decides for a group, but it's kept for each test, so a test that
// joins a tolerated group later isn't tolerated unseen.
import json { Json }
import ./blocking { Block }
import ./occasions { Occasion, still_holds }
import ./pairs { Answers, Rename }
import ./results { TestId }
import ./rows { Row, RowKey, Sighting, have_different_keys }

part decisions/notes, decisions/blocks, decisions/next_release, decisions/old_marks
part proofs/decisions

pub table Decision | label: Str {
  blocking         | "Blocking"
  tolerated        | "Tolerated"
}

data Mark {
  decision: Decision,
  seen: Sighting,
  note: Text,
  // Its occasion, and the test that it was made for. The page's earlier versions didn't save these.
  fingerprint: Text? = none,
  was_shared: Bool = false,
  name: Text? = none,
  id: TestId? = none,
}

// A mark is saved with these two as fields of its own, which is how every version reads them.
fn Mark.occasion(self) -> Occasion? {
  Occasion { fingerprint: try @fingerprint, was_shared: @was_shared }
}

// A key isn't enough. It may come to stand for a namesake, and a renamed test's for another test
// that has stopped running.
fn Mark.is_surely_about(self, row: Row) -> Bool {
  if @name is some(name) and name != row.pair.name_in_trouble() { return false }
  still_holds(@occasion(), row.fingerprint, row.has_shared_name)
}

pub type Decisions { marks: Map<RowKey, Mark> = Map() }
pub Decisions is Json

pub fn Decisions.new() -> Decisions {
  claim every row: Row { result.about(row) is none and not result.excuses(row) }

  Decisions {}
}

// A test that's marked blocking stays so for as long as it has any trouble, under either name. One
// that's tolerated has to be decided again if its trouble changes, or if it may be another test
// now.
fn Decisions.mark_on(self, row: Row) -> read Mark? {
  if row.cause is none { return none }
  if @marks.get(row.old_key) is some(earlier) and earlier.decision == :blocking { return earlier }
  mark = try @marks.get(row.new_key)
  if mark.decision == :blocking { return mark }
  if row.looks_like(mark.seen) and mark.is_surely_about(row) { mark } else { none }
}

pub fn Decisions.about(self, row: Row) -> Decision? { @mark_on(row)?.decision }

// The decision that all of these rows have, if they have the same one.
pub fn Decisions.shared_by(self, chosen: [Row]) -> Decision? {
  first = @about(try chosen.first())
  if chosen.all(row => @about(row) == first) { first } else { none }
}

// A decision of none makes the rows undecided again. A note goes with the decision that it
// explains.
pub fn Decisions.decide(edit self, chosen: [Row], decision: Decision?) {
  // No other test is decided along with these.
  claim every other: Row {
    if chosen.all(row => have_different_keys(row, other)) {
      @about(other) == (old self).about(other)
    }
  }

  // No block ends unless it's on one of these.
  claim every row_key, mark in old @marks {
    mark.decision != :blocking or @marks.get(row_key) == mark or any row in chosen {
      (row_key == row.old_key or row_key == row.new_key)
        and (row.cause is none or (old self).about(row) == :blocking)
    }
  }

  // Each of these gets the decision, or loses the one that it had.
  claim if rows.have_own_keys(chosen) {
    every row in chosen { row.cause is none or @about(row) == decision }
  }

  // A blocking test blocks in any runs, under either of its keys, whatever its trouble is there.
  claim if decision == :blocking {
    every row in chosen {
      every later: Row {
        have_different_keys(row, later) or later.cause is none or @about(later) == :blocking
      }
    }
  }

  // It's followed into those runs by the name and number that she saw, and by its former name.
  claim every answers: Answers {
    if decision == :blocking and rows.have_own_keys(chosen) {
      every row in chosen {
        any block in @blocks(answers) { block.id == row.pair.id() and block.test == block.id }
      }
    }
  }

  // No other name gets a block, and no other test's pass can meet one.
  claim every answers: Answers {
    every block in @blocks(answers) {
      (old self).blocks(answers).has(block) or any row in chosen {
        (block.id == row.pair.id() or block.id == row.old_key.id)
          and (block.test == row.pair.id() or block.test == block.id)
      }
    }
  }

  // A tolerated one stays so in any runs just if it's the same test, in the same trouble.
  claim if decision == :tolerated and rows.have_own_keys(chosen) {
    every row in chosen {
      every later: Row {
        if later.old_key == row.old_key and later.new_key == row.new_key and row.cause is not none {
          (@about(later) == :tolerated) == is_same_trouble(row, later)
        }
      }
    }
  }

  // Nothing else becomes tolerated, under any key. So nothing does in other runs, unless its name
  // is unshared both here and there.
  claim every other: Row {
    if @excuses(other) and not (old self).excuses(other) {
      decision == :tolerated and any row in chosen { is_same_trouble(row, other) }
    }
  }

  for at, row in chosen {
    invariant every row_key, kept in @marks {
      (old @marks).get(row_key) == kept or any one in chosen {
        kept.records(one, decision)
          and (row_key == one.new_key or (decision == :blocking and row_key == one.old_key))
      }
    }

    invariant every row_key, mark in old @marks {
      @marks.get(row_key) == mark
        or any one in chosen { row_key == one.old_key or row_key == one.new_key }
    }

    invariant if rows.have_own_keys(chosen) {
      every done in 0..at { @has_filed(chosen[done], decision) }
    }

    invariant if decision == :blocking {
      every done in chosen[..at] {
        @marks.get(done.old_key)?.decision == decision
          and @marks.get(done.new_key)?.decision == decision
      }
    }

    @decide_one(row, decision)
  }
}

fn Decisions.decide_one(edit self, row: Row, decision: Decision?) {
  claim @has_filed(row, decision)
  claim every other: RowKey {
    other == row.old_key or other == row.new_key or @marks.get(other) == (old @marks).get(other)
  }

  made = decision else {
    @marks.swap_remove(row.old_key)
    @marks.swap_remove(row.new_key)
    return
  }

  mark = Mark {
    decision: made,
    seen: row.sighting(),
    note: if @about(row) == made { @note_on(row) } else { "" },
    fingerprint: row.fingerprint,
    was_shared: row.has_shared_name,
    name: row.pair.name_in_trouble(),
    id: row.pair.id(),
  }

  // A renamed test's former name may come back as another test, which she hasn't seen fail.
  if made == :blocking { @marks[row.old_key] = mark } else { @marks.swap_remove(row.old_key) }
  @marks[row.new_key] = mark
}
