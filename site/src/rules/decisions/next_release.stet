// The blocks that are carried into the next release.
part of decisions

// What's left once the candidate in `all` has shipped. Her answers go then, so each block has to
// record what they said of its test.
pub fn Decisions.for_next_release(self, answers: Answers, all: [Row]) -> Decisions {
  // Nothing is tolerated, in any runs.
  claim every row: Row { not result.excuses(row) and result.about(row) != :tolerated }

  // Each name and number that had a block still has one, and hasn't become another test's name.
  claim every block in @blocks(answers) {
    any kept in result.blocks(Map()) {
      kept.id == block.id and (kept.test == block.test or kept.test == kept.id)
    }
  }

  // No test that's shown as blocking can carry over as an old failure, or be skipped unseen.
  claim every row in all {
    if @about(row) == :blocking and row.pair.after is some(shipped) {
      any block in result.blocks(Map()) { block.id == shipped.id }
    }
  }

  var next = Decisions()
  blocks = @blocks(answers)
  for at, block in blocks {
    invariant next.has_only_carried_blocks()
    invariant every done in blocks[..at] { next.has_carried(done) }

    // Two blocks on one name and number become one, which a pass under no other name can meet.
    is_second = next.marks.swap_remove(RowKey { id: block.id }) is not none
    next.carry(@marks[block.row_key], block.id, if is_second { block.id } else { block.test })
  }

  confirmed = all.filter(row => row.pair.tie == :confirmed).filter_map(row => row.pair.rename())
  new_names = Map.of(confirmed, rename => (rename.from, rename.to))
  for block in blocks {
    invariant next.has_only_carried_blocks()
    invariant every done in blocks { next.has_carried(done) }

    if new_names.get(block.id) is some(id) { next.carry(@marks[block.row_key], id, block.test) }
  }

  // A group may also show a block through a guessed rename, or on another namesake.
  for at, row in all {
    invariant next.has_only_carried_blocks()
    invariant every done in blocks { next.has_carried(done) }
    invariant every done in all[..at] {
      if @about(done) == :blocking and done.pair.after is some(shipped) {
        next.marks.has(RowKey { id: shipped.id })
      }
    }

    id = row.pair.after?.id else continue
    if @mark_on(row) is some(mark) and mark.decision == :blocking { next.carry(mark, id, id) }
  }

  prove every row_key, _ in next.marks {
    any block in next.blocks(Map()) { block.id == row_key.id }
  }

  next
}

// Files a block under the key that `id` has once the candidate is the last release, unless there's
// one there. `test` is the test that `id` is a name of, which can't be a namesake.
fn Decisions.carry(edit self, mark: Mark, id: TestId, test: TestId) {
  if @marks.has(RowKey { id }) { return }
  @marks[RowKey { id }] = Mark { ..mark, id: if test.name == id.name { id } else { test } }
}

spec fn Decisions.has_only_carried_blocks(self) -> Bool {
  every row_key, mark in @marks {
    mark.decision == :blocking
      and mark.id is some(test)
      and (test == row_key.id or test.name != row_key.id.name)
  }
}

spec fn Decisions.has_carried(self, block: Block) -> Bool {
  @marks.get(RowKey { id: block.id }) is some(mark)
    and (mark.id == block.test or mark.id == block.id)
}
