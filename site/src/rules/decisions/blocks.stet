// The marks that are blocking, which outlast their tests' trouble.
part of decisions

// Each blocking mark, whether or not its test is in the runs.
pub fn Decisions.blocks(self, answers: Answers) -> List<Block> {
  // A test in trouble is blocking just when there's a block under one of its keys.
  claim every row: Row {
    (@about(row) == :blocking)
      == (row.cause is not none
        and any block in result { block.row_key == row.old_key or block.row_key == row.new_key })
  }

  @marks
    .filter((_, mark) => mark.decision == :blocking)
    .map((row_key, mark) => mark.block_at(row_key, answers))
}

// A key has a namesake's number in the release, and it's the one in the candidate that she saw. A
// renamed test's two names are two tests once she has rejected the rename.
fn Mark.block_at(self, row_key: RowKey, answers: Answers) -> Block {
  test = @id else @likely_id(row_key)
  id = if row_key.id.name == test.name { test } else { row_key.id }
  is_rejected = answers.get(Rename { from: id, to: test }) == false
    or answers.get(Rename { from: test, to: id }) == false
  Block { row_key, id, test: if is_rejected { id } else { test }, note: @note }
}

pub fn Decisions.lift(edit self, lifted: [Block]) {
  // Only these blocks end, and nothing becomes tolerated.
  claim every row_key, mark in old @marks {
    @marks.get(row_key) == mark or any block in lifted { block.row_key == row_key }
  }

  claim every row: Row {
    if @excuses(row) { (old self).excuses(row) }
  }

  for block in lifted { @marks.swap_remove(block.row_key) }
}

pub fn Decisions.blocking_among(self, chosen: [Row]) -> List<Row> {
  chosen.filter(row => @about(row) == :blocking)
}

pub fn Decisions.is_partly_blocking(self, chosen: [Row]) -> Bool {
  claim result
    == (chosen.any(row => @about(row) == :blocking) and chosen.any(row => @about(row) != :blocking))

  0 < @blocking_among(chosen).size < chosen.size
}
