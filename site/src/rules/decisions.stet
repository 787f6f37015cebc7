// What the tester has decided. She decides for a group, but it's kept for each test, so a test that
// joins a tolerated group later isn't tolerated unseen.
import json { Json }
import ./blocking { Block }
import ./occasions { Occasion, still_holds }
import ./pairs { Answers, Rename }
import ./results { TestId }
import ./rows { Row, RowKey, Sighting, have_different_keys }

pub table Decision | label: Str {
  blocking         | "Blocking"
  tolerated        | "Tolerated"
}

data Mark {
  decision: Decision,
  seen: Sighting,
  note: Text,
  // Its occasion, and the test that it was made for. The page's earlier versions didn't save these.
  fingerprint: Text? = none,
  was_shared: Bool = false,
  name: Text? = none,
  id: TestId? = none,
}

// A mark is saved with these two as fields of its own, which is how every version reads them.
fn Mark.occasion(self) -> Occasion? {
  Occasion { fingerprint: try @fingerprint, was_shared: @was_shared }
}

// A key isn't enough. It may come to stand for a namesake, and a renamed test's for another test
// that has stopped running.
fn Mark.is_surely_about(self, row: Row) -> Bool {
  if @name is some(name) and name != row.pair.name_in_trouble() { return false }
  still_holds(@occasion(), row.fingerprint, row.has_shared_name)
}

pub type Decisions { marks: Map<RowKey, Mark> = Map() }
pub Decisions is Json

pub fn Decisions.new() -> Decisions {
  claim every row: Row { result.about(row) is none and not result.excuses(row) }

  Decisions {}
}

// A test that's marked blocking stays so for as long as it has any trouble, under either name. One
// that's tolerated has to be decided again if its trouble changes, or if it may be another test
// now.
fn Decisions.mark_on(self, row: Row) -> read Mark? {
  if row.cause is none { return none }
  if @marks.get(row.old_key) is some(earlier) and earlier.decision == :blocking { return earlier }
  mark = try @marks.get(row.new_key)
  if mark.decision == :blocking { return mark }
  if row.looks_like(mark.seen) and mark.is_surely_about(row) { mark } else { none }
}

pub fn Decisions.about(self, row: Row) -> Decision? { @mark_on(row)?.decision }

// Whether the row is tolerated, or would be if its former name weren't marked blocking.
pub spec fn Decisions.excuses(self, row: Row) -> Bool {
  row.cause is not none
    and @marks.get(row.new_key) is some(mark)
    and mark.decision == :tolerated
    and row.looks_like(mark.seen)
    and mark.is_surely_about(row)
}

// Whether the row's decision was made for the very runs that it's from.
pub spec fn Decisions.is_firsthand(self, row: Row) -> Bool {
  @marks.get(row.new_key) is some(mark) and mark.fingerprint == row.fingerprint
}

pub fn Decisions.note_on(self, row: Row) -> Text { @mark_on(row)?.note else "" }

// Each blocking mark, whether or not its test is in the runs.
pub fn Decisions.blocks(self, answers: Answers) -> List<Block> {
  // A test in trouble is blocking just when there's a block under one of its keys.
  claim every row: Row {
    (@about(row) == :blocking)
      == (row.cause is not none
        and any block in result { block.row_key == row.old_key or block.row_key == row.new_key })
  }

  @marks
    .filter((_, mark) => mark.decision == :blocking)
    .map((row_key, mark) => mark.block_at(row_key, answers))
}

// A key has a namesake's number in the release, and it's the one in the candidate that she saw. A
// renamed test's two names are two tests once she has rejected the rename.
fn Mark.block_at(self, row_key: RowKey, answers: Answers) -> Block {
  test = @id else @likely_id(row_key)
  id = if row_key.id.name == test.name { test } else { row_key.id }
  is_rejected = answers.get(Rename { from: id, to: test }) == false
    or answers.get(Rename { from: test, to: id }) == false
  Block { row_key, id, test: if is_rejected { id } else { test }, note: @note }
}

// An earlier version saved no id, but may have saved one name in both of a renamed test's marks.
fn Mark.likely_id(self, row_key: RowKey) -> TestId {
  if @name is some(name) and not @was_shared { TestId { name } } else { row_key.id }
}

pub fn Decisions.lift(edit self, lifted: [Block]) {
  // Only these blocks end, and nothing becomes tolerated.
  claim every row_key, mark in old @marks {
    @marks.get(row_key) == mark or any block in lifted { block.row_key == row_key }
  }

  claim every row: Row {
    if @excuses(row) { (old self).excuses(row) }
  }

  for block in lifted { @marks.swap_remove(block.row_key) }
}

// The decision that all of these rows have, if they have the same one.
pub fn Decisions.shared_by(self, chosen: [Row]) -> Decision? {
  first = @about(try chosen.first())
  if chosen.all(row => @about(row) == first) { first } else { none }
}

pub fn Decisions.blocking_among(self, chosen: [Row]) -> List<Row> {
  chosen.filter(row => @about(row) == :blocking)
}

pub fn Decisions.is_partly_blocking(self, chosen: [Row]) -> Bool {
  claim result
    == (chosen.any(row => @about(row) == :blocking) and chosen.any(row => @about(row) != :blocking))

  0 < @blocking_among(chosen).size < chosen.size
}

pub fn Decisions.notes_on(self, chosen: [Row]) -> Text {
  Set.of(chosen.map(row => @note_on(row)).filter(note => not note.is_empty())).keys().join("; ")
}

// A decision of none makes the rows undecided again. A note goes with the decision that it
// explains.
pub fn Decisions.decide(edit self, chosen: [Row], decision: Decision?) {
  // No other test is decided along with these.
  claim every other: Row {
    if chosen.all(row => have_different_keys(row, other)) {
      @about(other) == (old self).about(other)
    }
  }

  // No block ends unless it's on one of these.
  claim every row_key, mark in old @marks {
    mark.decision != :blocking or @marks.get(row_key) == mark or any row in chosen {
      (row_key == row.old_key or row_key == row.new_key)
        and (row.cause is none or (old self).about(row) == :blocking)
    }
  }

  // Each of these gets the decision, or loses the one that it had.
  claim if rows.have_own_keys(chosen) {
    every row in chosen { row.cause is none or @about(row) == decision }
  }

  // A blocking test blocks in any runs, under either of its keys, whatever its trouble is there.
  claim if decision == :blocking {
    every row in chosen {
      every later: Row {
        have_different_keys(row, later) or later.cause is none or @about(later) == :blocking
      }
    }
  }

  // It's followed into those runs by the name and number that she saw, and by its former name.
  claim every answers: Answers {
    if decision == :blocking and rows.have_own_keys(chosen) {
      every row in chosen {
        any block in @blocks(answers) { block.id == row.pair.id() and block.test == block.id }
      }
    }
  }

  // No other name gets a block, and no other test's pass can meet one.
  claim every answers: Answers {
    every block in @blocks(answers) {
      (old self).blocks(answers).has(block) or any row in chosen {
        (block.id == row.pair.id() or block.id == row.old_key.id)
          and (block.test == row.pair.id() or block.test == block.id)
      }
    }
  }

  // A tolerated one stays so in any runs just if it's the same test, in the same trouble.
  claim if decision == :tolerated and rows.have_own_keys(chosen) {
    every row in chosen {
      every later: Row {
        if later.old_key == row.old_key and later.new_key == row.new_key and row.cause is not none {
          (@about(later) == :tolerated) == is_same_trouble(row, later)
        }
      }
    }
  }

  // Nothing else becomes tolerated, under any key.
  claim every other: Row {
    if @excuses(other) and not (old self).excuses(other) {
      decision == :tolerated and any row in chosen { is_same_trouble(row, other) }
    }
  }

  // Nothing becomes tolerated in other runs, unless its name is unshared both here and there.
  claim every other: Row {
    if (old self).about(other) is none and @about(other) == :tolerated {
      any row in chosen {
        row.fingerprint == other.fingerprint or not (row.has_shared_name or other.has_shared_name)
      }
    }
  }

  for at, row in chosen {
    invariant every row_key, kept in @marks {
      (old @marks).get(row_key) == kept or any one in chosen {
        kept.records(one, decision)
          and (row_key == one.new_key or (decision == :blocking and row_key == one.old_key))
      }
    }

    invariant every row_key, mark in old @marks {
      @marks.get(row_key) == mark
        or any one in chosen { row_key == one.old_key or row_key == one.new_key }
    }

    invariant if rows.have_own_keys(chosen) {
      every done in 0..at { @has_filed(chosen[done], decision) }
    }

    invariant if decision == :blocking {
      every done in chosen[..at] {
        @marks.get(done.old_key)?.decision == decision
          and @marks.get(done.new_key)?.decision == decision
      }
    }

    @decide_one(row, decision)
  }
}

fn Decisions.decide_one(edit self, row: Row, decision: Decision?) {
  claim @has_filed(row, decision)
  claim every other: RowKey {
    other == row.old_key or other == row.new_key or @marks.get(other) == (old @marks).get(other)
  }

  made = decision else {
    @marks.swap_remove(row.old_key)
    @marks.swap_remove(row.new_key)
    return
  }

  mark = Mark {
    decision: made,
    seen: row.sighting(),
    note: if @about(row) == made { @note_on(row) } else { "" },
    fingerprint: row.fingerprint,
    was_shared: row.has_shared_name,
    name: row.pair.name_in_trouble(),
    id: row.pair.id(),
  }

  // A renamed test's former name may come back as another test, which she hasn't seen fail.
  if made == :blocking { @marks[row.old_key] = mark } else { @marks.swap_remove(row.old_key) }
  @marks[row.new_key] = mark
}

spec fn Decisions.has_filed(self, row: Row, decision: Decision?) -> Bool {
  (former, latest) = (@marks.get(row.old_key), @marks.get(row.new_key))
  mark = latest else return decision is none and former is none
  mark.records(row, decision)
    and if decision == :blocking or row.old_key == row.new_key {
      former == mark
    } else {
      former is none
    }
}

spec fn Mark.records(self, row: Row, decision: Decision?) -> Bool {
  decision == @decision
    and @seen == row.sighting()
    and @fingerprint == row.fingerprint
    and @was_shared == row.has_shared_name
    and @name == row.pair.name_in_trouble()
    and @id == row.pair.id()
}

// Whether `later` shows the tester nothing that she didn't see in `seen`. It's worded by the
// results themselves, and uses none of the code that matches a mark to a row.
pub spec fn is_same_trouble(seen: Row, later: Row) -> Bool {
  is_same_result = if later.pair.fails_now() {
    seen.pair.after?.id.name == later.pair.after?.id.name and every failure in later.failures {
      any earlier in seen.failures {
        earlier.kind == failure.kind or earlier.message.text == failure.message.text
      }
    }
  } else {
    seen.pair.before?.id.name == later.pair.before?.id.name and seen.cause == later.cause
  }

  is_same_result
    and seen.category == later.category
    and seen.new_key == later.new_key
    and (seen.fingerprint == later.fingerprint
      or not (seen.has_shared_name or later.has_shared_name))
}

pub fn Decisions.explain(edit self, chosen: [Row], note: Str) {
  claim every other: Row { @about(other) == (old self).about(other) }
  claim every other: Row { @excuses(other) == (old self).excuses(other) }

  for row in chosen {
    if edit @marks.get(row.old_key) is some(mark) { mark.note = note }
    if edit @marks.get(row.new_key) is some(mark) { mark.note = note }
  }
}

// What's left once the candidate in `all` has shipped. Her answers go then, so each block has to
// record what they said of its test.
pub fn Decisions.for_next_release(self, answers: Answers, all: [Row]) -> Decisions {
  // Nothing is tolerated, in any runs.
  claim every row: Row { not result.excuses(row) and result.about(row) != :tolerated }

  // Each name and number that had a block still has one, and hasn't become another test's name.
  claim every block in @blocks(answers) {
    any kept in result.blocks(Map()) {
      kept.id == block.id and (kept.test == block.test or kept.test == kept.id)
    }
  }

  // No test that's shown as blocking can carry over as an old failure, or be skipped unseen.
  claim every row in all {
    if @about(row) == :blocking and row.pair.after is some(shipped) {
      any block in result.blocks(Map()) { block.id == shipped.id }
    }
  }

  var next = Decisions()
  blocks = @blocks(answers)
  for at, block in blocks {
    invariant next.has_only_carried_blocks()
    invariant every done in blocks[..at] { next.has_carried(done) }

    // Two blocks on one name and number become one, which a pass under no other name can meet.
    is_second = next.marks.swap_remove(RowKey { id: block.id }) is not none
    next.carry(@marks[block.row_key], block.id, if is_second { block.id } else { block.test })
  }

  confirmed = all.filter(row => row.pair.tie == :confirmed).filter_map(row => row.pair.rename())
  new_names = Map.of(confirmed, rename => (rename.from, rename.to))
  for block in blocks {
    invariant next.has_only_carried_blocks()
    invariant every done in blocks { next.has_carried(done) }

    if new_names.get(block.id) is some(id) { next.carry(@marks[block.row_key], id, block.test) }
  }

  // A group may also show a block through a guessed rename, or on another namesake.
  for at, row in all {
    invariant next.has_only_carried_blocks()
    invariant every done in blocks { next.has_carried(done) }
    invariant every done in all[..at] {
      if @about(done) == :blocking and done.pair.after is some(shipped) {
        next.marks.has(RowKey { id: shipped.id })
      }
    }

    id = row.pair.after?.id else continue
    if @mark_on(row) is some(mark) and mark.decision == :blocking { next.carry(mark, id, id) }
  }

  prove every row_key, _ in next.marks {
    any block in next.blocks(Map()) { block.id == row_key.id }
  }

  next
}

// Files a block under the key that `id` has once the candidate is the last release, unless there's
// one there. `test` is the test that `id` is a name of, which can't be a namesake.
fn Decisions.carry(edit self, mark: Mark, id: TestId, test: TestId) {
  if @marks.has(RowKey { id }) { return }
  @marks[RowKey { id }] = Mark { ..mark, id: if test.name == id.name { id } else { test } }
}

spec fn Decisions.has_only_carried_blocks(self) -> Bool {
  every row_key, mark in @marks {
    mark.decision == :blocking
      and mark.id is some(test)
      and (test == row_key.id or test.name != row_key.id.name)
  }
}

spec fn Decisions.has_carried(self, block: Block) -> Bool {
  @marks.get(RowKey { id: block.id }) is some(mark)
    and (mark.id == block.test or mark.id == block.id)
}

// An earlier version of the page didn't save which test it was that she tolerated.
fn Mark.is_old(self) -> Bool { @decision == :tolerated and @name is none }

pub fn Decisions.has_old_marks(self) -> Bool { @marks.any((_, mark) => mark.is_old()) }

// The rows on the desk are the only witness of what an old mark was for, so one that covers none of
// them lapses. So does one from other runs that may be a renamed test's, since those versions filed
// a copy under the former name.
pub fn Decisions.complete_old_marks(edit self, all: [Row]) {
  claim not @has_old_marks()
  claim every row: Row {
    if @excuses(row) { (old self).excuses(row) }
  }

  claim every row: Row {
    (@about(row) == :blocking) == ((old self).about(row) == :blocking)
  }

  maybe_copied = @seen_under_new_names(all)
  for row in all {
    if @about(row) == :tolerated and edit @marks.get(row.new_key) is some(mark) {
      is_doubtful = row.pair.tie == :same_name
        and mark.fingerprint != row.fingerprint
        and maybe_copied.has(mark.seen)
      if not is_doubtful { mark.name = row.pair.name_in_trouble() }
    }
  }

  @marks.retain((_, mark) => not mark.is_old())
}

fn Decisions.seen_under_new_names(self, all: [Row]) -> Set<Sighting> {
  released = Set.of(all.filter(row => row.pair.before is not none).map(row => row.old_key))
  var found = Set<Sighting>()
  for row_key, mark in @marks {
    if not released.has(row_key) { found.add(mark.seen) }
  }

  found
}

// Each way in which decisions can change. The rows may be of any runs, and differ at every step.
pub type Step =
  | decide(List<Row>, Decision?)
  | explain(List<Row>, Text)
  | lift(List<Block>)
  | open_page(List<Row>)
  | move_on(Answers, List<Row>)

// The page never calls this. It states the rule for a whole session at the desk.
pub fn after_session(steps: [Step]) -> Decisions {
  // A tolerated test is one that the tester tolerated, in the trouble that it has now.
  claim every row: Row {
    if result.about(row) == :tolerated {
      any step in steps { step.tolerates(row) }
    }
  }

  var decided = Decisions()
  for at, step in steps {
    invariant every row: Row {
      if decided.excuses(row) {
        any done in steps[..at] { done.tolerates(row) }
      }
    }

    match step {
      :decide(chosen, decision) => decided.decide(chosen, decision)
      :explain(chosen, note) => decided.explain(chosen, note)
      :lift(lifted) => decided.lift(lifted)
      :open_page(all) => decided.complete_old_marks(all)
      :move_on(answers, all) => decided = decided.for_next_release(answers, all)
    }
  }

  decided
}

pub spec fn Step.tolerates(self, row: Row) -> Bool {
  self is :decide(chosen, some(:tolerated)) and any seen in chosen { is_same_trouble(seen, row) }
}
