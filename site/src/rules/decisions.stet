// What the tester has decided. She decides for a group, but it's kept for each test, so a test that
// joins a tolerated group later isn't tolerated unseen.
import json { Json }
import ./rows { Row, RowKey, Sighting }

pub table Decision | label: Str {
  blocking         | "Blocking"
  tolerated        | "Tolerated"
}

data Mark { decision: Decision, seen: Sighting, note: Text }

pub type Decisions { marks: Map<RowKey, Mark> = Map() }
pub Decisions is Json

pub fn Decisions.new() -> Decisions {
  claim every row: Row { result.about(row) is none }

  Decisions {}
}

// A test that's marked blocking stays so for as long as it has any trouble, under either name. One
// that's tolerated has to be decided again if its trouble changes.
fn Decisions.mark_on(self, row: Row) -> read Mark? {
  if row.cause is none { return none }
  if @marks.get(row.old_key) is some(earlier) and earlier.decision == :blocking { return earlier }
  mark = try @marks.get(row.new_key)
  if mark.decision == :blocking or row.looks_like(mark.seen) { mark } else { none }
}

pub fn Decisions.about(self, row: Row) -> Decision? { @mark_on(row)?.decision }

pub fn Decisions.note_on(self, row: Row) -> Text { @mark_on(row)?.note else "" }

// The decision that all of these rows have, if they have the same one.
pub fn Decisions.shared_by(self, chosen: [Row]) -> Decision? {
  first = @about(try chosen.first())
  if chosen.all(row => @about(row) == first) { first } else { none }
}

pub fn Decisions.notes_on(self, chosen: [Row]) -> Text {
  Set.of(chosen.map(row => @note_on(row)).filter(note => not note.is_empty())).keys().join("; ")
}

// A decision of none makes the rows undecided again. A note goes with the decision that it
// explains.
pub fn Decisions.decide(edit self, chosen: [Row], decision: Decision?) {
  // No other test is decided along with these.
  claim every other: Row {
    if chosen.all(row => have_different_keys(row, other)) {
      @about(other) == (old self).about(other)
    }
  }

  // Nothing becomes tolerated in other runs, unless its name is unshared both here and there.
  claim every other: Row {
    if (old self).about(other) is none and @about(other) == :tolerated {
      any row in chosen {
        row.fingerprint == other.fingerprint or not (row.has_shared_name or other.has_shared_name)
      }
    }
  }

  for row in chosen {
    if decision is some(made) {
      note = if @about(row) == made { @note_on(row) } else { "" }
      mark = Mark { decision: made, seen: row.sighting(), note }
      @marks[row.old_key] = mark
      @marks[row.new_key] = mark
    } else {
      @marks.swap_remove(row.old_key)
      @marks.swap_remove(row.new_key)
    }
  }
}

spec fn have_different_keys(a: Row, b: Row) -> Bool {
  a.old_key != b.old_key
    and a.old_key != b.new_key
    and a.new_key != b.old_key
    and a.new_key != b.new_key
}

pub fn Decisions.explain(edit self, chosen: [Row], note: Str) {
  claim every other: Row { @about(other) == (old self).about(other) }

  for row in chosen {
    if edit @marks.get(row.old_key) is some(mark) { mark.note = note }
    if edit @marks.get(row.new_key) is some(mark) { mark.note = note }
  }
}
