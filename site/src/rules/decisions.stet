// What the tester has decided. She decides for a group, but it's kept for each test, so a test that
// joins a tolerated group later isn't tolerated unseen.
import json { Json }
import ./rows { Row, RowKey, Sighting }

pub table Decision | label: Str {
  blocking         | "Blocking"
  tolerated        | "Tolerated"
}

data Mark {
  decision: Decision,
  seen: Sighting,
  note: Text,
  // The runs and the test that it was made for. The page's earlier versions didn't save these.
  fingerprint: Text? = none,
  was_shared: Bool = false,
  name: Text? = none,
}

// A key isn't enough. A renamed test's may come to stand for another that has stopped running, and
// in other runs, a shared name's may belong to any of its namesakes.
fn Mark.is_surely_about(self, row: Row) -> Bool {
  if @name is some(name) and name != row.pair.name_in_trouble() { return false }
  @fingerprint == row.fingerprint or not (@was_shared or row.has_shared_name)
}

pub type Decisions { marks: Map<RowKey, Mark> = Map() }
pub Decisions is Json

pub fn Decisions.new() -> Decisions {
  claim every row: Row { result.about(row) is none }

  Decisions {}
}

// A test that's marked blocking stays so for as long as it has any trouble, under either name. One
// that's tolerated has to be decided again if its trouble changes, or if it may be another test
// now.
fn Decisions.mark_on(self, row: Row) -> read Mark? {
  if row.cause is none { return none }
  if @marks.get(row.old_key) is some(earlier) and earlier.decision == :blocking { return earlier }
  mark = try @marks.get(row.new_key)
  if mark.decision == :blocking { return mark }
  if row.looks_like(mark.seen) and mark.is_surely_about(row) { mark } else { none }
}

pub fn Decisions.about(self, row: Row) -> Decision? { @mark_on(row)?.decision }

// Whether the row's decision was made for the very runs that it's from.
pub spec fn Decisions.is_firsthand(self, row: Row) -> Bool {
  @marks.get(row.new_key) is some(mark) and mark.fingerprint == row.fingerprint
}

pub fn Decisions.note_on(self, row: Row) -> Text { @mark_on(row)?.note else "" }

// The decision that all of these rows have, if they have the same one.
pub fn Decisions.shared_by(self, chosen: [Row]) -> Decision? {
  first = @about(try chosen.first())
  if chosen.all(row => @about(row) == first) { first } else { none }
}

pub fn Decisions.notes_on(self, chosen: [Row]) -> Text {
  Set.of(chosen.map(row => @note_on(row)).filter(note => not note.is_empty())).keys().join("; ")
}

// A decision of none makes the rows undecided again. A note goes with the decision that it
// explains.
pub fn Decisions.decide(edit self, chosen: [Row], decision: Decision?) {
  // No other test is decided along with these.
  claim every other: Row {
    if chosen.all(row => have_different_keys(row, other)) {
      @about(other) == (old self).about(other)
    }
  }

  // Nothing becomes tolerated in other runs, unless its name is unshared both here and there.
  claim every other: Row {
    if (old self).about(other) is none and @about(other) == :tolerated {
      any row in chosen {
        row.fingerprint == other.fingerprint or not (row.has_shared_name or other.has_shared_name)
      }
    }
  }

  for row in chosen {
    invariant every row_key, kept in @marks {
      (old @marks).get(row_key) == kept or any one in chosen {
        kept.fingerprint == one.fingerprint and kept.was_shared == one.has_shared_name
      }
    }

    if decision is some(made) {
      note = if @about(row) == made { @note_on(row) } else { "" }
      mark = Mark {
        decision: made,
        seen: row.sighting(),
        note,
        fingerprint: row.fingerprint,
        was_shared: row.has_shared_name,
        name: row.pair.name_in_trouble(),
      }

      // A renamed test's former name may come back as another test, which she hasn't seen fail.
      if made == :blocking { @marks[row.old_key] = mark } else { @marks.swap_remove(row.old_key) }
      @marks[row.new_key] = mark
    } else {
      @marks.swap_remove(row.old_key)
      @marks.swap_remove(row.new_key)
    }
  }
}

spec fn have_different_keys(a: Row, b: Row) -> Bool {
  a.old_key != b.old_key
    and a.old_key != b.new_key
    and a.new_key != b.old_key
    and a.new_key != b.new_key
}

pub fn Decisions.explain(edit self, chosen: [Row], note: Str) {
  claim every other: Row { @about(other) == (old self).about(other) }

  for row in chosen {
    if edit @marks.get(row.old_key) is some(mark) { mark.note = note }
    if edit @marks.get(row.new_key) is some(mark) { mark.note = note }
  }
}

// An earlier version of the page didn't save which test it was that she tolerated.
fn Mark.is_old(self) -> Bool { @decision == :tolerated and @name is none }

pub fn Decisions.has_old_marks(self) -> Bool { @marks.any((_, mark) => mark.is_old()) }

// The rows on the desk are the only witness of what an old mark was for, so one that covers none of
// them lapses. So does one from other runs that may be a renamed test's, since those versions filed
// a copy under the former name.
pub fn Decisions.complete_old_marks(edit self, all: [Row]) {
  maybe_copied = @seen_under_new_names(all)
  for row in all {
    if @about(row) == :tolerated and edit @marks.get(row.new_key) is some(mark) {
      is_doubtful = row.pair.tie == :same_name
        and mark.fingerprint != row.fingerprint
        and maybe_copied.has(mark.seen)
      if not is_doubtful { mark.name = row.pair.name_in_trouble() }
    }
  }

  @marks.retain((_, mark) => not mark.is_old())
}

fn Decisions.seen_under_new_names(self, all: [Row]) -> Set<Sighting> {
  released = Set.of(all.filter(row => row.pair.before is not none).map(row => row.old_key))
  var found = Set<Sighting>()
  for row_key, mark in @marks {
    if not released.has(row_key) { found.add(mark.seen) }
  }

  found
}
