// The tester's note on why a test is blocking or tolerated.
part of decisions

pub fn Decisions.note_on(self, row: Row) -> Text { @mark_on(row)?.note else "" }

pub fn Decisions.notes_on(self, chosen: [Row]) -> Text {
  Set.of(chosen.map(row => @note_on(row)).filter(note => not note.is_empty())).keys().join("; ")
}

pub fn Decisions.explain(edit self, chosen: [Row], note: Str) {
  claim every other: Row { @about(other) == (old self).about(other) }
  claim every other: Row { @excuses(other) == (old self).excuses(other) }

  for row in chosen {
    if edit @marks.get(row.old_key) is some(mark) { mark.note = note }
    if edit @marks.get(row.new_key) is some(mark) { mark.note = note }
  }
}
