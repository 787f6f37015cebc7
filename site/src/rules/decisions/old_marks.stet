// The marks that the page's earlier versions saved, which say less about their tests.
part of decisions

// An earlier version saved no id, but may have saved one name in both of a renamed test's marks.
fn Mark.likely_id(self, row_key: RowKey) -> TestId {
  if @name is some(name) and not @was_shared { TestId { name } } else { row_key.id }
}

// An earlier version of the page didn't save which test it was that she tolerated.
fn Mark.is_old(self) -> Bool { @decision == :tolerated and @name is none }

pub fn Decisions.has_old_marks(self) -> Bool { @marks.any((_, mark) => mark.is_old()) }

// The rows on the desk are the only witness of what an old mark was for, so one that covers none of
// them lapses. So does one from other runs that may be a renamed test's, since those versions filed
// a copy under the former name.
pub fn Decisions.complete_old_marks(edit self, all: [Row]) {
  claim not @has_old_marks()
  claim every row: Row {
    if @excuses(row) { (old self).excuses(row) }
  }

  claim every row: Row {
    (@about(row) == :blocking) == ((old self).about(row) == :blocking)
  }

  maybe_copied = @seen_under_new_names(all)
  for row in all {
    if @about(row) == :tolerated and edit @marks.get(row.new_key) is some(mark) {
      is_doubtful = row.pair.tie == :same_name
        and mark.fingerprint != row.fingerprint
        and maybe_copied.has(mark.seen)
      if not is_doubtful { mark.name = row.pair.name_in_trouble() }
    }
  }

  @marks.retain((_, mark) => not mark.is_old())
}

fn Decisions.seen_under_new_names(self, all: [Row]) -> Set<Sighting> {
  released = Set.of(all.filter(row => row.pair.before is not none).map(row => row.old_key))
  var found = Set<Sighting>()
  for row_key, mark in @marks {
    if not released.has(row_key) { found.add(mark.seen) }
  }

  found
}
