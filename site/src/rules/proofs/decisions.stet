// What the claims about decisions are worded in. None of this runs.
part of decisions

// Whether the row is tolerated, or would be if its former name weren't marked blocking.
pub spec fn Decisions.excuses(self, row: Row) -> Bool {
  row.cause is not none
    and @marks.get(row.new_key) is some(mark)
    and mark.decision == :tolerated
    and row.looks_like(mark.seen)
    and mark.is_surely_about(row)
}

// Whether the row's decision was made for the very runs that it's from.
pub spec fn Decisions.is_firsthand(self, row: Row) -> Bool {
  @marks.get(row.new_key) is some(mark) and mark.fingerprint == row.fingerprint
}

spec fn Decisions.has_filed(self, row: Row, decision: Decision?) -> Bool {
  (former, latest) = (@marks.get(row.old_key), @marks.get(row.new_key))
  mark = latest else return decision is none and former is none
  mark.records(row, decision)
    and if decision == :blocking or row.old_key == row.new_key {
      former == mark
    } else {
      former is none
    }
}

spec fn Mark.records(self, row: Row, decision: Decision?) -> Bool {
  decision == @decision
    and @seen == row.sighting()
    and @fingerprint == row.fingerprint
    and @was_shared == row.has_shared_name
    and @name == row.pair.name_in_trouble()
    and @id == row.pair.id()
}

// Whether `later` shows the tester nothing that she didn't see in `seen`. It's worded by the
// results themselves, and uses none of the code that matches a mark to a row.
pub spec fn is_same_trouble(seen: Row, later: Row) -> Bool {
  is_same_result = if later.pair.fails_now() {
    seen.pair.after?.id.name == later.pair.after?.id.name and every failure in later.failures {
      any earlier in seen.failures {
        earlier.kind == failure.kind or earlier.message.text == failure.message.text
      }
    }
  } else {
    seen.pair.before?.id.name == later.pair.before?.id.name and seen.cause == later.cause
  }

  is_same_result
    and seen.category == later.category
    and seen.new_key == later.new_key
    and (seen.fingerprint == later.fingerprint
      or not (seen.has_shared_name or later.has_shared_name))
}
