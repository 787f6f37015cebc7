// All that the tester has done with a comparison. It's one value, to be saved and undone as a
// whole.
import json { Json }
import ./confirmations { Occasions }
import ./decisions { Decisions }
import ./dismissals { Dismissals }
import ./groups { Grouping }
import ./masks { Mask }
import ./pairs { Answers }
import ./rows { Row }
import ./verdict { Unseen, judge }

pub data Review {
  masks: List<Mask> = masks.usual,
  answers: Answers = Map(),
  occasions: Occasions = Occasions(),
  grouping: Grouping = Grouping(),
  decisions: Decisions = Decisions(),
  dismissals: Dismissals = Dismissals(),
}

// An earlier version didn't save which runs its dismissals were for.
pub Review is Json { removed = ["dismissed_lines"] }

// The review that the next release starts with, or none if she can't move on yet. `all` compares
// the runs on the desk, and `standing` has the answers that hold for them.
pub fn Review.after_shipping(self, standing: Answers, all: [Row], unseen: Unseen) -> Review? {
  claim (result is not none) == verdict.needs_no_answer(all, @decisions, unseen)
  claim if result is some(next) { identical(next, @for_next_release(standing, all)) }

  // No error becomes an old one, and no test drops out of sight, unless she has decided about it.
  claim if result is not none {
    every row in all {
      @decisions.about(row) is not none
        or (not row.pair.has_stopped() and row.has_only_known_errors())
    }
  }

  if not judge(all, @decisions, standing, unseen).open_points().is_empty() { return none }
  @for_next_release(standing, all)
}

fn Review.for_next_release(self, standing: Answers, all: [Row]) -> Review {
  claim result.masks == @masks
  claim identical(result.decisions, @decisions.for_next_release(standing, all))

  // No answer, group or dismissal is left.
  claim result.answers.is_empty()
  claim every row: Row { result.grouping.id_for(row) is :by_cause(_) }
  claim every fingerprint: Text {
    every line: Text { not result.dismissals.cover(fingerprint, line) }
  }

  Review { masks: @masks, decisions: @decisions.for_next_release(standing, all) }
}
