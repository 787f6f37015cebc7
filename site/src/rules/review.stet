// All that the tester has done with a comparison. It's one value, to be saved and undone as a
// whole.
import json { Json }
import ./confirmations { Occasions }
import ./decisions { Decisions }
import ./dismissals { Dismissals }
import ./groups { Grouping }
import ./masks { Mask }
import ./pairs { Answers }
import ./rows { Row }

pub data Review {
  masks: List<Mask> = masks.usual,
  answers: Answers = Map(),
  occasions: Occasions = Occasions(),
  grouping: Grouping = Grouping(),
  decisions: Decisions = Decisions(),
  dismissals: Dismissals = Dismissals(),
}

// An earlier version didn't save which runs its dismissals were for.
pub Review is Json { removed = ["dismissed_lines"] }

// The review that the next release starts with. `all` compares the runs on the desk, and `standing`
// has the answers that hold for them.
pub fn Review.for_next_release(self, standing: Answers, all: [Row]) -> Review {
  claim result.masks == @masks
  claim identical(result.decisions, @decisions.for_next_release(standing, all))

  // No answer, group or dismissal is left.
  claim result.answers.is_empty()
  claim every row: Row { result.grouping.id_for(row) is :by_cause(_) }
  claim every fingerprint: Text {
    every line: Text { not result.dismissals.cover(fingerprint, line) }
  }

  Review { masks: @masks, decisions: @decisions.for_next_release(standing, all) }
}
