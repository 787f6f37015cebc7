// All that the tester has done with a comparison. It's one value, to be saved and undone as a
// whole.
import json { Json }
import ./confirmations { Occasions }
import ./decisions { Decisions }
import ./dismissals { Dismissals }
import ./groups { Grouping }
import ./masks { Mask }
import ./pairs { Answers }

pub data Review {
  masks: List<Mask> = masks.usual,
  answers: Answers = Map(),
  occasions: Occasions = Occasions(),
  grouping: Grouping = Grouping(),
  decisions: Decisions = Decisions(),
  dismissals: Dismissals = Dismissals(),
}

// An earlier version didn't save which runs its dismissals were for.
pub Review is Json { removed = ["dismissed_lines"] }
