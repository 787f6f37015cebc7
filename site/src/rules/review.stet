// All that the tester has done with a comparison. It's one value, to be saved and undone as a
// whole.
import ./confirmations { Occasions }
import ./decisions { Decisions }
import ./groups { Grouping }
import ./masks { Mask }
import ./pairs { Answers }

pub data Review {
  masks: List<Mask> = masks.usual,
  answers: Answers = Map(),
  occasions: Occasions = Occasions(),
  grouping: Grouping = Grouping(),
  decisions: Decisions = Decisions(),
  dismissed_lines: Set<Text> = Set(),
}
