// The page's state. Only the pasted runs and the tester's review are kept, and the rest is derived.
import ./formats/formats
import ./rules/partners
import ./rules/review { Review }
import ./rules/rows
import ./rules/verdict { judge }
import ./runs { Runs }

pub var pasted: Runs = runs.example
var work = Review {}

pub live masks = @work.masks
pub live answers = @work.answers
pub live decisions = @work.decisions

pub live release = formats.read(@pasted.release.text)
pub live candidate = formats.read(@pasted.candidate.text)

live proposed = partners.propose(@release.results, @candidate.results, @answers)
pub live all_rows = rows.compare(@release.results, @candidate.results, @proposed, @answers, @masks)
pub live judgement = judge(@all_rows, @decisions, @release.unread.size + @candidate.unread.size)
