// The page's state. Only the pasted runs and the tester's review are kept, and the rest is derived.
import extra/undo
import ./formats/formats
import ./rules/decisions { Decision }
import ./rules/partners
import ./rules/review { Review }
import ./rules/rows { Row }
import ./rules/verdict { judge }
import ./runs { Runs }

pub var pasted: Runs = runs.example
var work = Review {}
var history = undo.History<Review>.new(max_steps: 100)

pub live masks = @work.masks
pub live answers = @work.answers
live grouping = @work.grouping
pub live decided = @work.decisions

pub live release = formats.read(@pasted.release.text)
pub live candidate = formats.read(@pasted.candidate.text)

pub live release_unread = @release.unread.filter(line => not @work.dismissed_lines.has(line.text))

pub live candidate_unread =
  @candidate.unread.filter(line => not @work.dismissed_lines.has(line.text))

pub live unread_count = @release_unread.size + @candidate_unread.size

live proposed = partners.propose(@release.results, @candidate.results, @answers)
pub live all_rows = rows.compare(@release.results, @candidate.results, @proposed, @answers, @masks)
pub live all_groups = @grouping.groups(@all_rows)
pub live judgement = judge(@all_rows, @decided, @unread_count)

pub live is_example = @pasted == runs.example

pub fn change_runs(edited: Runs) {
  if edited == @pasted { return }
  @pasted = edited
  @history.clear()
}

pub fn start_over(fresh: Runs) {
  @work = Review {}
  @pasted = fresh
  @history.clear()
}

pub live can_undo = @history.can_undo()
pub live can_redo = @history.can_redo()

pub fn step_back() { @history.undo(edit @work) }
pub fn step_forward() { @history.redo(edit @work) }

fn revise(change: fn(edit Review)) {
  var revised = @work
  change(edit revised)
  if revised == @work { return }
  @history.record(@work)
  @work = revised
}

pub fn decide(chosen: [Row], decision: Decision?) {
  revise(it => it.decisions.decide(chosen, decision))
}

pub fn explain(chosen: [Row], note: Str) { revise(it => it.decisions.explain(chosen, note.trim())) }

pub fn gather(chosen: [Row]) { revise(it => it.grouping.gather(chosen)) }
pub fn release_group(chosen: [Row]) { revise(it => it.grouping.release(chosen)) }

pub fn dismiss_unread() {
  texts = (@release_unread + @candidate_unread).map(line => line.text)
  revise(it => it.dismissed_lines.extend(texts))
}
