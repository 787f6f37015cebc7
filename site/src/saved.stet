// What's kept in the browser, and the history that Undo goes back through.
import json { Json }
import storage
import extra/undo
import ./rules/review { Review }
import ./runs { Runs }

// Runs can be too large for a slot. Each part is a record of its own, so that a decision doesn't
// write the runs again.
type Part = pasted(Runs) | work(Review)
Part is Json

var history = undo.History<Review>.new(max_steps: 100)

// Undo mustn't erase what was done in another tab.
live parts = storage.records<Part>("desk", on.outside_change: @history.clear())

pub live is_loading = @parts.is_loading

pub live pasted: Runs = if @parts.all.get("runs") is some(:pasted(kept)) {
  kept
} else {
  runs.example
}

pub live work: Review = if @parts.all.get("review") is some(:work(kept)) { kept } else { Review {} }

pub live can_undo = @history.can_undo()
pub live can_redo = @history.can_redo()

pub fn change_runs(edited: Runs) {
  if edited == @pasted { return }
  @parts.set("runs", :pasted(edited))
  @history.clear()
}

pub fn start_over(fresh: Runs) {
  @parts.set("review", :work(Review {}))
  @parts.set("runs", :pasted(fresh))
  @history.clear()
}

// Makes a change to the review, as one step for Undo, or as more of the latest step.
pub fn revise(change: fn(edit Review), continues_step: Bool = false) {
  var revised = @work
  change(edit revised)
  if revised == @work { return }
  if not continues_step { @history.record(@work) }
  @parts.set("review", :work(revised))
}

pub fn step_back() {
  var revised = @work
  if @history.undo(edit revised) { @parts.set("review", :work(revised)) }
}

pub fn step_forward() {
  var revised = @work
  if @history.redo(edit revised) { @parts.set("review", :work(revised)) }
}
