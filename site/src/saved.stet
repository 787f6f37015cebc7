// What's kept in the browser, and the history that Undo goes back through.
import json { Json }
import storage
import extra/undo
import widgets/toasts
import ./rules/review { Review }
import ./runs { Runs }

// Runs can be too large for a slot. Each part is a record of its own, so that a decision doesn't
// write the runs again.
type Part = pasted(Runs) | work(Review)
Part is Json { is_saved = true }

var history = undo.History<Review>.new(max_steps: 100)

// Undo mustn't erase what was done in another tab.
live parts = storage.records<Part>("desk", on.outside_change: @history.clear())

pub live is_loading = @parts.is_loading

pub live pasted: Runs = if @parts.all.get("runs") is some(:pasted(kept)) {
  kept
} else {
  runs.example
}

pub live work: Review = if @parts.all.get("review") is some(:work(kept)) { kept } else { Review {} }

// A browser that allows no storage refuses every read, so discarding has to get past that too.
var ignores_refusal = false
live is_storage_refused = @parts.is_unavailable and not @ignores_refusal

task heed_next_refusal {
  run while not @parts.is_unavailable

  @ignores_refusal = false
}

pub live are_runs_unreadable =
  @is_storage_refused or @parts.unreadable.has("runs") or @parts.all.get("runs") is some(:work(_))

pub live is_review_unreadable = @is_storage_refused
  or @parts.unreadable.has("review")
  or @parts.all.get("review") is some(:pasted(_))

pub live has_unreadable = @are_runs_unreadable or @is_review_unreadable

pub live can_undo = @history.can_undo()
pub live can_redo = @history.can_redo()

// Only `discard_unreadable` saves without going through this.
fn keep(take part: Part) {
  match part {
    :pasted(_) => if not @are_runs_unreadable { @parts.set("runs", part) }
    :work(_) => if not @is_review_unreadable { @parts.set("review", part) }
  }
}

// The runs are left empty, since pasting over the example would start a blank review.
pub fn discard_unreadable() {
  if @are_runs_unreadable { @parts.set("runs", :pasted(Runs {})) }
  if @is_review_unreadable { @parts.set("review", :work(Review {})) }
  @ignores_refusal = @parts.is_unavailable
  @history.clear()
}

pub fn change_runs(edited: Runs) {
  if edited == @pasted { return }
  keep(:pasted(edited))
  @history.clear()
}

pub fn start_over(fresh: Runs, review: Review = Review {}) {
  keep(:work(review))
  keep(:pasted(fresh))
  @history.clear()
}

// Makes a change to the review, as one step for Undo, or as more of the latest step.
pub fn revise(change: fn(edit Review), continues_step: Bool = false) {
  if @has_unreadable {
    toasts.show("Nothing can be changed while what was saved can't be read.", kind: :warning)
    return
  }

  var revised = @work
  change(edit revised)
  if revised == @work { return }
  if not continues_step { @history.record(@work) }
  keep(:work(revised))
}

pub fn step_back() {
  var revised = @work
  if @history.undo(edit revised) { keep(:work(revised)) }
}

pub fn step_forward() {
  var revised = @work
  if @history.redo(edit revised) { keep(:work(revised)) }
}
