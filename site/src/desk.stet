// All that follows from the saved runs and review, and the changes that the tester can make.
import ./formats/reading { Unread }
import ./formats/whole_run
import ./rules/blocking { BlockedTest }
import ./rules/comparison
import ./rules/confirmations { Setting }
import ./rules/decisions { Decision }
import ./rules/groups { Vocabulary }
import ./rules/masks { Mask }
import ./rules/pairs { Rename }
import ./rules/results
import ./rules/rows { Category, Row }
import ./rules/verdict { Unseen, judge }
import ./runs { Runs }
import ./saved { revise }

pub live enabled_masks = saved.work.masks
live given_answers = saved.work.answers
live occasions = saved.work.occasions
live grouping = saved.work.grouping
pub live decided = saved.work.decisions

pub live release = whole_run.read(saved.pasted.release.rounds)
pub live candidate = whole_run.read(saved.pasted.candidate.rounds)

live fingerprint = saved.pasted.fingerprint()

pub fn is_dismissed(line: Unread) -> Bool { saved.work.dismissals.cover(@fingerprint, line.text) }

pub live release_unread = @release.unread.filter(line => not is_dismissed(line))
pub live candidate_unread = @candidate.unread.filter(line => not is_dismissed(line))
pub live unread_count = @release_unread.size + @candidate_unread.size

live setting = Setting {
  fingerprint: @fingerprint,
  shared_names: results.shared_names(@release.results, @candidate.results),
}

live answers = @occasions.standing(@given_answers, @setting)

pub live all_rows =
  comparison.rows_for(@release.results, @candidate.results, @answers, @enabled_masks, @fingerprint)

pub live all_groups = @grouping.groups(@all_rows)
pub live vocabulary = Vocabulary(@all_groups)

live unseen = Unseen { lines: @unread_count, has_saved_part: saved.has_unreadable }
pub live judgement = judge(@all_rows, @decided, @answers, @unseen)
pub live open_points = @judgement.open_points()

pub live is_example = saved.pasted == runs.example

pub fn count_of(category: Category) -> Int { @all_rows.count(row => row.category == category) }

// This runs as the page opens, before the runs that those decisions were made for can be replaced.
task complete_old_decisions {
  run while @decided.has_old_marks() and not saved.has_unreadable

  witnesses = @all_rows
  revise(it => it.decisions.complete_old_marks(witnesses), continues_step: true)
}

// Returns false, and changes nothing, if something on the desk still needs her answer.
pub fn move_on(next: Runs) -> Bool {
  review = saved.work.after_shipping(@answers, @all_rows, @unseen) else return false
  saved.start_over(next, review: review)
  true
}

pub fn decide(chosen: [Row], decision: Decision?) {
  leftovers = blocking.leftovers(@decided.blocks(@answers), chosen, @all_rows)
  revise(it => {
    it.decisions.lift(leftovers)
    it.decisions.decide(chosen, decision)
  })
}

pub fn lift(lifted: [BlockedTest]) {
  revise(it => it.decisions.lift(lifted.flat_map(blocked => blocked.blocks)))
}

pub fn explain(chosen: [Row], note: Str, continues_step: Bool) {
  revise(it => it.decisions.explain(chosen, note), continues_step: continues_step)
}

pub fn gather(chosen: [Row]) { revise(it => it.grouping.gather(chosen)) }
pub fn regroup_by_cause(chosen: [Row]) { revise(it => it.grouping.regroup_by_cause(chosen)) }

pub fn answer(renames: [Rename], is_same_test: Bool) {
  revise(it => {
    for rename in renames {
      it.answers[rename] = is_same_test
      it.occasions.record(rename, @setting)
    }
  })
}

pub fn set_mask(mask: Mask, is_on: Bool) {
  revise(it => it.masks =
    Mask.all.filter(other => if other == mask { is_on } else { it.masks.has(other) }))
}

pub fn dismiss_unread() {
  texts = (@release_unread + @candidate_unread).map(line => line.text)
  revise(it => it.dismissals.add(@fingerprint, texts))
}
