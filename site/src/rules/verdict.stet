// Decides whether the candidate may be released, and why.
import ./blocking { BlockedTest }
import ./comparison
import ./decisions { Decisions }
import ./errors
import ./masks { Mask }
import ./pairs { Answers, Pair, Rename }
import ./results { Attempt, Result }
import ./rows { Row }
import ./session { Step }

pub table Outcome | label: Str {
  blocked         | "Blocked"
  on_hold         | "Not approved yet"
  approved        | "Approved"
}

// What can be said for or against a release. `allows` is the best outcome that it leaves open.
pub table Ground     | allows: Outcome {
  blocking           | :blocked
  unreadable_save    | :on_hold
  undecided_new      | :on_hold
  undecided_changed  | :on_hold
  undecided_flaky    | :on_hold
  undecided_stopped  | :on_hold
  no_message         | :on_hold
  shared_name        | :on_hold
  unconfirmed_rename | :on_hold
  unconfirmed_move   | :on_hold
  unread_lines       | :on_hold
  nothing_ran        | :on_hold
  tolerated          | :approved
  old_failure        | :approved
  old_flaky          | :approved
  fixed              | :approved
}

pub data Reason { key ground: Ground, count: Int }
pub data Verdict { outcome: Outcome, reasons: List<Reason>, still_blocking: List<BlockedTest> }

// What withholds approval, apart from blocks.
pub fn Verdict.open_points(self) -> List<Reason> {
  @reasons.filter(reason => reason.ground.allows == :on_hold)
}

// Why a guess about this pair can't be taken on trust. If it's wrong, then a failing test has
// vanished and a known error may be a new one, or else a browser or a platform is no longer
// tested.
pub fn doubt_about(pair: Pair) -> Ground? {
  if pair.was(:failed) or pair.was(:flaky) { return :unconfirmed_rename }
  if pair.before?.environment != pair.after?.environment { :unconfirmed_move } else { none }
}

// What couldn't be read: the pasted lines that haven't been dismissed, and the saved runs or
// review.
pub data Unseen { lines: Size = 0, has_saved_part: Bool = false }

pub fn judge(all: [Row], decided: Decisions, answers: Answers, unseen: Unseen) -> Verdict {
  claim (result.outcome == :blocked)
    == (all.any(row => decided.about(row) == :blocking) or not passes_blocks(all, decided, answers))
  claim (result.outcome == :approved)
    == (unseen.lines == 0
      and not unseen.has_saved_part
      and passes_blocks(all, decided, answers)
      and all.any(row => row.pair.runs_now())
      and all.all(row => is_settled(row, decided)))
  claim result.open_points().is_empty() == needs_no_answer(all, decided, unseen)

  // A failure is never released unless it was tolerated, or that very test failed before.
  claim if result.outcome == :approved {
    every row in all {
      if row.pair.is_now(:failed) {
        decided.about(row) == :tolerated or (row.pair.was(:failed) and row.pair.tie != :guessed)
      }
    }
  }

  // Nor is any failed attempt, unless its test is tolerated, or had that kind of error before.
  claim if result.outcome == :approved {
    every row in all {
      if row.pair.fails_now() {
        decided.about(row) == :tolerated
          or (row.has_only_known_errors() and row.pair.tie != :guessed)
      }
    }
  }

  // A release is never approved on an undecided failure whose error wasn't read in both runs.
  claim if result.outcome == :approved {
    every row in all {
      if row.pair.fails_now() and decided.about(row) is none { row.has_both_messages() }
    }
  }

  // Nor on a failure with a shared name, unless it was tolerated for these very two runs.
  claim if result.outcome == :approved {
    every row in all {
      if row.pair.fails_now() and row.has_shared_name {
        decided.about(row) == :tolerated and decided.is_firsthand(row)
      }
    }
  }

  // Nobody gets an approval just by deleting or skipping a test that ran in the last release.
  claim if result.outcome == :approved {
    every row in all {
      if row.pair.before?.status is some(:passed | :flaky | :failed)
          and row.pair.after?.status is none | some(:skipped) {
        decided.about(row) == :tolerated
      }
    }
  }

  // Nor by a guess that a test on one browser or platform is a test on another.
  claim if result.outcome == :approved {
    every row in all {
      row.pair.tie != :guessed or row.pair.before?.environment == row.pair.after?.environment
    }
  }

  // This ties the rule as it's claimed to the reasons that the code counts.
  prove every row in all { is_settled(row, decided) == is_unopposed(row, decided) } by {
    settled_is_unopposed(row, decided)
  }

  still_blocking = blocking.still_blocking(decided.blocks(answers), all)
  reasons = reasons_for(all, decided, still_blocking, unseen)
  Verdict { outcome: outcome_of(reasons), reasons, still_blocking }
}

spec fn passes_blocks(all: [Row], decided: Decisions, answers: Answers) -> Bool {
  blocks = decided.blocks(answers)
  every block in blocks { blocking.has_passed(block.test, blocks, all) }
}

// Skipping or deleting a test that she marked blocking never gets a release approved. In any later
// runs, it has to pass under a name that it had, or under one that she has confirmed for it.
pub proof fn blocks_until_it_passes(marked: Row, later: [Row], answers: Answers) {
  claim if judge(later, blocking_only(marked), answers, Unseen {}).outcome != :blocked {
    (every row in later {
      row.pair.after?.id != marked.pair.id() or row.pair.is_now(:passed)
    }) and any row in later { row.pair.is_now(:passed) and is_later_form_of(row, marked) }
  }

  blocks = blocking_only(marked).blocks(answers)
  prove any block in blocks { block.id == marked.pair.id() }
  prove every block in blocks {
    block.id == marked.pair.id() or block.id == marked.old_key.id
  }
}

// No rerun hides a failure. In an approved release, after any session at the desk, she tolerated
// each failed attempt's error, or that very test had it in the last release.
pub proof fn hides_no_failure(
  before: [Result],
  after: [Result],
  answers: Answers,
  masks: [Mask],
  fingerprint: Str,
  steps: [Step],
  all: List<Row>,
  decided: Decisions,
) {
  require identical(all, comparison.rows_for(before, after, answers, masks, fingerprint))
  require identical(decided, session.after_session(steps))
  require judge(all, decided, answers, Unseen {}).outcome == :approved
  claim every one in after {
    any row in all { row.pair.after == one }
  }

  claim every row in all {
    if row.pair.after is some(one) { is_accounted_for(one, before, answers, masks, steps) }
  }

  prove every row in all {
    if row.pair.before is some(earlier) { before.count(other => other == earlier) > 0 }
  }

  prove every row in all { row.has_its_error_as_cause(masks) }
  prove every row in all {
    if row.pair.fails_now() {
      decided.about(row) == :tolerated or (row.has_only_known_errors() and row.pair.tie != :guessed)
    }
  }

  prove every row in all {
    if decided.about(row) == :tolerated {
      any step in steps { step.tolerates(row) }
    }
  }

  prove every row in all {
    if row.pair.fails_now() and row.has_only_known_errors() and row.pair.tie != :guessed {
      pairs.is_certain(row.pair, answers)
    }
  }

  prove every row in all {
    if row.pair.after is some(one) { is_accounted_for(one, before, answers, masks, steps) }
  } by {
    row_is_accounted_for(row, before, answers, masks, steps)
  }
}

spec fn is_accounted_for(
  one: Result,
  before: [Result],
  answers: Answers,
  masks: [Mask],
  steps: [Step],
) -> Bool {
  every attempt in one.attempts {
    not attempt.has_failed
      or was_tolerated(one.id.name, attempt, masks, steps)
      or any earlier in before {
        is_same_test(earlier, one, answers) and rows.has_failed_like(earlier, attempt, masks)
      }
  }
}

proof fn row_is_accounted_for(
  row: Row,
  before: [Result],
  answers: Answers,
  masks: [Mask],
  steps: [Step],
) {
  require row.has_its_error_as_cause(masks)
  require if row.pair.before is some(earlier) { before.has(earlier) }
  require not row.pair.fails_now()
    or (any step in steps { step.tolerates(row) })
    or (row.has_only_known_errors() and pairs.is_certain(row.pair, answers))
  claim if row.pair.after is some(one) { is_accounted_for(one, before, answers, masks, steps) }
}

spec fn is_same_test(earlier: Result, later: Result, answers: Answers) -> Bool {
  earlier.id.name == later.id.name or answers.get(Rename { from: earlier.id, to: later.id }) == true
}

// Whether she tolerated a test of this name that had this kind of error, or this very message.
spec fn was_tolerated(name: Str, attempt: Attempt, masks: [Mask], steps: [Step]) -> Bool {
  any step in steps {
    step is :decide(chosen, some(:tolerated)) and any seen in chosen {
      seen.pair.after?.id.name == name and any failure in seen.failures {
        failure.kind == errors.kind_of(attempt.message.gist(), masks)
          or failure.message.text == attempt.message.text
      }
    }
  }
}

fn blocking_only(marked: Row) -> Decisions {
  var decided = Decisions()
  decided.decide([marked], :blocking)
  decided
}

spec fn is_later_form_of(row: Row, marked: Row) -> Bool {
  any id in [marked.pair.id(), marked.old_key.id] {
    row.pair.after?.id == id or (row.pair.tie == :confirmed and row.pair.before?.id == id)
  }
}

// Whether nothing withholds approval, apart from blocks.
pub spec fn needs_no_answer(all: [Row], decided: Decisions, unseen: Unseen) -> Bool {
  unseen.lines == 0
    and not unseen.has_saved_part
    and all.any(row => row.pair.runs_now())
    and all.all(row => is_answered(row, decided))
}

spec fn is_settled(row: Row, decided: Decisions) -> Bool {
  is_answered(row, decided) and decided.about(row) != :blocking
}

spec fn is_answered(row: Row, decided: Decisions) -> Bool {
  needs_decision = row.category is :new_failure | :changed
    or row.pair.has_stopped()
    or (row.category == :flaky and not row.has_only_known_errors())
    or (row.category is :old_failure | :flaky
      and (row.has_shared_name or not row.has_both_messages()))
  is_doubtful = row.pair.was(:failed)
    or row.pair.was(:flaky)
    or row.pair.before?.environment != row.pair.after?.environment
  (decided.about(row) is not none or not needs_decision)
    and not (is_doubtful and row.pair.tie == :guessed)
}

spec fn is_unopposed(row: Row, decided: Decisions) -> Bool {
  every ground: Ground {
    ground.allows == :approved or not ground.applies_to(row, decided)
  }
}

// A test is settled just when none of the reasons against a release applies to it.
proof fn settled_is_unopposed(row: Row, decided: Decisions) {
  claim is_settled(row, decided) == is_unopposed(row, decided)
}

fn outcome_of(reasons: [Reason]) -> Outcome {
  if reasons.any(reason => reason.ground.allows == :blocked) { return :blocked }
  if reasons.any(reason => reason.ground.allows == :on_hold) { :on_hold } else { :approved }
}

fn reasons_for(
  all: [Row],
  decided: Decisions,
  still_blocking: [BlockedTest],
  unseen: Unseen,
) -> List<Reason> {
  claim every ground: Ground {
    result.any(reason => reason.ground == ground)
      == (count_for(ground, all, decided, still_blocking, unseen) > 0)
  }

  counted = Ground.all.map(ground => Reason {
    ground,
    count: count_for(ground, all, decided, still_blocking, unseen),
  })

  prove every ground: Ground {
    any reason in counted { reason.ground == ground }
  }

  counted.filter(reason => reason.count > 0)
}

fn count_for(
  ground: Ground,
  all: [Row],
  decided: Decisions,
  still_blocking: [BlockedTest],
  unseen: Unseen,
) -> Int {
  claim (result > 0)
    == (all.any(row => ground.applies_to(row, decided))
      or (ground == :blocking and not still_blocking.is_empty())
      or (ground == :unread_lines and unseen.lines > 0)
      or (ground == :unreadable_save and unseen.has_saved_part)
      or (ground == :nothing_ran and not all.any(row => row.pair.runs_now())))

  match ground {
    :blocking => all.count(row => ground.applies_to(row, decided)) + still_blocking.size
    :unread_lines => unseen.lines
    :unreadable_save => Int(unseen.has_saved_part)
    :nothing_ran => if all.any(row => row.pair.runs_now()) { 0 } else { 1 }
    else => all.count(row => ground.applies_to(row, decided))
  }
}

pub fn Ground.applies_to(self, row: Row, decided: Decisions) -> Bool {
  match self {
    :blocking => decided.about(row) == :blocking
    :undecided_new => row.category == :new_failure and decided.about(row) is none
    :undecided_changed => row.category == :changed and decided.about(row) is none
    :undecided_flaky =>
      row.category == :flaky and not row.may_carry_over and decided.about(row) is none
    :undecided_stopped => row.pair.has_stopped() and decided.about(row) is none
    :no_message => row.lacks_message and decided.about(row) is none
    :shared_name => has_undecided_old_error(row, decided) and row.has_shared_name
    :unconfirmed_rename | :unconfirmed_move =>
      row.pair.tie == :guessed and doubt_about(row.pair) == self
    :tolerated => decided.about(row) == :tolerated
    :old_failure => row.category == :old_failure and carries_over(row, decided)
    :old_flaky => row.category == :flaky and carries_over(row, decided)
    :fixed => row.category == :fixed
    :unreadable_save | :unread_lines | :nothing_ran => false
  }
}

fn carries_over(row: Row, decided: Decisions) -> Bool {
  has_undecided_old_error(row, decided) and not row.has_shared_name
}

// Each of its errors was read in both runs, and nobody has decided about it.
fn has_undecided_old_error(row: Row, decided: Decisions) -> Bool {
  row.may_carry_over and not row.lacks_message and decided.about(row) is none
}
