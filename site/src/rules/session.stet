// The proof about a whole session at the desk.
import ./blocking { Block }
import ./decisions { Decision, Decisions, is_same_trouble }
import ./pairs { Answers }
import ./rows { Row }

// Each way in which decisions can change. The rows may be of any runs, and differ at every step.
pub type Step =
  | decide(List<Row>, Decision?)
  | explain(List<Row>, Text)
  | lift(List<Block>)
  | open_page(List<Row>)
  | move_on(Answers, List<Row>)

// The page never calls this. It states the rule for a whole session at the desk.
pub fn after_session(steps: [Step]) -> Decisions {
  // A tolerated test is one that the tester tolerated, in the trouble that it has now.
  claim every row: Row {
    if result.about(row) == :tolerated {
      any step in steps { step.tolerates(row) }
    }
  }

  var decided = Decisions()
  for at, step in steps {
    invariant every row: Row {
      if decided.excuses(row) {
        any done in steps[..at] { done.tolerates(row) }
      }
    }

    match step {
      :decide(chosen, decision) => decided.decide(chosen, decision)
      :explain(chosen, note) => decided.explain(chosen, note)
      :lift(lifted) => decided.lift(lifted)
      :open_page(all) => decided.complete_old_marks(all)
      :move_on(answers, all) => decided = decided.for_next_release(answers, all)
    }
  }

  decided
}

pub spec fn Step.tolerates(self, row: Row) -> Bool {
  self is :decide(chosen, some(:tolerated)) and any seen in chosen { is_same_trouble(seen, row) }
}
