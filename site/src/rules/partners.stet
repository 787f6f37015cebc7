// Proposes which results of two runs are of the same test: first those of one name, then the
// renames that the tester has confirmed, and then guesses.
import ./pairs { Answers, Rename }
import ./renames { Name }
import ./results { Result, Status }

// If several tests share a name, there's no telling which is which. Their statuses are paired in
// this order, so that a failure is paired with a pass only if nothing else explains either.
const status_order: List<(Status, Status)> = [
  (:failed, :failed),
  (:failed, :skipped),
  (:passed, :passed),
  (:passed, :failed),
  (:skipped, :skipped),
  (:passed, :skipped),
  (:skipped, :passed),
  (:skipped, :failed),
  (:failed, :passed),
]

type Partners { of_later: Map<Int, Int> = Map(), taken: Set<Int> = Set() }

// Does nothing if either result already has a partner.
fn Partners.offer(edit self, earlier: Int, later: Int) {
  if not @of_later.has(later) and @taken.add(earlier) { @of_later[later] = earlier }
}

// Maps a position in `after` to its partner's in `before`.
pub fn propose(before: [Result], after: [Result], answers: Answers) -> Map<Int, Int> {
  var partners = Partners {}
  for (was, now) in status_order { partners.add_namesakes(before, after, was, now) }
  partners.add_confirmed(before, after, answers)
  partners.add_guesses(before, after, answers)
  partners.of_later
}

fn Partners.add_namesakes(edit self, before: [Result], after: [Result], was: Status, now: Status) {
  var waiting = Map<Text, List<Int>>()
  for at, earlier in reverse before {
    if earlier.status == was and not @taken.has(at) {
      waiting.get_or_insert(earlier.id.name, []).push(at)
    }
  }

  for at, later in after {
    if later.status != now or @of_later.has(at) { continue }
    if edit waiting.get(later.id.name) is some(namesakes) and namesakes.pop() is some(earlier) {
      @offer(earlier, at)
    }
  }
}

fn Partners.add_confirmed(edit self, before: [Result], after: [Result], answers: Answers) {
  (earlier, later) = (positions_of(before), positions_of(after))
  for rename, is_same_test in answers {
    if is_same_test
        and earlier.get(rename.from) is some(from)
        and later.get(rename.to) is some(to) {
      @offer(from, to)
    }
  }
}

fn positions_of(run: [Result]) -> Map<results.TestId, Int> {
  Map.of(up_to(run.size), at => (run[at].id, at))
}

fn Partners.add_guesses(edit self, before: [Result], after: [Result], answers: Answers) {
  gone = up_to(before.size).filter(at => not @taken.has(at))
  come = up_to(after.size).filter(at => not @of_later.has(at))
  old_names = gone.map(at => Name(before[at].id.name))
  new_names = come.map(at => Name(after[at].id.name))
  for (from, to) in renames.guesses(old_names, new_names) {
    rename = Rename { from: before[gone[from]].id, to: after[come[to]].id }
    if answers.get(rename) != false { @offer(gone[from], come[to]) }
  }
}

fn up_to(count: Size) -> List<Int> { List.filled_by(count, at => at) }
