// Proposes which results of two runs are of the same test: first those of one name, then the
// renames that the tester has confirmed, and then guesses.
import ./pairs { Answers, Rename }
import ./renames { Name }
import ./results { Result, Status }

part proofs/partners

// If several tests share a name, there's no telling which is which. Their statuses are paired in
// this order, so that a failure is paired with a pass only if nothing else explains either.
const status_order: List<(Status, Status)> = [
  (:failed, :failed),
  (:flaky, :flaky),
  (:failed, :flaky),
  (:failed, :skipped),
  (:passed, :passed),
  (:flaky, :passed),
  (:flaky, :failed),
  (:passed, :failed),
  (:passed, :flaky),
  (:skipped, :skipped),
  (:passed, :skipped),
  (:flaky, :skipped),
  (:skipped, :passed),
  (:skipped, :failed),
  (:skipped, :flaky),
  (:failed, :passed),
]

type Partners { of_later: Map<Int, Int> = Map(), taken: Set<Int> = Set() }
  claim pairs.is_one_to_one(@of_later)
  claim every _, earlier in @of_later { @taken.has(earlier) }
  claim every earlier in @taken {
    any _, partner in @of_later { partner == earlier }
  }

// Does nothing if either result already has a partner.
fn Partners.offer(edit self, earlier: Int, later: Int) {
  if not @of_later.has(later) and @taken.add(earlier) { @of_later[later] = earlier }
}

// If a failure is paired with a pass, then any namesake that's left over is just like one of those.
spec fn Partners.fixes_as_last_resort(self, before: [Result], after: [Result]) -> Bool {
  every to, from in @of_later {
    if before.get(from)?.status == :failed and after.get(to)?.status == :passed {
      name = before[from].id.name
      (every at, one in before {
        one.id.name != name or @taken.has(at) or one.status == :failed
      })
        and every at, one in after {
          one.id.name != name or @of_later.has(at) or one.status == :passed
        }
    }
  }
}

// Maps a position in `after` to its partner's in `before`.
pub fn propose(before: [Result], after: [Result], answers: Answers) -> Map<Int, Int> {
  claim pairs.joins_namesakes(result, before, after)

  // Two tests that she has called different are never paired.
  claim every to, from in result {
    before[from].id.name == after[to].id.name
      or answers.get(Rename { from: before[from].id, to: after[to].id }) != false
  }

  var partners = namesakes_in(before, after)
  partners.add_confirmed(before, after, answers)
  partners.add_guesses(before, after, answers)
  partners.of_later
}

fn namesakes_in(before: [Result], after: [Result]) -> Partners {
  claim every to, from in result.of_later { before[from].id.name == after[to].id.name }
  claim pairs.joins_namesakes(result.of_later, before, after)
  claim result.fixes_as_last_resort(before, after)

  var partners = Partners {}
  for at, (was, now) in status_order {
    invariant pairs.is_in_range(partners.of_later, before, after)
    invariant every to, from in partners.of_later { before[from].id.name == after[to].id.name }
    invariant every done in status_order[..at] {
      partners.has_used_up(before, after, done.0, done.1)
    }

    invariant partners.fixes_as_last_resort(before, after)

    prove if was == :failed and now == :passed {
      every other: Status {
        (other == now or partners.has_used_up(before, after, was, other))
          and (other == was or partners.has_used_up(before, after, other, now))
      }
    }

    partners.add_namesakes(before, after, was, now)
  }

  prove every was: Status {
    every now: Status { status_order.has((was, now)) }
  }

  prove every was: Status {
    every now: Status { partners.has_used_up(before, after, was, now) }
  }

  partners
}

fn Partners.add_namesakes(edit self, before: [Result], after: [Result], was: Status, now: Status) {
  claim @keeps(old self)
  claim @has_used_up(before, after, was, now)
  claim @adds_namesakes(old self, before, after, was, now)

  var waiting = Map<Text, List<Int>>()
  for at, earlier in reverse before {
    invariant @lists_free(waiting, before, at, was)

    if earlier.status == was and not @taken.has(at) {
      waiting.get_or_insert(earlier.id.name, []).push(at)
    }
  }

  for at, later in after {
    invariant @keeps(old self)
    invariant @adds_namesakes(old self, before, after, was, now)
    invariant @lists_free(waiting, before, 0, was)
    invariant every to in 0..at {
      after[to].status != now
        or @of_later.has(to)
        or (waiting.get(after[to].id.name)?.size else 0) == 0
    }

    if later.status != now or @of_later.has(at) { continue }
    if edit waiting.get(later.id.name) is some(namesakes) and namesakes.pop() is some(earlier) {
      @offer(earlier, at)
    }
  }
}

fn Partners.add_confirmed(edit self, before: [Result], after: [Result], answers: Answers) {
  claim @adds_renames(old self, before, after, answers)

  (earlier, later) = (positions_of(before), positions_of(after))
  for rename, is_same_test in answers {
    if is_same_test
        and earlier.get(rename.from) is some(from)
        and later.get(rename.to) is some(to) {
      @offer(from, to)
    }
  }
}

fn positions_of(run: [Result]) -> Map<results.TestId, Int> {
  claim every id, at in result { 0 <= at < run.size and run[at].id == id }

  Map.of(up_to(run.size), at => (run[at].id, at))
}

fn Partners.add_guesses(edit self, before: [Result], after: [Result], answers: Answers) {
  claim @adds_renames(old self, before, after, answers)

  gone = up_to(before.size).filter(at => not @taken.has(at))
  come = up_to(after.size).filter(at => not @of_later.has(at))
  old_names = gone.map(at => Name(before[at].id.name))
  new_names = come.map(at => Name(after[at].id.name))
  for (from, to) in renames.guesses(old_names, new_names) {
    rename = Rename { from: before[gone[from]].id, to: after[come[to]].id }
    if answers.get(rename) != false { @offer(gone[from], come[to]) }
  }
}

fn up_to(count: Size) -> List<Int> { List.filled_by(count, at => at) }
