// Puts the results of two runs side by side. Other code proposes which belong together, and the
// claims here hold whatever it proposes.
import ./results { Result, Status, TestId }

pub data Rename { from: TestId, to: TestId }

// What the tester has said about renames: true for the same test, and false for different tests.
pub type Answers = Map<Rename, Bool>

// Why two results are taken for one test. A result that has no partner is `alone`.
pub type Tie = alone | same_name | confirmed | guessed

pub data Pair { before: Result?, after: Result?, tie: Tie }
  where before is not none or after is not none

// A test goes by its latest name.
pub fn Pair.id(self) -> TestId {
  @after?.id else @before?.id else panic("a pair has a result")
}

pub fn Pair.rename(self) -> Rename? {
  if @tie == :same_name { none } else { Rename { from: (try @before).id, to: (try @after).id } }
}

pub fn Pair.has_name_in(self, names: Set<Text>) -> Bool {
  (@before is some(before) and names.has(before.id.name))
    or (@after is some(after) and names.has(after.id.name))
}

pub fn Pair.was(self, status: Status) -> Bool { @before?.status == status }
pub fn Pair.is_now(self, status: Status) -> Bool { @after?.status == status }
pub fn Pair.runs_now(self) -> Bool { @is_now(:passed) or @fails_now() }

// Whether any of the candidate's attempts failed.
pub fn Pair.fails_now(self) -> Bool { @is_now(:failed) or @is_now(:flaky) }

// Whether the test ran in the last release, and is now skipped or missing.
pub fn Pair.has_stopped(self) -> Bool {
  (@was(:passed) or @was(:flaky) or @was(:failed)) and not @runs_now()
}

// A rename may be wrong. It's the candidate's test that fails, and the release's that has stopped.
pub fn Pair.name_in_trouble(self) -> Text {
  if @before is some(before) and not @runs_now() { before.id.name } else { @id().name }
}

// Whether a pair has both results, and they're known to be of one test.
pub spec fn is_certain(pair: Pair, answers: Answers) -> Bool {
  before = pair.before else return false
  after = pair.after else return false
  before.id.name == after.id.name or answers.get(Rename { from: before.id, to: after.id }) == true
}

fn tie_between(from: TestId, to: TestId, answers: Answers) -> Tie {
  if from.name == to.name { return :same_name }
  if answers.get(Rename { from, to }) == true { :confirmed } else { :guessed }
}

pub spec fn is_one_to_one(partners: Map<Int, Int>) -> Bool {
  every to, from in partners {
    every other_to, other_from in partners { to == other_to or from != other_from }
  }
}

pub spec fn is_in_range(partners: Map<Int, Int>, before: [Result], after: [Result]) -> Bool {
  every to, from in partners { 0 <= to < after.size and 0 <= from < before.size }
}

// Whether every partner can be used, and of any two results with one name, one from each run, at
// least one has a partner of that name.
pub spec fn joins_namesakes(partners: Map<Int, Int>, before: [Result], after: [Result]) -> Bool {
  if not (is_one_to_one(partners) and is_in_range(partners, before, after)) { return false }
  every from in 0..before.size {
    every to in 0..after.size {
      if before[from].id.name == after[to].id.name {
        any later, earlier in partners {
          (later == to or earlier == from) and before[earlier].id.name == after[later].id.name
        }
      }
    }
  }
}

// Whether a name has gone from the release in one pair, only to turn up in the other's candidate.
pub spec fn part_namesakes(gone: Pair, come: Pair) -> Bool {
  before = gone.before else return false
  after = come.after else return false
  before.id.name == after.id.name
    and gone.after?.id.name != before.id.name
    and come.before?.id.name != after.id.name
}

pub spec fn share_no_id(all: [Pair]) -> Bool {
  every later in 0..all.size {
    every earlier in 0..later {
      (a, b) = (all[earlier], all[later])
      (a.before is none or a.before?.id != b.before?.id)
        and (a.after is none or a.after?.id != b.after?.id)
    }
  }
}

// `partners` maps a position in `after` to one in `before`. A partner that's out of range, or
// already taken, is ignored.
pub fn pair_up(
  before: [Result],
  after: [Result],
  partners: Map<Int, Int>,
  answers: Answers,
) -> List<Pair> {
  // No result of either run is lost, repeated or made up.
  claim every one: Result {
    result.count(pair => pair.before == one) == before.count(other => other == one)
  }

  claim every one: Result {
    result.count(pair => pair.after == one) == after.count(other => other == one)
  }

  // A guess is never passed off as anything else.
  claim every pair in result {
    (pair.tie == :guessed)
      == (pair.before is not none and pair.after is not none and not is_certain(pair, answers))
  }

  // Two results whose names differ are paired only as a rename.
  claim every pair in result {
    if pair.before is some(earlier) and pair.after is some(later) {
      (pair.rename() is none) == (earlier.id.name == later.id.name)
    }
  }

  claim if joins_namesakes(partners, before, after) {
    every gone in result {
      every come in result { not part_namesakes(gone, come) }
    }
  }

  claim if results.have_own_ids(before) and results.have_own_ids(after) { share_no_id(result) }

  spec is_usable = is_one_to_one(partners) and is_in_range(partners, before, after)
  var waiting: List<Result?> = before.map(earlier => some(earlier))
  var pairs = List<Pair>()
  for position, later in after {
    // Each of the release's results is either in a pair or still waiting.
    invariant every one: Result {
      pairs.count(pair => pair.before == one) + waiting.count(other => other == one)
        == before.count(other => other == one)
    }

    invariant pairs.size == position and waiting.size == before.size
    invariant every from in 0..before.size {
      waiting[from] is none or waiting[from] == before[from]
    }

    invariant every from in 0..before.size {
      (waiting[from] is none) == any to in 0..position { partners.get(to) == from }
    }

    invariant every to in 0..position {
      pairs[to].after == after[to]
        and if is_usable { pairs[to].before == before.get(partners.get(to) else -1) }
    }

    invariant if results.have_own_ids(before) and results.have_own_ids(after) {
      share_no_id(pairs) and every pair in pairs {
        every from in 0..before.size { waiting[from] is none or pair.before?.id != before[from].id }
      }
    }

    partner = partners.get(position) else -1
    earlier = if 0 <= partner < waiting.size { waiting[partner].take() } else { none }
    tie: Tie = if earlier is some(found) {
      tie_between(found.id, later.id, answers)
    } else {
      :alone
    }

    pairs.push(Pair { before: earlier, after: later, tie })
  }

  spec paired = pairs
  for position, earlier in waiting {
    invariant every one: Result {
      pairs.count(pair => pair.before == one) + waiting[position..].count(other => other == one)
        == before.count(other => other == one)
    }

    invariant pairs.size >= after.size and every to in 0..after.size { pairs[to] == paired[to] }
    invariant every at in after.size..pairs.size {
      pairs[at].after is none and any from in 0..position { pairs[at].before == waiting[from] }
    }

    if earlier is not none {
      pairs.push(Pair { before: earlier, after: none, tie: :alone })
    }
  }

  pairs
}

test "a partner that's taken or out of range is ignored" {
  (a, b, c) = (Result("a", :failed), Result("b", :passed), Result("c", :passed))
  partners = Map.of_pairs([(0, 0), (1, 0), (2, 7)])
  expect pair_up([a, c], [b, a, c], partners, Map()) == [
    Pair { before: a, after: b, tie: :guessed },
    Pair { before: none, after: a, tie: :alone },
    Pair { before: none, after: c, tie: :alone },
    Pair { before: c, after: none, tie: :alone },
  ]
}
