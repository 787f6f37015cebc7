// What each stage of proposing partners does, for the proof of the whole.
part of partners

spec fn Partners.keeps(self, former: Partners) -> Bool {
  (every later, earlier in former.of_later { @of_later.get(later) == earlier })
    and every earlier in former.taken { @taken.has(earlier) }
}

// Whether no two namesakes with these statuses are both without a partner.
spec fn Partners.has_used_up(
  self,
  before: [Result],
  after: [Result],
  was: Status,
  now: Status,
) -> Bool {
  every from in 0..before.size {
    every to in 0..after.size {
      if before[from].id.name == after[to].id.name
          and before[from].status == was
          and after[to].status == now {
        @taken.has(from) or @of_later.has(to)
      }
    }
  }
}

// Whether all that has been added to `former` is namesakes with these statuses, which were free.
spec fn Partners.adds_namesakes(
  self,
  former: Partners,
  before: [Result],
  after: [Result],
  was: Status,
  now: Status,
) -> Bool {
  every to, from in @of_later {
    former.of_later.get(to) == from
      or (not former.of_later.has(to)
        and not former.taken.has(from)
        and before.get(from)?.status == was
        and after.get(to)?.status == now
        and before[from].id.name == after[to].id.name)
  }
}

// Whether `waiting` has, by name, just the results from `start` on that have this status and no
// partner.
spec fn Partners.lists_free(
  self,
  waiting: Map<Text, List<Int>>,
  run: [Result],
  start: Int,
  status: Status,
) -> Bool {
  has_only_those = every name, positions in waiting {
    is_descending(positions) and every at in positions {
      start <= at < run.size
        and run[at].id.name == name
        and run[at].status == status
        and not @taken.has(at)
    }
  }

  has_only_those and every at in start..run.size {
    if run[at].status == status and not @taken.has(at) {
      waiting.get(run[at].id.name) is some(positions) and positions.has(at)
    }
  }
}

spec fn is_descending(positions: [Int]) -> Bool {
  every later in 0..positions.size {
    every earlier in 0..later { positions[earlier] > positions[later] }
  }
}

// Whether all that has been added to `former` is renames that the tester hasn't rejected.
spec fn Partners.adds_renames(
  self,
  former: Partners,
  before: [Result],
  after: [Result],
  answers: Answers,
) -> Bool {
  @keeps(former) and every to, from in @of_later {
    former.of_later.get(to) == from
      or (0 <= from < before.size
        and 0 <= to < after.size
        and answers.get(Rename { from: before[from].id, to: after[to].id }) != false)
  }
}
