import ./helpers { rows_of }
import ./results { Result }

fn failing(messages: [Str]) -> List<Row> {
  rows_of([], List.filled_by(messages.size, n => Result("t{n}", :failed, messages[n])))
}

fn names(found: [Group]) -> List<Text> {
  found.map(group => group.rows.map(row => row.pair.id().name).join(" "))
}

test "failures are grouped by their masked message, with the largest group first" {
  expect names(Grouping().groups(failing(["lost", "slow: 1s", "slow: 2s"]))) == ["t1 t2", "t0"]
}

test "groups can be split, joined and put back" {
  all = failing(["slow", "slow", "lost"])
  var grouping = Grouping()
  grouping.gather(all[1..2])
  expect names(grouping.groups(all)) == ["t0", "t1", "t2"]
  grouping.gather(all[1..])
  expect names(grouping.groups(all)) == ["t1 t2", "t0"]
  grouping.regroup_by_cause(all)
  expect names(grouping.groups(all)) == ["t0 t1", "t2"]
}

test "a test leaves the group it was put in when its error changes" {
  var grouping = Grouping()
  grouping.gather(failing(["slow", "lost"]))
  expect names(grouping.groups(failing(["slow", "crashed"]))) == ["t0", "t1"]
}

test "a join is suggested only for errors that are alike" {
  found =
    Grouping().groups(failing(["cannot read the tax rate", "cannot read the tax zone", "lost"]))
  expect found.map(group => group.lookalike(found, Vocabulary(found))?.id)
    == [some(found[1].id), some(found[0].id), none]
}

type Position = Int where 0 <= it < 5

test "after any regrouping, each test is in one group" (steps: List<(Bool, List<Position>)>) {
  all = failing(["slow", "slow", "slow", "lost", "lost"])
  var grouping = Grouping()
  for (gathers, positions) in steps {
    chosen = positions.map(at => all[at])
    if gathers { grouping.gather(chosen) } else { grouping.regroup_by_cause(chosen) }
  }

  expect grouping.groups(all).flat_map(group => group.rows).sorted_by(row => row.pair.id().name)
    == all
}
