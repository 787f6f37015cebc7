import ./helpers { rows_of, tried }
import ./pairs { Rename }
import ./results { Status }

fn categories(before: [Result], after: [Result], answers: Answers = Map()) -> List<Category> {
  compare(before, after, Map.of_pairs([(0, 0)]), answers, masks.usual, "").map(row => row.category)
}

test "each way that a test's status can change has its category" {
  statuses = [Status.passed, :failed, :skipped, :flaky]
  grid = statuses.map(
    was => statuses.flat_map(now => categories([Result("a", was)], [Result("a", now)]))
  )
  expect grid[0] == [:passing, :new_failure, :skipped, :flaky]
  expect grid[1] == [:fixed, :old_failure, :skipped, :flaky]
  expect grid[2] == [:passing, :new_failure, :skipped, :flaky]
  expect grid[3] == [:passing, :new_failure, :skipped, :flaky]
  expect statuses.flat_map(now => categories([], [Result("a", now)]))
    == [:added, :new_failure, :skipped, :flaky]
  expect statuses.all(was => categories([Result("a", was)], []) == [:vanished])
}

test "a different kind of error is a change, and a different timestamp isn't" {
  before = [Result("a", :failed, "got 404 at 10:00:01")]
  expect categories(before, [Result("a", :failed, "got 404 at 17:32:45")]) == [:old_failure]
  expect categories(before, [Result("a", :failed, "got 500 at 10:00:01")]) == [:changed]
}

test "a failure that passes under a new name is fixed only once the rename is confirmed" {
  (before, after) = (Result("a", :failed), Result("b", :passed))
  confirmed = Map.of_pairs([(Rename { from: before.id, to: after.id }, true)])
  expect categories([before], [after]) == [:renamed]
  expect categories([before], [after], confirmed) == [:fixed]
}

test "a failure is an old one just if each of its errors is known, from any attempt" {
  before = [tried("a", ["x", "y"])]
  expect categories(before, [tried("a", ["y"])]) == [:old_failure]
  expect categories(before, [tried("a", ["y", "x", "y"])]) == [:old_failure]
  expect categories(before, [tried("a", ["x", "y", "z"])]) == [:changed]
}

test "a test goes by its first error that isn't known, or else by its first" {
  before = [tried("a", ["x", "ok", "y"])]
  expect rows_of(before, [tried("a", ["y", "ok", "z", "w"])])[0].headline.lead == "z"
  expect rows_of(before, [tried("a", ["ok", "y", "x"])])[0].headline.lead == "y"
}
