import ./helpers { tried }
import ./results { Status }

test "a rerun's result is another attempt, or one more test, and leaves the other tests alone" {
  run = [tried("a", ["x"]), tried("b", ["y"]), tried("c", ["ok"])]
  expect with_rerun(run, [tried("d", ["z"]), tried("b", ["w", "ok"])])
    == [run[0], tried("b", ["y", "w", "ok"]), run[2], tried("d", ["z"])]
}

test "a skip isn't an attempt, and a test that failed and passed is flaky in either order" {
  statuses = [Status.passed, :failed, :skipped]
  grid = statuses.map(
    first => statuses.map(again => with_rerun([Result("a", first)], [Result("a", again)])[0].status)
  )
  expect grid[0] == [:passed, :flaky, :passed]
  expect grid[1] == [:flaky, :failed, :failed]
  expect grid[2] == [:passed, :failed, :skipped]
}

test "a name that the run or the rerun has twice gets further namesakes, and no attempts" {
  (failed, passed) = (tried("a", ["x"]), tried("a", ["ok"]))
  expect with_rerun([failed, passed], [passed]) == [failed, passed, passed]
  expect with_rerun([failed], [passed, passed]) == [failed, passed, passed]
}
