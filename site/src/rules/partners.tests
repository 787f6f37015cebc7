import ./helpers { run_of }
import ./results { TestId }

fn passing(names: [Str]) -> List<Result> { names.map(name => Result(name, :passed)) }

// The old name of each test in `after`, or "" if it has none.
fn old_names(before: [Str], after: [Str], answers: Answers = Map()) -> List<Text> {
  found = propose(passing(before), passing(after), answers)
  up_to(after.size).map(at => Text(found.get(at).map(from => before[from]) else ""))
}

fn answer(from: Str, to: Str, is_same_test: Bool) -> Answers {
  Map.of_pairs([(Rename { from: TestId { name: from }, to: TestId { name: to } }, is_same_test)])
}

test "a test that's reworded, restyled or moved is paired" {
  new_name = each("cart > removes a line item", "Cart.testRemovesItem", "basket > removes an item")
  expect old_names(["cart > shows total", "cart > removes an item"], [new_name])
    == ["cart > removes an item"]
}

test "sharing a long path isn't enough" {
  path = "tests/shop/checkout/test_cart.py::"
  expect old_names(["{path}test_adds_item"], ["{path}test_item_has_tax_rate"]) == [""]
}

test "the same name beats a similar one, and the closest guess wins" {
  expect old_names(["adds item"], ["adds items", "adds item"]) == ["", "adds item"]
  expect old_names(["adds item"], ["adds big red item", "adds red item"]) == ["", "adds item"]
}

test "the tester's answer beats a guess" {
  (before, after) = (["adds item"], ["adds red item", "unrelated"])
  expect old_names(before, after, answer("adds item", "adds red item", false)) == ["", ""]
  expect old_names(before, after, answer("adds item", "unrelated", true)) == ["", "adds item"]
}

test "every test of a large suite that was moved is paired" {
  before = up_to(500).map(n => Result("old > handles case {n}", :passed))
  after = up_to(500).map(n => Result("new > handles case {n}", :passed))
  expect propose(before, after, Map()) == Map.of(up_to(500), n => (n, n))
}

test "if a failing test goes and its passing namesake stays, the failure has no partner" {
  before = [Result("a", :failed), Result("a", :passed)]
  expect propose(before, [Result("a", :passed)], Map()) == Map.of_pairs([(0, 1)])
}

type Letter = a | b | c

fn case_name(letter: Letter) -> Text { "case_{letter.name}{letter.name}" }

test "no test is left alone while a namesake is too" (
  was: List<(Letter, Status)>,
  now: List<(Letter, Status)>,
) {
  (before, after) = (run_of(was, case_name), run_of(now, case_name))
  found = propose(before, after, Map())
  for letter in Letter.all {
    paired = found.count((to, from) => now[to].0 == letter and was[from].0 == letter)
    expect paired == min(was.count(one => one.0 == letter), now.count(one => one.0 == letter))
  }
}

test "a run is paired with itself, result by result" (tests: List<(Letter, Status)>) {
  run = run_of(tests, case_name)
  expect propose(run, run, Map()) == Map.of(up_to(run.size), n => (n, n))
}
