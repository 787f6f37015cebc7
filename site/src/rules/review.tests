import ./comparison
import ./decisions { Decision }
import ./helpers { run_of }
import ./pairs
import ./results { Result, Status }
import ./verdict { Outcome, Unseen, judge }

// Names that are alike enough to be guessed as renames of each other.
const former = "cart > pays"
const latest = "shop > pays"

// Another test passes beside these, so that something always ran.
fn with_a_pass(tests: [(Str, Status)]) -> List<Result> {
  run_of(tests, name => Text(name), message: "boom") + [Result("other", :passed)]
}

fn rows_in(review: Review, before: [Result], after: [Result]) -> List<Row> {
  comparison.rows_for(before, after, review.answers, review.masks, "")
}

fn outcome_of(review: Review, before: [Result], after: [Result]) -> Outcome {
  judge(rows_in(review, before, after), review.decisions, review.answers, Unseen {}).outcome
}

// A review in which every test that's in trouble has this decision.
fn deciding(decision: Decision, before: [Result], after: [Result]) -> Review {
  var review = Review {}
  review.decisions.decide(
    rows_in(review, before, after).filter(row => row.cause is not none),
    decision,
  )
  review
}

fn moved_on(review: Review, before: [Result], shipped: [Result]) -> Review {
  review.for_next_release(review.answers, rows_in(review, before, shipped))
}

fn answering(take review: Review, is_same_test: Bool) -> Review {
  (from, to) = (results.TestId { name: former }, results.TestId { name: latest })
  review.answers[pairs.Rename { from, to }] = is_same_test
  review
}

test "a failure that was tolerated is undecided if it's new again in a later release" {
  (passing, failing) = (with_a_pass([(former, :passed)]), with_a_pass([(former, :failed)]))
  review = deciding(:tolerated, passing, failing)
  expect outcome_of(review, passing, failing) == :approved
  expect outcome_of(moved_on(review, passing, passing), passing, failing) == :on_hold
}

test "a blocked test follows its confirmed rename into the next release, but not a guess" {
  (before, shipped) = (with_a_pass([(former, :passed)]), with_a_pass([(latest, :passed)]))
  review = deciding(:blocking, before, with_a_pass([(former, :failed)]))
  expect outcome_of(moved_on(review, before, shipped), shipped, shipped) == :blocked

  next = moved_on(answering(review, true), before, shipped)
  expect outcome_of(next, shipped, shipped) == :approved
  expect outcome_of(next, shipped, with_a_pass([(latest, each(Status.failed, :skipped))]))
    == :blocked
  expect outcome_of(next, shipped, with_a_pass([])) == :blocked
}

test "two blocked tests whose rename was rejected don't become one again" {
  (before, shipped) = (with_a_pass([(former, :passed)]), with_a_pass([(latest, :failed)]))
  review = deciding(:blocking, before, shipped)
  fixed = with_a_pass([(latest, :passed)])
  expect outcome_of(moved_on(review, before, shipped), shipped, fixed) == :approved
  expect outcome_of(moved_on(answering(review, false), before, shipped), shipped, fixed) == :blocked
}

test "a namesake that's shown as blocking still is, though its number in the release changes" {
  before = with_a_pass([(former, :failed)])
  shipped = with_a_pass([(former, :passed), (former, :failed)])
  review = deciding(:blocking, before, with_a_pass([]))
  expect outcome_of(moved_on(review, before, shipped), shipped, shipped) == :blocked
}

test "so is one that's skipped, where the block was made for the namesake that passes now" {
  before = with_a_pass([(former, :flaky), (former, :flaky)])
  shipped = with_a_pass([(former, :passed), (former, :skipped)])
  review = deciding(:blocking, before, with_a_pass([(former, :failed), (former, :passed)]))
  expect outcome_of(moved_on(review, before, shipped), shipped, shipped) == :blocked
}

test "a name that has two tests' blocks isn't let off when one of them passes under another" {
  before = with_a_pass([(latest, :skipped), (latest, :flaky)])
  shipped = with_a_pass([(former, :passed), (former, :passed)])
  review = deciding(:blocking, before, with_a_pass([(former, :flaky), (latest, :failed)]))
  expect outcome_of(moved_on(review, before, shipped), shipped, shipped) == :blocked
}

type Name = former_name | latest_name
type Drawn = List<(Name, Status)> where it.size <= 3

fn drawn_run(drawn: Drawn) -> List<Result> {
  with_a_pass(
    drawn.map(((name, status)) => (if name == :former_name { former } else { latest }, status))
  )
}

test "a candidate that was blocked still is, once she has moved on and pasted it again" (
  before: Drawn,
  marked: Drawn,
  shipped: Drawn,
  answer: Bool?,
) {
  (release, candidate) = (drawn_run(before), drawn_run(shipped))
  var review = deciding(:blocking, release, drawn_run(marked))
  if answer is some(is_same_test) { review = answering(review, is_same_test) }
  all = rows_in(review, release, candidate)
  shown = all.filter(row => review.decisions.about(row) == :blocking)
  has_listed_block =
    not judge(all, review.decisions, review.answers, Unseen {}).still_blocking.is_empty()

  // The block on one that has gone is met by a pass under its other name, or under its number.
  may_be_met = shipped.any(((_, status)) => status == :passed)
  if has_listed_block or shown.any(row => row.pair.after is not none or not may_be_met) {
    expect outcome_of(moved_on(review, release, candidate), candidate, candidate) == :blocked
  }
}
