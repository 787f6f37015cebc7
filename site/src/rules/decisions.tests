import ./helpers { rows_of, run_of, tried }
import ./masks
import ./results { Result, Status }

fn newly_failing(message: Str) -> Row { rows_of([], [Result("a", :failed, message)])[0] }

fn decided(row: Row, decision: Decision) -> Decisions {
  var made = Decisions()
  made.decide([row], decision)
  made.explain([row], "a reason")
  made
}

test "a tolerated failure stays so in a later run, unless its error changes" {
  made = decided(newly_failing("slow: 51 ms"), :tolerated)
  expect made.about(newly_failing("slow: 73 ms")) == :tolerated
  expect made.about(newly_failing("data lost")) is none
}

test "a failure that was tolerated as an old one isn't tolerated as a new one" {
  run = [Result("a", :failed, "slow")]
  expect decided(rows_of(run, run)[0], :tolerated).about(newly_failing("slow")) is none
}

fn after_trying(outcomes: [Str], enabled: [masks.Mask] = masks.usual) -> Row {
  rows_of([tried("a", ["old", "ok"])], [tried("a", outcomes)], enabled)[0]
}

test "tolerating covers just the kinds of error that the test had, in the same category" {
  made = decided(after_trying(["slow: 5 ms", "lost"]), :tolerated)
  expect made.about(after_trying(["lost", "slow: 7 ms", "lost"])) == :tolerated
  expect made.about(after_trying(["lost"])) == :tolerated
  expect made.about(after_trying(["slow: 5 ms", "lost", each("disk full", "old", "", "ok")]))
    is none
}

test "it covers each of the messages that she saw, whichever masks are on" {
  made = decided(after_trying(["slow: 5 ms", "slow: 6 ms"]), :tolerated)
  expect made.about(after_trying(["slow: 5 ms", "slow: 6 ms"], [])) == :tolerated
  expect made.about(after_trying(["slow: 5 ms", "slow: 7 ms"], [])) is none
}

test "a decision outlasts a change of masks" {
  unmasked = rows_of([], [Result("a", :failed, "slow: 51 ms")], [])[0]
  expect decided(newly_failing("slow: 51 ms"), :tolerated).about(unmasked) == :tolerated
}

test "a blocking test blocks until it passes, even if it's skipped or deleted" {
  made = decided(newly_failing("slow"), :blocking)
  before = [Result("a", :passed)]
  expect made.about(newly_failing("data lost")) == :blocking
  expect made.about(rows_of(before, [Result("a", :skipped)])[0]) == :blocking
  expect made.about(rows_of(before, [])[0]) == :blocking
  expect made.about(rows_of(before, before)[0]) is none
}

test "a note lasts as long as its decision" {
  row = newly_failing("slow")
  var made = decided(row, :blocking)
  made.decide([row], :blocking)
  expect made.note_on(row) == "a reason"
  made.decide([row], :tolerated)
  expect made.note_on(row) == ""
  made.decide([row], none)
  expect made.about(row) is none
}

test "a blocking test still blocks when it's renamed" {
  (before, after) = ([Result("adds item", :failed)], [Result("adds items", :failed)])
  expect decided(rows_of(before, before)[0], :blocking).about(rows_of(before, after)[0])
    == :blocking
  expect decided(rows_of(before, after)[0], :blocking).about(rows_of(after, after)[0]) == :blocking
}

// The two names are alike, so runs of them have both namesakes and renames.
fn item_name(is_plural: Bool) -> Text {
  if is_plural { "adds items" } else { "adds item" }
}

test "a decision covers its own test and no other" (
  was: List<(Bool, Status)>,
  now: List<(Bool, Status)>,
  decision: Decision,
) {
  troubled =
    rows_of(run_of(was, item_name), run_of(now, item_name)).filter(row => row.cause is not none)
  for row in troubled {
    made = decided(row, decision)
    expect made.about(row) == decision
    expect troubled.count(other => made.about(other) is not none) == 1
  }
}

// A new failure, beside a skipped namesake in neither run, in one or in both.
fn beside_namesakes(in_release: Bool, in_candidate: Bool, fingerprint: Str) -> Row {
  before =
    run_of([(false, :passed), (false, :skipped)], item_name).first_items(1 + Int(in_release)).list()
  after = run_of([(false, :failed), (false, :skipped)], item_name)
    .first_items(1 + Int(in_candidate))
    .list()
  rows_of(before, after, fingerprint: fingerprint)[0]
}

test "in other runs, blocking always lasts, and tolerating just if the name was never shared" {
  shared = [each(false, true), each(false, true), each(false, true), each(false, true)]
  earlier = beside_namesakes(shared[0], shared[1], "earlier")
  later = beside_namesakes(shared[2], shared[3], "later")
  expect decided(earlier, :blocking).about(later) == :blocking
  expect decided(earlier, :tolerated).about(earlier) == :tolerated
  expect decided(earlier, :tolerated).about(later)
    == if shared.has(true) { none } else { some(Decision.tolerated) }
}

test "what an earlier version tolerated still is, just if its name wasn't shared" {
  is_shared = each(false, true)
  row = beside_namesakes(is_shared, false, "earlier")
  var made = json.decode<Decisions>(
    `{"marks":[[{"id":{"name":"adds item","repeat":0},"is_extra":false},{"decision":"tolerated",`
      + `"seen":{"category":"new_failure","cause":{"error":{"names":[],"pattern":""}},`
      + `"message":""},"note":"a reason"}]]}`
  )
  wanted = if is_shared { none } else { some(Decision.tolerated) }
  expect made.about(row) == wanted
  made.complete_old_marks([row])
  expect made.about(beside_namesakes(false, false, "later")) == wanted
}

// Every run of two tests whose names are alike enough for either to be taken for the other.
fn runs_of_lookalikes() -> List<List<Result>> {
  var all: List<List<Result>> = [[]]
  for name in ["Safari > login", "Firefox > login"] {
    all += all.flat_map(run => Status.all.map(status => run + [Result(name, status, "boom")]))
  }

  all
}

fn failing_name(row: Row) -> Text? {
  if row.pair.fails_now() { row.pair.after?.id.name } else { none }
}

fn names_on(row: Row) -> List<Text> {
  [row.pair.before, row.pair.after].filter_map(one => one?.id.name)
}

test "in any next candidate, tolerating covers just the same trouble, and blocking either name" {
  runs = runs_of_lookalikes()
  (release, candidate) = (each(runs), each(runs))
  laters = runs
    .flat_map(next => rows_of(release, next, fingerprint: "next"))
    .filter(row => row.cause is not none)
  for row in rows_of(release, candidate).filter(one => one.cause is not none) {
    (tolerated, blocking) = (decided(row, :tolerated), decided(row, :blocking))
    for later in laters {
      is_same_test = if failing_name(row) is some(name) {
        failing_name(later) == name
      } else {
        names_on(later) == names_on(row)
      }

      expect (tolerated.about(later) == :tolerated)
        == (is_same_test and later.category == row.category)
      expect (blocking.about(later) == :blocking)
        == names_on(later).any(name => names_on(row).has(name))
    }
  }
}
