import ./helpers { rows_of, run_of, tried }
import ./results { Result, Status }

fn grounds(verdict: Verdict) -> List<(Ground, Int)> {
  verdict.reasons.map(reason => (reason.ground, reason.count))
}

test "one undecided new failure is enough to withhold approval" {
  all = rows_of([Result("one", :passed)], [Result("one", :failed), Result("two", :failed)])
  var decided = Decisions()
  decided.decide(all[..1], :tolerated)
  expect judge(all, decided, Map(), Unseen {}).outcome == :on_hold
  expect grounds(judge(all, decided, Map(), Unseen {})) == [(:undecided_new, 1), (:tolerated, 1)]
  decided.decide(all[1..], :blocking)
  expect judge(all, decided, Map(), Unseen {}).outcome == :blocked
  decided.decide(all[1..], :tolerated)
  expect judge(all, decided, Map(), Unseen {}).outcome == :approved
}

test "an old failure needs no decision, unless its rename is only a guess" {
  before = [Result("adds item", :failed, "boom")]
  expect judge(rows_of(before, before), Decisions(), Map(), Unseen {}).outcome == :approved
  expect judge(
    rows_of(before, [Result("adds items", :failed, "boom")]),
    Decisions(),
    Map(),
    Unseen {},
  ).outcome == :on_hold
}

test "a message in just one run is a change, and in neither is a reason of its own" {
  (silent, told) = ([Result("a", :failed)], [Result("a", :failed, "boom")])
  expect grounds(judge(rows_of(silent, told), Decisions(), Map(), Unseen {}))
    == [(:undecided_changed, 1)]
  expect grounds(judge(rows_of(told, silent), Decisions(), Map(), Unseen {}))
    == [(:undecided_changed, 1)]
  expect grounds(judge(rows_of(silent, silent), Decisions(), Map(), Unseen {}))
    == [(:no_message, 1)]
}

test "nothing is approved on no evidence, or on evidence that wasn't all read" {
  (skipped, passed) = ([Result("a", :skipped)], [Result("a", :passed)])
  expect grounds(judge([], Decisions(), Map(), Unseen {})) == [(:nothing_ran, 1)]
  expect grounds(judge(rows_of(skipped, skipped), Decisions(), Map(), Unseen {}))
    == [(:nothing_ran, 1)]
  expect grounds(judge(rows_of(passed, passed), Decisions(), Map(), Unseen { lines: 2 }))
    == [(:unread_lines, 2)]
}

test "either run, and either name of a renamed test, can make a name shared" {
  (was, now) = (Result("adds item", :failed, "boom"), Result("adds items", :failed, "boom"))
  (before, after) = each(
    ([was, Result("adds item", :skipped)].list(), [was].list()),
    ([was].list(), [was, Result("adds item", :passed)].list()),
    ([was, Result("adds item", :skipped)].list(), [now].list()),
    ([was].list(), [now, Result("adds items", :passed)].list()),
  )
  found = grounds(judge(rows_of(before, after), Decisions(), Map(), Unseen {}))
  expect found.filter(ground => ground.0 != :unconfirmed_rename) == [(:shared_name, 1)]
}

// The two names are alike, so runs of them have both namesakes and renames.
fn suite_name(is_moved: Bool) -> Text {
  if is_moved { "shop > pays" } else { "cart > pays" }
}

test "in any next candidate, a blocking test blocks unless it's there and passes" (
  was: List<(Bool, Status)>,
  now: List<(Bool, Status)>,
  next: List<(Bool, Status)>,
) {
  release = run_of(was.first_items(3), suite_name)
  candidate = run_of(now.first_items(3), suite_name)
  next_candidate = run_of(next.first_items(3), suite_name)
  later = rows_of(release, next_candidate, fingerprint: "next")
  for row in rows_of(release, candidate).filter(one => one.cause is not none) {
    var decided = Decisions()
    decided.decide([row], :blocking)
    is_blocked = judge(later, decided, Map(), Unseen {}).outcome == :blocked

    found =
      next_candidate.filter(one => one.id == row.pair.id() or one.id == row.pair.rename()?.from)
    if found.is_empty() or found.any(one => one.status != :passed) {
      expect is_blocked
    } else if not row.has_shared_name and later.all(one => not one.has_shared_name) {
      expect not is_blocked
    }
  }
}

fn undecided(before: [Result], after: [Result]) -> List<Ground> {
  judge(rows_of(before, after), Decisions(), Map(), Unseen {}).reasons.map(reason => reason.ground)
}

test "a flaky test carries over just if its errors are all known" {
  before = [tried("a", each(["x"].list(), ["ok", "x"].list(), ["", "y", "x"].list()))]
  expect undecided(before, [tried("a", ["x", "ok"])]) == [:old_flaky]
  expect undecided(before, [tried("a", ["x", "ok", "z"])]) == [:undecided_flaky]
  expect undecided([], [tried("a", ["x", "ok"])]) == [:undecided_flaky]
}

test "nothing carries over with a shared name, or with an attempt that has no message" {
  last = each("ok", "x")
  silent = tried("a", ["x", each("", "Failed"), last])
  expect undecided([silent], [silent]) == [:no_message]
  namesakes = [tried("a", ["x", last]), tried("a", ["ok"])]
  expect undecided(namesakes, namesakes) == [:shared_name]
}

test "a test that was flaky counts as having passed, but its rename waits for her word" {
  before = [tried("adds item", ["x", "ok"]), tried("b", ["ok"])]
  expect undecided(before, [tried("adds item", ["x", "x"]), before[1]]) == [:undecided_new]
  expect undecided(before, [tried("adds item", ["ok"]), before[1]]) == []
  expect undecided(before, [before[1]]) == [:undecided_stopped]
  expect undecided(before, [tried("adds items", ["ok"]), before[1]]) == [:unconfirmed_rename]
}
