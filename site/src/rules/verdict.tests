import ./helpers { rows_of }
import ./results { Result }

fn grounds(verdict: Verdict) -> List<(Ground, Int)> {
  verdict.reasons.map(reason => (reason.ground, reason.count))
}

test "one undecided new failure is enough to withhold approval" {
  all = rows_of([Result("one", :passed)], [Result("one", :failed), Result("two", :failed)])
  var decided = Decisions()
  decided.decide(all[..1], :tolerated)
  expect judge(all, decided, 0).outcome == :on_hold
  expect grounds(judge(all, decided, 0)) == [(:undecided_new, 1), (:tolerated, 1)]
  decided.decide(all[1..], :blocking)
  expect judge(all, decided, 0).outcome == :blocked
  decided.decide(all[1..], :tolerated)
  expect judge(all, decided, 0).outcome == :approved
}

test "an old failure needs no decision, unless its rename is only a guess" {
  before = [Result("adds item", :failed, "boom")]
  expect judge(rows_of(before, before), Decisions(), 0).outcome == :approved
  expect judge(rows_of(before, [Result("adds items", :failed, "boom")]), Decisions(), 0).outcome
    == :on_hold
}

test "a message in just one run is a change, and in neither is a reason of its own" {
  (silent, told) = ([Result("a", :failed)], [Result("a", :failed, "boom")])
  expect grounds(judge(rows_of(silent, told), Decisions(), 0)) == [(:undecided_changed, 1)]
  expect grounds(judge(rows_of(told, silent), Decisions(), 0)) == [(:undecided_changed, 1)]
  expect grounds(judge(rows_of(silent, silent), Decisions(), 0)) == [(:no_message, 1)]
}

test "nothing is approved on no evidence, or on evidence that wasn't all read" {
  (skipped, passed) = ([Result("a", :skipped)], [Result("a", :passed)])
  expect grounds(judge([], Decisions(), 0)) == [(:nothing_ran, 1)]
  expect grounds(judge(rows_of(skipped, skipped), Decisions(), 0)) == [(:nothing_ran, 1)]
  expect grounds(judge(rows_of(passed, passed), Decisions(), 2)) == [(:unread_lines, 2)]
}

test "either run, and either name of a renamed test, can make a name shared" {
  (was, now) = (Result("adds item", :failed, "boom"), Result("adds items", :failed, "boom"))
  (before, after) = each(
    ([was, Result("adds item", :skipped)].list(), [was].list()),
    ([was].list(), [was, Result("adds item", :passed)].list()),
    ([was, Result("adds item", :skipped)].list(), [now].list()),
    ([was].list(), [now, Result("adds items", :passed)].list()),
  )
  found = grounds(judge(rows_of(before, after), Decisions(), 0))
  expect found.filter(ground => ground.0 != :unconfirmed_rename) == [(:shared_name, 1)]
}
