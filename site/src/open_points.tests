// Moving on waits until nothing but a block withholds approval.
import test_tabs { BrowserTab, css, open_tab, wait }
import ./page_helpers { counts, move_on, open_with, outcome, press, reasons }

with test_tabs

// What the page gives as its reasons for not moving on.
fn refusal(tab: BrowserTab) -> List<Text> { tab.texts(css(".open-points li")) }

test "she can't move on from an undecided failure until she has decided it" {
  set_time_limit(120s)
  tab = open_with("PASS a", "FAIL a | x")
  expect refusal(tab).is_empty()
  tab.click("Next release")
  expect not tab.is_visible("Compare") and refusal(tab) == ["1 new failure is undecided"]
  expect counts(tab) == ["New failure 1"] and outcome(tab) == "Not approved yet"

  (decision, wanted) = each(("Tolerated", "Approved"), ("Blocking", "Blocked"))
  press(tab, 1, decision)
  expect refusal(tab).is_empty()
  move_on(tab, "FAIL a | x")
  expect counts(tab) == ["Old failure 1"] and outcome(tab) == wanted
}

test "nor if another tab takes a decision back, before she's asked or while she is" {
  set_time_limit(120s)
  first = open_with("PASS a", "FAIL a | x")
  press(first, 1, "Tolerated")
  wait(1s)
  second = open_tab("/")
  first.click("Next release")
  first.type("Candidate's results", "FAIL a | x")
  is_asked_first = each(false, true)
  if is_asked_first { first.click("Compare") }
  press(second, 1, "Tolerated")
  wait(1s)
  if not is_asked_first { first.click("Compare") }
  first.click("Replace")
  expect refusal(first) == ["1 new failure is undecided"]
  expect first.value("Candidate's results") == "FAIL a | x"

  first.click("Cancel")
  for _ in 0..2 {
    expect counts(first) == ["New failure 1"] and outcome(first) == "Not approved yet"
    wait(1s)
    first.reload()
  }
}

test "once that tab has decided again, the notice goes and she can go on with what she pasted" {
  first = open_with("PASS a", "FAIL a | x")
  press(first, 1, "Tolerated")
  wait(1s)
  second = open_tab("/")
  first.click("Next release")
  first.type("Candidate's results", "FAIL a | x")
  press(second, 1, "Tolerated")
  wait(1s)
  first.click("Compare")
  first.click("Replace")
  expect first.has_text(css(".open-points"), "The desk has changed since you began.")

  press(second, 1, "Tolerated")
  wait(1s)
  expect first.count(css(".open-points")) == 0
  expect first.value("Candidate's results") == "FAIL a | x"
  first.click("Compare")
  first.click("Replace")
  expect counts(first) == ["Old failure 1"] and outcome(first) == "Approved"
}

table Desk | release: Str           | candidate: Str                                | reason: Str {
  changed  | "FAIL a | x"           | "FAIL a | y"                                  | "1 changed failure is undecided"
  flaky    | "PASS a"               | "<testcase name='a'><flakyError/></testcase>" | "1 flaky test is undecided"
  vanished | "PASS a\nPASS b"       | "PASS b"                                      | "1 test that stopped running is undecided"
  skipped  | "PASS a\nPASS b"       | "SKIP a\nPASS b"                              | "1 test that stopped running is undecided"
  silent   | "FAIL a"               | "FAIL a"                                      | "1 failure has no message to compare"
  namesake | "FAIL a | x\nPASS a"   | "FAIL a | x\nPASS a"                          | "1 failure shares its name with another test"
  renamed  | "FAIL cart > pays | x" | "FAIL shop > pays | x"                        | "1 failing test's rename is unconfirmed"
  unread   | "PASS a"               | "PASS a\nnot ok"                              | "1 line or file wasn't understood"
  idle     | "SKIP a"               | "SKIP a"                                      | "No test ran in the candidate"
}

test "nor from anything else that withholds approval" {
  set_time_limit(120s)
  desk = each(Desk.all)
  tab = open_with(desk.release, desk.candidate)
  tab.click("Next release")
  expect not tab.is_visible("Compare") and refusal(tab) == [desk.reason]
}

test "a block hides no open point, and isn't one" {
  set_time_limit(120s)
  tab = open_with("PASS a\nPASS b", "FAIL a | x\nFAIL b | y")
  press(tab, 1, "Blocking")
  tab.click("Next release")
  expect outcome(tab) == "Blocked" and refusal(tab) == ["1 new failure is undecided"]
}

test "nor is an old failure" {
  set_time_limit(120s)
  tab = open_with("FAIL a | x", "FAIL a | x")
  move_on(tab, "PASS a")
  expect reasons(tab) == ["1 test is fixed"]
}

fn is_in_view(tab: BrowserTab, target: Str) -> Bool {
  box = tab.bounding_box(target)
  0 <= box.y and box.y + box.height <= 600 and not tab.overflows_horizontally(css("html"))
}

test "the reasons are in view on either screen, however far down she was, on a phone too" {
  set_time_limit(120s)
  first = open_with("PASS a", "FAIL a | x")
  first.resize(each(1280, 360), 600)
  first.scroll_by(css("h1"), 0, 5000)
  first.click("Next release")
  expect is_in_view(first, css(".open-points"))

  press(first, 1, "Tolerated")
  wait(1s)
  first.click("Next release")
  first.type("Candidate's results", "FAIL a | x")
  press(open_tab("/"), 1, "Tolerated")
  wait(1s)
  first.click("Compare")
  first.click("Replace")
  wait(1s)
  expect is_in_view(first, css(".open-points"))
}
