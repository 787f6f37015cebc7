// Moving on, so that the candidate becomes the last release, and when that's refused.
import test_tabs { BrowserTab, css, open_tab, wait }
import ./page_helpers {
  change_candidate, choose, counts, drop, members, move_on, open_with, outcome, press, reasons,
  report, run_zone,
}

with test_tabs

fn open_v2() -> BrowserTab {
  tab = open_with("PASS a\nFAIL b | x", "PASS a\nPASS b")
  tab.click("Edit runs")
  tab.type("Last release's name", "v1")
  tab.type("Candidate's name", "v2")
  tab.click("Compare")
  tab
}

fn open_tolerated() -> BrowserTab {
  tab = open_with("PASS a", "FAIL a | x")
  press(tab, 1, "Tolerated")
  tab.type("Why it's tolerated", "bug 12")
  tab.press("enter")
  tab
}

data SavedRuns { release: Text, candidate: Text }

// The JSON that's stored for each run.
fn saved_runs(tab: BrowserTab) -> SavedRuns {
  text = tab.stored_file("desk/runs")?.text() else panic("they were saved")
  (release, candidate) = text.cut_text(`,"candidate":`)
  SavedRuns {
    release: release.strip_prefix(`{"pasted":{"release":`) else panic("it has a release"),
    candidate: candidate?.strip_suffix("}}") else panic("it has a candidate"),
  }
}

test "the candidate becomes the last release, and the next is measured against it" {
  tab = open_v2()
  tab.click("Next release")
  expect tab.value("Last release's name") == "v2"
  expect tab.value("Last release's results") == "PASS a\nPASS b"
  expect tab.value("Candidate's name") == "" and tab.value("Candidate's results") == ""
  expect tab.is_focused("Candidate's results") and tab.is_disabled("Compare")
  tab.type("Candidate's results", "PASS a\nFAIL b | x")
  tab.click("Compare")
  tab.click("Replace")
  for _ in 0..2 {
    expect counts(tab) == ["New failure 1", "Passing 1"]
    expect report(tab).lines()[0] == "Verdict on Candidate: Not approved yet"
    wait(1s)
    tab.reload()
  }
}

test "a failure that shipped is an old one, with nothing tolerated and nothing to undo" {
  tab = open_tolerated()
  expect report(tab).contains("bug 12") and not tab.is_disabled("Undo")
  move_on(tab, "FAIL a | x")
  expect counts(tab) == ["Old failure 1"] and outcome(tab) == "Approved"
  expect reasons(tab) == ["1 old failure carries over"] and not report(tab).contains("bug 12")
  expect tab.is_disabled("Undo") and tab.is_disabled("Redo")
}

test "one that shipped with another error is changed" {
  tab = open_tolerated()
  move_on(tab, "FAIL a | y")
  expect counts(tab) == ["Changed 1"] and outcome(tab) == "Not approved yet"
}

test "declining keeps what was pasted, and Cancel leaves the desk as it was" {
  tab = open_tolerated()
  tab.click("Next release")
  tab.type("Candidate's results", "PASS a")
  tab.click("Compare")
  tab.click(css("dialog button", text: "Cancel"))
  expect tab.value("Candidate's results") == "PASS a"
  tab.click("Cancel")
  expect not tab.is_disabled("Undo")
  for _ in 0..2 {
    expect counts(tab) == ["New failure 1"] and outcome(tab) == "Approved"
    expect tab.value("Why it's tolerated") == "bug 12"
    wait(1s)
    tab.reload()
  }
}

test "the candidate's files and reruns go with it, in order" {
  tab = open_with("PASS a\nPASS b", "PASS a")
  tab.click("Edit runs")
  drop(tab, run_zone("candidate"), [("one.txt", "PASS a"), ("two.txt", "FAIL b | x")])
  choose(tab, "Open a rerun of the candidate", "again.txt", "PASS b")
  tab.click("Compare")
  press(tab, 1, "Tolerated")
  tab.click("Next release")
  expect tab.texts(css(".release h4, .release .file .name"))
    == ["Files", "one.txt", "two.txt", "Rerun 1", "again.txt"]
  expect tab.texts(css(".found"))
    == ["2 results: 0 failed, 1 flaky, 0 skipped, 1 passed", "No results yet"]
  tab.click("Cancel")
  move_on(tab, "PASS a\nFAIL b | x")
  expect counts(tab) == ["New failure 1", "Passing 1"] and outcome(tab) == "Not approved yet"
}

test "the masks stay as they were" {
  tab = open_with("FAIL a | took 5 ms", "FAIL a | took 5 ms")
  (is_masked, count, wanted) =
    each((false, "Changed 1", "Not approved yet"), (true, "Old failure 1", "Approved"))
  tab.click("Masks")
  if not is_masked { tab.click("Durations") }
  move_on(tab, "FAIL a | took 7 ms")
  expect counts(tab) == [count] and outcome(tab) == wanted
  tab.click("Masks")
  expect tab.is_checked("Durations") == is_masked
}

test "a line that was set aside is asked about again, in the last release" {
  tab = open_with("PASS a", "PASS a\nnot ok")
  tab.click("These aren't test results")
  move_on(tab, "PASS a")
  expect counts(tab) == ["Passing 1"] and outcome(tab) == "Not approved yet"
  expect tab.texts(css(".unread li")) == ["Last release, line 2: not ok"]
}

test "groups that were made by hand go, and so does a decision, even if the runs are the same" {
  run = "FAIL one | x\nFAIL two | x"
  tab = open_with(run, run)
  press(tab, 1, "Split…")
  tab.click("Split off two")
  tab.click("Split off 1 test")
  press(tab, 2, "Tolerated")
  expect members(tab, 1) == ["one"]
  move_on(tab, run)
  expect members(tab, 1) == ["one", "two"] and reasons(tab) == ["2 old failures carry over"]
  expect tab.is_disabled("Undo")
}

test "answers about renames go, and the last release can be edited on the way" {
  tab = open_with("FAIL cart > pays | x", "PASS shop > pays")
  tab.click("Renames")
  answer = each("Same test", "Different tests")
  tab.click("{answer}: shop > pays")
  if answer == "Different tests" {
    tab.click("Groups")
    press(tab, 1, "Tolerated")
  }

  tab.click("Next release")
  tab.type("Last release's results", "FAIL cart > pays | x")
  tab.type("Candidate's results", "PASS shop > pays")
  tab.click("Compare")
  tab.click("Replace")
  expect reasons(tab) == ["1 failing test's rename is unconfirmed"]
}

test "a block stays, with its note, until its test passes" {
  tab = open_with("PASS a\nPASS b", "FAIL a | x\nPASS b")
  press(tab, 1, "Blocking")
  tab.type("Why it's blocking", "SHOP-9")
  move_on(tab, "FAIL a | x\nPASS b")
  expect counts(tab) == ["Old failure 1", "Passing 1"] and outcome(tab) == "Blocked"
  expect tab.value("Why it's blocking") == "SHOP-9"
  move_on(tab, "PASS b")
  expect outcome(tab) == "Blocked"
  move_on(tab, "PASS b")
  expect tab.texts(css(".blocked-test > *")) == ["a (missing)", "SHOP-9"]
  change_candidate(tab, "PASS a\nPASS b")
  expect outcome(tab) == "Approved"
}

test "a blocked test that shipped under a confirmed name isn't missing in the next release" {
  tab = open_with("PASS cart > pays", "FAIL cart > pays | boom")
  press(tab, 1, "Blocking")
  change_candidate(tab, "PASS shop > pays")
  tab.click("Renames")
  tab.click("Same test: shop > pays")
  move_on(tab, "PASS shop > pays")
  expect outcome(tab) == "Approved"
  change_candidate(tab, "FAIL shop > pays | boom")
  expect reasons(tab) == ["1 test is marked blocking"]
  press(tab, 1, "Tolerated")
  expect outcome(tab) == "Approved"
}

test "the last release is saved just as the candidate was, whatever its files hold" {
  tab = open_with("PASS a", "PASS a")
  tab.click("Edit runs")
  drop(tab, run_zone("candidate"), [
    ("a.txt", "PASS a\r\nFAIL b\r\n\tboom \r\n"),
    ("b.txt", [0xff, 0xfe]),
  ])
  tab.click("Paste a rerun of the candidate")
  tab.click("Compare")
  press(tab, 1, "Tolerated")
  tab.click("These aren't test results")
  wait(1s)
  shipped = saved_runs(tab).candidate
  expect shipped.contains(`FAIL b\r\n`) and shipped.contains("b.txt")
  move_on(tab, "PASS a")
  wait(1s)
  expect saved_runs(tab).release == shipped
}

test "another tab sees nothing until she agrees, and what it did meanwhile isn't lost unseen" {
  first = open_tolerated()
  wait(1s)
  second = open_tab("/")
  second.click("Next release")
  second.type("Candidate's results", "FAIL a | x")
  second.click("Compare")
  wait(1s)
  warning = "Another tab has changed its runs"
  expect reasons(first) == ["1 test is tolerated"] and not second.has_text(css("dialog"), warning)
  second.press("escape")

  change_candidate(first, "FAIL a | y")
  press(first, 1, "Blocking")
  wait(1s)
  second.click("Compare")
  expect second.has_text(css("dialog"), warning)
  second.click("Replace")
  wait(1s)
  for tab in [first, second] {
    expect counts(tab) == ["Old failure 1"] and outcome(tab) == "Blocked"
    expect tab.is_disabled("Undo")
  }
}

test "she can't move on while the review can't be read, even once she has been asked" {
  tab = open_tolerated()
  wait(1s)
  shipped = saved_runs(tab)
  tab.click("Next release")
  tab.type("Candidate's results", "PASS a")
  tab.click("Compare")
  tab.store_file("desk/review", "damaged".bytes)
  wait(1s)
  tab.click("Replace")
  expect tab.is_disabled("Compare")
  tab.click("Cancel")
  wait(1s)
  expect tab.is_disabled("Next release") and saved_runs(tab) == shipped
  expect tab.stored_file("desk/review")?.text() == "damaged"
}

test "the example has no Next release" {
  expect not open_tab("/").is_visible("Next release")
  expect open_with("PASS a", "PASS a").is_visible("Next release")
}

test "the top bar fits a phone with it, and so does its screen" {
  tab = open_v2()
  tab.resize(360, 740)
  expect not tab.overflows_horizontally(css("html"))
  tab.click("Next release")
  expect not tab.overflows_horizontally(css("html")) and tab.is_focused("Candidate's results")
}

// Moving on waits until nothing but a block withholds approval.

// What the page gives as its reasons for not moving on.
fn refusal(tab: BrowserTab) -> List<Text> { tab.texts(css(".open-points li")) }

test "she can't move on from an undecided failure until she has decided it" {
  tab = open_with("PASS a", "FAIL a | x")
  expect refusal(tab).is_empty()
  tab.click("Next release")
  expect not tab.is_visible("Compare") and refusal(tab) == ["1 new failure is undecided"]
  expect counts(tab) == ["New failure 1"] and outcome(tab) == "Not approved yet"

  (decision, wanted) = each(("Tolerated", "Approved"), ("Blocking", "Blocked"))
  press(tab, 1, decision)
  expect refusal(tab).is_empty()
  move_on(tab, "FAIL a | x")
  expect counts(tab) == ["Old failure 1"] and outcome(tab) == wanted
}

test "nor if another tab takes a decision back, before she's asked or while she is" {
  first = open_with("PASS a", "FAIL a | x")
  press(first, 1, "Tolerated")
  wait(1s)
  second = open_tab("/")
  first.click("Next release")
  first.type("Candidate's results", "FAIL a | x")
  is_asked_first = each(false, true)
  if is_asked_first { first.click("Compare") }
  press(second, 1, "Tolerated")
  wait(1s)
  if not is_asked_first { first.click("Compare") }
  first.click("Replace")
  expect refusal(first) == ["1 new failure is undecided"]
  expect first.value("Candidate's results") == "FAIL a | x"

  first.click("Cancel")
  for _ in 0..2 {
    expect counts(first) == ["New failure 1"] and outcome(first) == "Not approved yet"
    wait(1s)
    first.reload()
  }
}

test "once that tab has decided again, the notice goes and she can go on with what she pasted" {
  first = open_with("PASS a", "FAIL a | x")
  press(first, 1, "Tolerated")
  wait(1s)
  second = open_tab("/")
  first.click("Next release")
  first.type("Candidate's results", "FAIL a | x")
  press(second, 1, "Tolerated")
  wait(1s)
  first.click("Compare")
  first.click("Replace")
  expect first.has_text(css(".open-points"), "The desk has changed since you began.")

  press(second, 1, "Tolerated")
  wait(1s)
  expect first.count(css(".open-points")) == 0
  expect first.value("Candidate's results") == "FAIL a | x"
  first.click("Compare")
  first.click("Replace")
  expect counts(first) == ["Old failure 1"] and outcome(first) == "Approved"
}

table Desk | release: Str           | candidate: Str                                | reason: Str {
  changed  | "FAIL a | x"           | "FAIL a | y"                                  | "1 changed failure is undecided"
  flaky    | "PASS a"               | "<testcase name='a'><flakyError/></testcase>" | "1 flaky test is undecided"
  vanished | "PASS a\nPASS b"       | "PASS b"                                      | "1 test that stopped running is undecided"
  skipped  | "PASS a\nPASS b"       | "SKIP a\nPASS b"                              | "1 test that stopped running is undecided"
  silent   | "FAIL a"               | "FAIL a"                                      | "1 failure has no message to compare"
  namesake | "FAIL a | x\nPASS a"   | "FAIL a | x\nPASS a"                          | "1 failure shares its name with another test"
  renamed  | "FAIL cart > pays | x" | "FAIL shop > pays | x"                        | "1 failing test's rename is unconfirmed"
  unread   | "PASS a"               | "PASS a\nnot ok"                              | "1 line or file wasn't understood"
  idle     | "SKIP a"               | "SKIP a"                                      | "No test ran in the candidate"
}

test "nor from anything else that withholds approval" {
  desk = each(Desk.all)
  tab = open_with(desk.release, desk.candidate)
  tab.click("Next release")
  expect not tab.is_visible("Compare") and refusal(tab) == [desk.reason]
}

test "a block hides no open point, and isn't one" {
  tab = open_with("PASS a\nPASS b", "FAIL a | x\nFAIL b | y")
  press(tab, 1, "Blocking")
  tab.click("Next release")
  expect outcome(tab) == "Blocked" and refusal(tab) == ["1 new failure is undecided"]
}

test "nor is an old failure" {
  tab = open_with("FAIL a | x", "FAIL a | x")
  move_on(tab, "PASS a")
  expect reasons(tab) == ["1 test is fixed"]
}

fn is_in_view(tab: BrowserTab, target: Str) -> Bool {
  box = tab.bounding_box(target)
  0 <= box.y and box.y + box.height <= 600 and not tab.overflows_horizontally(css("html"))
}

test "the reasons are in view on either screen, however far down she was, on a phone too" {
  first = open_with("PASS a", "FAIL a | x")
  first.resize(each(1280, 360), 600)
  first.scroll_by(css("h1"), 0, 5000)
  first.click("Next release")
  expect is_in_view(first, css(".open-points"))

  press(first, 1, "Tolerated")
  wait(1s)
  first.click("Next release")
  first.type("Candidate's results", "FAIL a | x")
  press(open_tab("/"), 1, "Tolerated")
  wait(1s)
  first.click("Compare")
  first.click("Replace")
  wait(1s)
  expect is_in_view(first, css(".open-points"))
}
