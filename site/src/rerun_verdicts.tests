// From a run and its reruns to the verdict that's shown.
import test_tabs { BrowserTab, css, wait }
import ./page_helpers {
  change_candidate, choose, counts, drop, members, open_with, outcome, press, reasons, report,
  report_paragraphs, run_zone,
}

with test_tabs

fn add_rerun(tab: BrowserTab, text: Str, side: Str = "candidate") {
  tab.click("Edit runs")
  tab.click("Paste a rerun of the {side}")
  tab.type(css("#text-{side}"), text)
  tab.click("Compare")
}

test "a rerun tells a broken test from a flaky one, and only a new error in another undoes a decision" {
  set_time_limit(120s)
  tab = open_with(
    "PASS a\nPASS b\nPASS c\nFAIL d | old",
    "PASS a\nFAIL b | timeout\nFAIL c | timeout\nFAIL d | old",
  )
  add_rerun(tab, "PASS b\nFAIL c | timeout\nFAIL d | old")
  expect counts(tab) == ["New failure 1", "Flaky 1", "Old failure 1", "Passing 1"]
  expect outcome(tab) == "Not approved yet" and members(tab, 1) == ["b", "c"]
  expect reasons(tab)
    == ["1 new failure is undecided", "1 flaky test is undecided", "1 old failure carries over"]
  expect report(tab).contains("Candidate has 4 results: 2 failed, 1 flaky, 0 skipped, 1 passed")
  expect report_paragraphs(tab)[3]
    == "1 flaky test is undecided\n- timeout\n  - b (flaky, failed 1 of 2 attempts)"

  tab.click("b")
  expect tab.texts(css(".attempt")) == [
    "Attempt 1 passed in Pasted text",
    "Attempt 1 failed in Pasted text",
    "Attempt 2 passed in Pasted text (rerun 1)",
  ]
  tab.click("Close")

  press(tab, 1, "Tolerated")
  expect outcome(tab) == "Approved"
  add_rerun(tab, "FAIL c | timeout")
  expect outcome(tab) == "Approved"
  add_rerun(tab, "FAIL c | disk full")
  expect outcome(tab) == "Not approved yet"
  expect reasons(tab)
    == ["1 new failure is undecided", "1 test is tolerated", "1 old failure carries over"]
}

test "an old failure's rerun carries over just if it adds no error, and there's a message" {
  set_time_limit(120s)
  (error, rerun, category, wanted, group) = each(
    ("x", "PASS a", "Flaky 1", "Approved", "x"),
    ("x", "FAIL a | y", "Changed 1", "Not approved yet", "y"),
    ("Failed", "PASS a", "Flaky 1", "Not approved yet", "Failed"),
  )
  tab = open_with("FAIL a | {error}", "FAIL a | {error}")
  add_rerun(tab, rerun)
  expect counts(tab) == [category] and outcome(tab) == wanted
  expect tab.texts(css(".group h3")) == [group]
}

test "a test that was flaky in the release has passed there, and its error is known" {
  set_time_limit(120s)
  tab = open_with("FAIL a | x", "FAIL a | x")
  add_rerun(tab, "PASS a", side: "release")
  expect counts(tab) == ["New failure 1"] and outcome(tab) == "Not approved yet"
  change_candidate(tab, "PASS a")
  expect counts(tab) == ["Passing 1"] and outcome(tab) == "Approved"
  add_rerun(tab, "FAIL a | x")
  expect counts(tab) == ["Flaky 1"] and outcome(tab) == "Approved"
}

test "a guessed rename of a test that was flaky waits for her word" {
  set_time_limit(120s)
  tab = open_with("FAIL cart > pays | x", "PASS shop > pays")
  add_rerun(tab, "PASS cart > pays", side: "release")
  expect counts(tab) == ["Renamed 1"] and outcome(tab) == "Not approved yet"
  tab.click("Renames")
  expect tab.texts(css(".paired .warning")) == ["Was flaky"]
  tab.click("Same test: shop > pays")
  expect counts(tab) == ["Renamed 1"] and outcome(tab) == "Approved"
}

test "a skip in a rerun hides no failure, and a test that only a rerun ran has passed" {
  set_time_limit(120s)
  tab = open_with("PASS a\nPASS b\nPASS c", "FAIL a | x\nSKIP b")
  add_rerun(tab, "SKIP a\nPASS b\nPASS c")
  expect counts(tab) == ["New failure 1", "Passing 2"] and outcome(tab) == "Not approved yet"
  expect tab.texts(css(".member > *")) == ["a"]
}

test "a pass in a rerun doesn't meet a block, and opening the next candidate drops the rerun" {
  set_time_limit(120s)
  tab = open_with("PASS a", "FAIL a | x")
  press(tab, 1, "Blocking")
  add_rerun(tab, "PASS a")
  expect counts(tab) == ["Flaky 1"] and outcome(tab) == "Blocked"
  wait(1s)
  tab.reload()
  expect counts(tab) == ["Flaky 1"] and outcome(tab) == "Blocked"

  tab.click("Edit runs")
  if each(true, false) {
    drop(tab, run_zone("candidate"), [("next.txt", "PASS a")])
  } else {
    choose(tab, "Open files as the candidate", "next.txt", "PASS a")
  }

  expect tab.texts(css(".candidate .file .name")) == ["next.txt"]
  tab.click("Compare")
  expect counts(tab) == ["Passing 1"] and outcome(tab) == "Approved"
}

test "a rerun of a shared name is another namesake" {
  set_time_limit(120s)
  tab = open_with("PASS a\nPASS a", "FAIL a | x\nPASS a")
  add_rerun(tab, "PASS a")
  expect counts(tab) == ["New failure 1", "Passing 2"] and outcome(tab) == "Not approved yet"
}

test "a rerun ends a dismissal" {
  set_time_limit(120s)
  tab = open_with("PASS a", "PASS a\nnot ok")
  tab.click("These aren't test results")
  expect outcome(tab) == "Approved"
  add_rerun(tab, "PASS a")
  expect counts(tab) == ["Passing 1"] and outcome(tab) == "Not approved yet"
}

test "the dialog of a test that was flaky says so, and what it does now" {
  (line, category, meaning) = each(
    ("FAIL a | x", "New failure", "Fails every attempt, and didn't before"),
    ("PASS a", "Passing", "Passes every attempt"),
    ("SKIP a | no printer", "Skipped", "Is in the candidate, but wasn't run"),
  )
  tab = open_with("FAIL a | x\nPASS b", "{line}\nPASS b")
  add_rerun(tab, "PASS a", side: "release")
  tab.click("All results")
  tab.click(css(".results .test-link", text: "a"))
  expect tab.texts(css("dialog p.row > *")) == [category, meaning, "was flaky"]
  for text in ["Why it was skipped", "no printer"] {
    expect tab.has_text(css(".attempts.candidate"), text) == (category == "Skipped")
  }
}
