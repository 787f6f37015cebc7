// What the page makes of a test that has several attempts, from reruns or from one report.
import test_tabs { BrowserTab, becomes_true, css, wait }
import ./page_helpers {
  change_candidate, choose, counts, drop, members, open_with, outcome, press, reasons, report,
  report_paragraphs, run_zone,
}

with test_tabs

fn add_rerun(tab: BrowserTab, text: Str, side: Str = "candidate") {
  tab.click("Edit runs")
  tab.click("Paste a rerun of the {side}")
  tab.type(css("#text-{side}"), text)
  tab.click("Compare")
}

test "a rerun tells a broken test from a flaky one, and only a new error in another undoes a decision" {
  tab = open_with(
    "PASS a\nPASS b\nPASS c\nFAIL d | old",
    "PASS a\nFAIL b | timeout\nFAIL c | timeout\nFAIL d | old",
  )
  add_rerun(tab, "PASS b\nFAIL c | timeout\nFAIL d | old")
  expect counts(tab) == ["New failure 1", "Flaky 1", "Old failure 1", "Passing 1"]
  expect outcome(tab) == "Not approved yet" and members(tab, 1) == ["b", "c"]
  expect reasons(tab)
    == ["1 new failure is undecided", "1 flaky test is undecided", "1 old failure carries over"]
  expect report(tab).contains("Candidate has 4 results: 2 failed, 1 flaky, 0 skipped, 1 passed")
  expect report_paragraphs(tab)[3]
    == "1 flaky test is undecided\n- timeout\n  - b (flaky, failed 1 of 2 attempts)"

  tab.click("b")
  expect tab.texts(css(".attempt")) == [
    "Attempt 1 passed in Pasted text",
    "Attempt 1 failed in Pasted text",
    "Attempt 2 passed in Pasted text (rerun 1)",
  ]
  tab.click("Close")

  press(tab, 1, "Tolerated")
  expect outcome(tab) == "Approved"
  add_rerun(tab, "FAIL c | timeout")
  expect outcome(tab) == "Approved"
  add_rerun(tab, "FAIL c | disk full")
  expect outcome(tab) == "Not approved yet"
  expect reasons(tab)
    == ["1 new failure is undecided", "1 test is tolerated", "1 old failure carries over"]
}

test "an old failure's rerun carries over just if it adds no error, and there's a message" {
  (error, rerun, category, wanted, group) = each(
    ("x", "PASS a", "Flaky 1", "Approved", "x"),
    ("x", "FAIL a | y", "Changed 1", "Not approved yet", "y"),
    ("Failed", "PASS a", "Flaky 1", "Not approved yet", "Failed"),
  )
  tab = open_with("FAIL a | {error}", "FAIL a | {error}")
  add_rerun(tab, rerun)
  expect counts(tab) == [category] and outcome(tab) == wanted
  expect tab.texts(css(".group h3")) == [group]
}

test "a test that was flaky in the release has passed there, and its error is known" {
  tab = open_with("FAIL a | x", "FAIL a | x")
  add_rerun(tab, "PASS a", side: "release")
  expect counts(tab) == ["New failure 1"] and outcome(tab) == "Not approved yet"
  change_candidate(tab, "PASS a")
  expect counts(tab) == ["Passing 1"] and outcome(tab) == "Approved"
  add_rerun(tab, "FAIL a | x")
  expect counts(tab) == ["Flaky 1"] and outcome(tab) == "Approved"
}

test "a guessed rename of a test that was flaky waits for her word" {
  tab = open_with("FAIL cart > pays | x", "PASS shop > pays")
  add_rerun(tab, "PASS cart > pays", side: "release")
  expect counts(tab) == ["Renamed 1"] and outcome(tab) == "Not approved yet"
  tab.click("Renames")
  expect tab.texts(css(".paired .warning")) == ["Was flaky"]
  tab.click("Same test: shop > pays")
  expect counts(tab) == ["Renamed 1"] and outcome(tab) == "Approved"
}

test "a skip in a rerun hides no failure, and a test that only a rerun ran has passed" {
  tab = open_with("PASS a\nPASS b\nPASS c", "FAIL a | x\nSKIP b")
  add_rerun(tab, "SKIP a\nPASS b\nPASS c")
  expect counts(tab) == ["New failure 1", "Passing 2"] and outcome(tab) == "Not approved yet"
  expect tab.texts(css(".member > *")) == ["a"]
}

test "a pass in a rerun doesn't meet a block, and opening the next candidate drops the rerun" {
  tab = open_with("PASS a", "FAIL a | x")
  press(tab, 1, "Blocking")
  add_rerun(tab, "PASS a")
  expect counts(tab) == ["Flaky 1"] and outcome(tab) == "Blocked"
  wait(1s)
  tab.reload()
  expect counts(tab) == ["Flaky 1"] and outcome(tab) == "Blocked"

  tab.click("Edit runs")
  if each(true, false) {
    drop(tab, run_zone("candidate"), [("next.txt", "PASS a")])
  } else {
    choose(tab, "Open files as the candidate", "next.txt", "PASS a")
  }

  expect tab.texts(css(".candidate .file .name")) == ["next.txt"]
  tab.click("Compare")
  expect counts(tab) == ["Passing 1"] and outcome(tab) == "Approved"
}

test "a rerun of a shared name is another namesake" {
  tab = open_with("PASS a\nPASS a", "FAIL a | x\nPASS a")
  add_rerun(tab, "PASS a")
  expect counts(tab) == ["New failure 1", "Passing 2"] and outcome(tab) == "Not approved yet"
}

test "a rerun ends a dismissal" {
  tab = open_with("PASS a", "PASS a\nnot ok")
  tab.click("These aren't test results")
  expect outcome(tab) == "Approved"
  add_rerun(tab, "PASS a")
  expect counts(tab) == ["Passing 1"] and outcome(tab) == "Not approved yet"
}

test "the dialog of a test that was flaky says so, and what it does now" {
  (line, category, meaning) = each(
    ("FAIL a | x", "New failure", "Fails every attempt, and didn't before"),
    ("PASS a", "Passing", "Passes every attempt"),
    ("SKIP a | no printer", "Skipped", "Is in the candidate, but wasn't run"),
  )
  tab = open_with("FAIL a | x\nPASS b", "{line}\nPASS b")
  add_rerun(tab, "PASS a", side: "release")
  tab.click("All results")
  tab.click(css(".results .test-link", text: "a"))
  expect tab.texts(css("dialog p.row > *")) == [category, meaning, "was flaky"]
  for text in ["Why it was skipped", "no printer"] {
    expect tab.has_text(css(".attempts.candidate"), text) == (category == "Skipped")
  }
}

// A JUnit report can have all of a test's attempts in it.

fn case(name: Str, inside: Str) -> Text { "<testcase name='{name}'>{inside}</testcase>" }

const boom = "<failure message='boom'/>"

test "a test that's flaky with a known error carries over" {
  tab = open_with(
    case("a", boom),
    case("a", "<flakyFailure message='boom'><system-out>try 1</system-out></flakyFailure>"),
  )
  expect counts(tab) == ["Flaky 1"] and outcome(tab) == "Approved"
  expect reasons(tab) == ["1 flaky test carries over"]
  expect tab.texts(css(".triage h2")) == ["Flaky tests"]
  expect tab.texts(css(".member > *")) == ["a", "failed 1 of 2 attempts"]
  expect tab.texts(css(".source")) == ["1 failed", "1 flaky"]
}

test "an old failure with a new error in a further attempt is changed" {
  tab = open_with(case("a", boom), case("a", "{boom}<rerunError message='disk full'/>"))
  expect counts(tab) == ["Changed 1"] and outcome(tab) == "Not approved yet"
  expect tab.texts(css(".group h3")) == ["disk full"]
  expect tab.texts(css(".member > *"))
    == ["a", "failed 2 of 2 attempts", "Also: boom", "Before: boom"]
  expect report_paragraphs(tab)[2].lines() == [
    "1 changed failure is undecided",
    "- disk full",
    "  - a (changed, failed 2 of 2 attempts)",
    "    Also: boom",
  ]
}

test "a group says that it has other kinds of error, even in a test that it doesn't show at first" {
  plain = List.filled_by(6, n => case("t{n}", boom)).join("")
  tab = open_with("PASS t0", plain + case("last", "{boom}<rerunFailure message='disk full'/>"))
  expect not members(tab, 1).has("last")
  expect tab.texts(css(".other-kinds")) == ["1 test here has other kinds of error too."]
}

fn other_kinds(tab: BrowserTab) -> List<Text> { tab.texts(css(".kind-counts li")) }

test "a group names its other kinds of error, without showing all its tests" {
  names = List.filled_by(9, n => "t{n + 1}")
  tab = open_with(
    names.map(name => "PASS {name}").join("\n"),
    names.map(name => "FAIL {name} | timeout").join("\n"),
  )
  expect other_kinds(tab).is_empty()
  tab.click("Edit runs")
  tab.click("Paste a rerun of the candidate")
  tab.type(css("#text-candidate"), "FAIL t7 | refused\nFAIL t8 | disk full\nFAIL t9 | refused")
  tab.click("Compare")
  expect counts(tab) == ["New failure 9"] and tab.count(css(".group")) == 1
  expect members(tab, 1) == names[..6]
  expect other_kinds(tab) == ["refused (2 tests)", "disk full (1 test)"]
}

fn failing_again(name: Str, messages: [Str]) -> Text {
  case(name, boom + messages.map(message => "<rerunFailure message='{message}'/>").join(""))
}

test "it names the five commonest, ties in order of text, and counts a test once for each" {
  (rarest, more) = each(("", ""), ("x", "and 1 more kind"), ("y x", "and 2 more kinds"))
  tab = open_with(
    "PASS one",
    [
      failing_again("one", ["slow: 1s", "b", "b", "b", "boom", ""]),
      failing_again("two", ["slow: 2s", "a", "A"]),
      failing_again("three", ["slow: 3s"] + rarest.words().list()),
    ].join(""),
  )
  wanted: List<Text> = [
    "slow: duration (3 tests)", "A (1 test)", "Failed with no message (1 test)", "a (1 test)",
    "b (1 test)", more,
  ]
  expect other_kinds(tab) == wanted.filter(line => line != "")
}

test "in a joined group, a test counts for a kind whether or not it goes by it" {
  tab = open_with(
    "PASS a",
    failing_again("a", ["boom boom"]) + case("b", "<failure message='boom boom'/>"),
  )
  expect other_kinds(tab) == ["boom boom (1 test)"]
  press(tab, 1, "Join them")
  expect other_kinds(tab) == ["boom boom (2 tests)"]
}

test "a test's dialog has each attempt in both runs, and the table finds it by any of them" {
  tab = open_with(
    case("a", "<flakyError message='boom'/>"),
    case("a", "{boom}<rerunError message='disk full'/>") + case("b", ""),
  )
  expect tab.texts(css(".member small")).has("was flaky")
  tab.click("a")
  expect tab.texts(css(".release .attempt strong")) == ["Attempt 1 failed", "Attempt 2 passed"]
  expect tab.texts(css(".candidate .attempt strong")) == ["Attempt 1 failed", "Attempt 2 failed"]
  expect tab.has_text(css(".attempts.release"), "boom")
    and not tab.has_text(css(".attempts.release"), "disk")
  expect tab.has_text(css(".attempts.candidate"), "boom")
    and tab.has_text(css(".attempts.candidate"), "disk full")
  tab.click("Close")

  tab.click("All results")
  tab.type(css(".results input[type=search]"), "boom")
  expect becomes_true(2s, () => tab.texts(css(".results .test-name")) == ["a"])
  expect tab.texts(css(".results samp")) == ["disk full"]
}
