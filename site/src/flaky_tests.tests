// What the page makes of a test that has several attempts.
import test_tabs { BrowserTab, becomes_true, css }
import ./page_helpers { counts, members, open_with, outcome, press, reasons, report_paragraphs }

with test_tabs

fn case(name: Str, inside: Str) -> Text { "<testcase name='{name}'>{inside}</testcase>" }

const boom = "<failure message='boom'/>"

test "a test that's flaky with a known error carries over" {
  tab = open_with(
    case("a", boom),
    case("a", "<flakyFailure message='boom'><system-out>try 1</system-out></flakyFailure>"),
  )
  expect counts(tab) == ["Flaky 1"] and outcome(tab) == "Approved"
  expect reasons(tab) == ["1 flaky test carries over"]
  expect tab.texts(css(".triage h2")) == ["Flaky tests"]
  expect tab.texts(css(".member > *")) == ["a", "failed 1 of 2 attempts"]
  expect tab.texts(css(".source")) == ["1 failed", "1 flaky"]
}

test "an old failure with a new error in a further attempt is changed" {
  tab = open_with(case("a", boom), case("a", "{boom}<rerunError message='disk full'/>"))
  expect counts(tab) == ["Changed 1"] and outcome(tab) == "Not approved yet"
  expect tab.texts(css(".group h3")) == ["disk full"]
  expect tab.texts(css(".member > *"))
    == ["a", "failed 2 of 2 attempts", "Also: boom", "Before: boom"]
  expect report_paragraphs(tab)[2].lines() == [
    "1 changed failure is undecided",
    "- disk full",
    "  - a (changed, failed 2 of 2 attempts)",
    "    Also: boom",
  ]
}

test "a group says that it has other kinds of error, even in a test that it doesn't show at first" {
  plain = List.filled_by(6, n => case("t{n}", boom)).join("")
  tab = open_with("PASS t0", plain + case("last", "{boom}<rerunFailure message='disk full'/>"))
  expect not members(tab, 1).has("last")
  expect tab.texts(css(".other-kinds")) == ["1 test here has other kinds of error too."]
}

fn other_kinds(tab: BrowserTab) -> List<Text> { tab.texts(css(".kind-counts li")) }

test "a group names its other kinds of error, without showing all its tests" {
  set_time_limit(120s)
  names = List.filled_by(9, n => "t{n + 1}")
  tab = open_with(
    names.map(name => "PASS {name}").join("\n"),
    names.map(name => "FAIL {name} | timeout").join("\n"),
  )
  expect other_kinds(tab).is_empty()
  tab.click("Edit runs")
  tab.click("Paste a rerun of the candidate")
  tab.type(css("#text-candidate"), "FAIL t7 | refused\nFAIL t8 | disk full\nFAIL t9 | refused")
  tab.click("Compare")
  expect counts(tab) == ["New failure 9"] and tab.count(css(".group")) == 1
  expect members(tab, 1) == names[..6]
  expect other_kinds(tab) == ["refused (2 tests)", "disk full (1 test)"]
}

fn failing_again(name: Str, messages: [Str]) -> Text {
  case(name, boom + messages.map(message => "<rerunFailure message='{message}'/>").join(""))
}

test "it names the five commonest, ties in order of text, and counts a test once for each" {
  set_time_limit(120s)
  (rarest, more) = each(("", ""), ("x", "and 1 more kind"), ("y x", "and 2 more kinds"))
  tab = open_with(
    "PASS one",
    [
      failing_again("one", ["slow: 1s", "b", "b", "b", "boom", ""]),
      failing_again("two", ["slow: 2s", "a", "A"]),
      failing_again("three", ["slow: 3s"] + rarest.words().list()),
    ].join(""),
  )
  wanted: List<Text> = [
    "slow: duration (3 tests)", "A (1 test)", "Failed with no message (1 test)", "a (1 test)",
    "b (1 test)", more,
  ]
  expect other_kinds(tab) == wanted.filter(line => line != "")
}

test "in a joined group, a test counts for a kind whether or not it goes by it" {
  set_time_limit(120s)
  tab = open_with(
    "PASS a",
    failing_again("a", ["boom boom"]) + case("b", "<failure message='boom boom'/>"),
  )
  expect other_kinds(tab) == ["boom boom (1 test)"]
  press(tab, 1, "Join them")
  expect other_kinds(tab) == ["boom boom (2 tests)"]
}

test "a test's dialog has each attempt in both runs, and the table finds it by any of them" {
  set_time_limit(120s)
  tab = open_with(
    case("a", "<flakyError message='boom'/>"),
    case("a", "{boom}<rerunError message='disk full'/>") + case("b", ""),
  )
  expect tab.texts(css(".member small")).has("was flaky")
  tab.click("a")
  expect tab.texts(css(".release .attempt strong")) == ["Attempt 1 failed", "Attempt 2 passed"]
  expect tab.texts(css(".candidate .attempt strong")) == ["Attempt 1 failed", "Attempt 2 failed"]
  expect tab.has_text(css(".attempts.release"), "boom")
    and not tab.has_text(css(".attempts.release"), "disk")
  expect tab.has_text(css(".attempts.candidate"), "boom")
    and tab.has_text(css(".attempts.candidate"), "disk full")
  tab.click("Close")

  tab.click("All results")
  tab.type(css(".results input[type=search]"), "boom")
  expect becomes_true(2s, () => tab.texts(css(".results .test-name")) == ["a"])
  expect tab.texts(css(".results samp")) == ["disk full"]
}
