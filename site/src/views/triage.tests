import test_tabs { css, open_tab }
import ../page_helpers { in_group, members, open_with, outcome, press, reasons, report }

with test_tabs

test "the example's failures are grouped by their masked messages" {
  tab = open_tab("/")
  expect tab.texts(css(".triage h2"))
    == ["New breakage", "Changed failures", "Stopped running", "Old failures"]
  expect tab.texts(css(".group h3")) == [
    "TimeoutError: gateway silent for duration on req_id, sent time",
    "TypeError: Cannot read properties of undefined (reading 'taxRate')",
    "TypeError: Cannot read properties of undefined (reading 'taxRegion')",
    `DatabaseError: column "reset_token" does not exist`,
    "Was failing, and is now skipped",
    "Was failing, and is now missing",
    "Was passing, and is now missing",
    "FontError: no glyph for € while writing temp path",
    "Error: connect ECONNREFUSED address:9200",
  ]
  expect tab.texts(css(".tally")) == [
    "New failure × 4", "New failure × 2", "New failure × 1", "Changed × 1", "Skipped × 1",
    "Vanished × 1", "Vanished × 1", "Old failure × 2", "Old failure × 1",
  ]
  expect members(tab, 2)
    == ["cart > shows tax for EU addresses", "cart > shows tax for US addresses"]
  expect tab.texts(css(in_group(4, ".kind")))
    == ["Before: AssertionError: expected 1 email but got 2"]
}

test "a decision changes the verdict, and pressing it again takes it back" {
  tab = open_tab("/")
  press(tab, 1, "Blocking")
  expect outcome(tab) == "Blocked"
  expect reasons(tab)[..2] == ["4 tests are marked blocking", "3 new failures are undecided"]
  press(tab, 1, "Blocking")
  expect outcome(tab) == "Not approved yet" and reasons(tab)[0] == "7 new failures are undecided"
}

test "a decision and its note can be undone and redone" {
  tab = open_tab("/")
  expect tab.is_disabled("Undo")
  press(tab, 9, "Blocking")
  tab.type("Why it's blocking", "SHOP-1")
  press(tab, 9, "Tolerated")
  expect tab.value("Why it's tolerated") == ""
  tab.click("Undo")
  expect tab.value("Why it's blocking") == "SHOP-1"
  tab.press("ctrl+z")
  tab.press("ctrl+z")
  expect outcome(tab) == "Not approved yet" and tab.is_disabled("Undo")
  tab.click("Redo")
  expect outcome(tab) == "Blocked"
}

test "each visit to a note is one step to undo" {
  tab = open_tab("/")
  press(tab, 1, "Blocking")
  for text in ["a", "a ", "a b"] { tab.type("Why it's blocking", text) }
  tab.focus("Undo")
  tab.type("Why it's blocking", "a b c")
  tab.click("Undo")
  expect tab.value("Why it's blocking") == "a b"
  tab.click("Undo")
  expect tab.value("Why it's blocking") == ""
}

test "a decision covers the tests that a long group doesn't show at first" {
  tab = open_with("PASS t0", List.filled_by(8, n => "FAIL t{n}").join("\n"))
  expect members(tab, 1).size == 6
  press(tab, 1, "Tolerated")
  expect reasons(tab) == ["8 tests are tolerated"]
  tab.click("Show all 8 tests")
  expect members(tab, 1).size == 8
}

fn node_failure(name: Str, error: Str, code: Str = "ERR_TEST_FAILURE") -> Text {
  entries = "failureType: 'testCodeFailure'\n  error: '{error}'\n  code: '{code}'"
  "not ok 1 - {name}\n  ---\n  {entries}\n  ...\n"
}

const usual_entries = "failureType: 'testCodeFailure' code: 'ERR_TEST_FAILURE'"

test "a block's error leads its group's title, and the other entries suggest no join" {
  tab = open_with(
    "PASS a\nPASS b",
    node_failure("a", "sync stalled") + node_failure("b", "no printer"),
  )
  expect tab.texts(css(".group h3"))
    == ["sync stalled · {usual_entries}", "no printer · {usual_entries}"]
  expect tab.texts(css(".group h3 .rest")) == ["· {usual_entries}", "· {usual_entries}"]
  expect tab.count(css(".suggestion")) == 0
  expect report(tab).lines().filter(line => line.starts_with("- "))
    == ["- sync stalled · {usual_entries}", "- no printer · {usual_entries}"]
}

test "one error with two codes is two groups, and a join is suggested" {
  tab = open_with(
    "PASS a\nPASS b",
    node_failure("a", "no printer") + node_failure("b", "no printer", "EPIPE"),
  )
  titles: List<Text> = [
    "no printer · {usual_entries}",
    "no printer · failureType: 'testCodeFailure' code: 'EPIPE'",
  ]
  expect tab.texts(css(".group h3")) == titles
  expect tab.texts(css(".suggestion .cause")) == titles.reversed()
}

test "a changed failure's earlier error reads as its title does" {
  tab = open_with(node_failure("a", "no printer"), node_failure("a", "stalled for 51 ms"))
  expect tab.texts(css(".group h3")) == ["stalled for duration · {usual_entries}"]
  expect tab.texts(css(".kind")) == ["Before: no printer · {usual_entries}"]
}
