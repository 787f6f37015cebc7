// How long a test that was marked blocking holds up the release.
import test_tabs { BrowserTab, css }
import ./page_helpers { change_candidate, counts, open_with, outcome, press, reasons }

with test_tabs

fn open_blocked(release: Str, candidate: Str, group: Int = 1) -> BrowserTab {
  tab = open_with(release, candidate)
  press(tab, group, "Blocking")
  tab.type("Why it's blocking", "SHOP-9")
  tab
}

test "a new test that was marked blocking blocks whenever it's skipped or missing" {
  set_time_limit(120s)
  tab = open_blocked("PASS a", "PASS a\nFAIL b | boom")
  change_candidate(tab, "PASS a\nSKIP b")
  expect outcome(tab) == "Blocked" and counts(tab) == ["Skipped 1", "Passing 1"]
  change_candidate(tab, "PASS a\nPASS b")
  expect outcome(tab) == "Approved"
  change_candidate(tab, "PASS a")
  expect outcome(tab) == "Blocked" and counts(tab) == ["Passing 1"]
  expect reasons(tab) == ["1 test is marked blocking"]
}

test "a renamed test that was marked blocking may pass under its former name" {
  tab = open_blocked("PASS cart > pays", "FAIL shop > pays | boom")
  change_candidate(tab, "PASS cart > pays")
  expect outcome(tab) == "Approved"
}

test "a namesake that was marked blocking goes by its number" {
  tab = open_blocked("FAIL a | x", "FAIL a | y\nFAIL a | x")
  expect tab.texts(css("#group-0 .test-name")) == ["a (#2)"]
  change_candidate(tab, "FAIL a | x")
  expect outcome(tab) == "Blocked"
}
