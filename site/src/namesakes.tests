// What the tester has to decide about tests that share a name, and how long that lasts.
import test_tabs { css, open_tab, wait }
import ./page_helpers {
  change_candidate, open_with, outcome, press, reasons, report, report_paragraphs,
}

with test_tabs

test "an old failure with a shared name withholds approval until it's decided" {
  tab = open_with("FAIL a | boom\nPASS a", "PASS a\nFAIL a | boom")
  expect outcome(tab) == "Not approved yet"
  expect reasons(tab) == ["1 failure shares its name with another test"]
  expect tab.texts(css(".tally")) == ["Old failure × 1"]
  expect tab.texts(css(".waiting")) == ["Groups"]
  expect tab.has_text(css(".needs-decision"), "share a name")

  press(tab, 1, "Tolerated")
  expect outcome(tab) == "Approved" and reasons(tab) == ["1 test is tolerated"]
  expect tab.count(css(".needs-decision")) == 0

  wait(1s)
  tab.reload()
  expect outcome(tab) == "Approved"
  tab.click("Edit runs")
  tab.click("Compare")
  expect outcome(tab) == "Approved"
}

test "the report gives each old failure under one reason, and a missing message comes first" {
  run = "FAIL a\nPASS a\nFAIL b | boom\nPASS b\nFAIL c | boom"
  tab = open_with(run, run)
  expect report(tab).contains("Old failure 3, Fixed 0, Renamed 0, Added 0, Passing 2")
  expect report_paragraphs(tab)[2..5] == [
    "1 failure has no message to compare\n- Failed with no message\n  - a (old failure)",
    "1 failure shares its name with another test\n- boom\n  - b (old failure)",
    "1 old failure carries over\n- boom\n  - c (old failure)",
  ]
  notices = tab.texts(css(".needs-decision"))
  expect notices.map(text => (text.contains("share a name"), text.contains("no message")))
    == [(true, false), (false, true)]
}

const release = "PASS a\nPASS a\nPASS b"
const candidate = "FAIL a | boom\nPASS a\nFAIL b | boom"

test "a namesake that was tolerated is undecided once either run's text changes" {
  (field, text) = each(("Last release's results", release), ("Candidate's results", candidate))
  tab = open_with(release, candidate)
  press(tab, 1, "Tolerated")
  expect outcome(tab) == "Approved" and tab.count(css(".group")) == 1

  tab.click("Edit runs")
  tab.type("Candidate's name", "rc2")
  tab.click("Compare")
  expect outcome(tab) == "Approved"

  tab.click("Edit runs")
  tab.type(field, "{text}\nSKIP c")
  tab.click("Compare")
  expect reasons(tab) == ["1 new failure is undecided", "1 test is tolerated"]
}

test "in the next candidate, only the test with a name of its own is still tolerated" {
  tab = open_with(release, candidate)
  press(tab, 1, "Tolerated")
  change_candidate(tab, "{candidate}\nPASS c")
  expect outcome(tab) == "Not approved yet"
  expect tab.texts(css(".member > *")) == ["a", "Undecided", "b", "Tolerated"]
}

test "in the next candidate, a namesake that was blocking still blocks" {
  tab = open_with(release, candidate)
  press(tab, 1, "Blocking")
  change_candidate(tab, "{candidate}\nPASS c")
  expect outcome(tab) == "Blocked" and reasons(tab) == ["2 tests are marked blocking"]
}

test "a namesake tolerated in one tab isn't tolerated for the runs that another tab pastes" {
  first = open_with(release, candidate)
  wait(1s)
  second = open_tab("/")
  second.click("Edit runs")
  second.type("Candidate's results", "PASS a\nFAIL a | boom\nFAIL b | boom")
  press(first, 1, "Tolerated")
  second.click("Compare")
  wait(1s)
  expect reasons(first) == ["1 new failure is undecided", "1 test is tolerated"]
  expect reasons(second) == reasons(first)
}
