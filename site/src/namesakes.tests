// What the tester has to decide about tests that share a name, and how long that lasts.
import test_tabs { css, wait }
import ./page_helpers { open_with, outcome, press, reasons }

with test_tabs

test "an old failure with a shared name withholds approval until it's decided" {
  tab = open_with("FAIL a | boom\nPASS a", "PASS a\nFAIL a | boom")
  expect outcome(tab) == "Not approved yet"
  expect reasons(tab) == ["1 failure shares its name with another test"]
  expect tab.texts(css(".tally")) == ["Old failure × 1"]
  expect tab.texts(css(".waiting")) == ["Groups"]
  expect tab.has_text(css(".needs-decision"), "share a name")

  press(tab, 1, "Tolerated")
  expect outcome(tab) == "Approved" and reasons(tab) == ["1 test is tolerated"]
  expect tab.count(css(".needs-decision")) == 0

  wait(1s)
  tab.reload()
  expect outcome(tab) == "Approved"
  tab.click("Edit runs")
  tab.click("Compare")
  expect outcome(tab) == "Approved"
}

test "the report gives each old failure under one reason, and a missing message comes first" {
  run = "FAIL a\nPASS a\nFAIL b | boom\nPASS b\nFAIL c | boom"
  tab = open_with(run, run)
  tab.click("Copy report")
  copied = tab.copied() else panic("the report was copied")
  expect copied.contains("Old failure 3, Fixed 0, Renamed 0, Added 0, Passing 2")
  expect copied.split_text("\n\n")[2..5] == [
    "1 failure has no message to compare\n- Failed with no message\n  - a (old failure)",
    "1 failure shares its name with another test\n- boom\n  - b (old failure)",
    "1 old failure carries over\n- boom\n  - c (old failure)",
  ]
  notices = tab.texts(css(".needs-decision"))
  expect notices.map(text => (text.contains("share a name"), text.contains("no message")))
    == [(true, false), (false, true)]
}
