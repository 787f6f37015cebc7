// Moving on, so that the candidate becomes the last release.
import test_tabs { BrowserTab, css, open_tab, wait }
import ./page_helpers { counts, drop_on, move_on, open_with, outcome, press, reasons }

with test_tabs

fn open_v2() -> BrowserTab {
  tab = open_with("PASS a\nFAIL b | x", "PASS a\nPASS b")
  tab.click("Edit runs")
  tab.type("Last release's name", "v1")
  tab.type("Candidate's name", "v2")
  tab.click("Compare")
  tab
}

fn open_tolerated() -> BrowserTab {
  tab = open_with("PASS a", "FAIL a | x")
  press(tab, 1, "Tolerated")
  tab.type("Why it's tolerated", "bug 12")
  tab.press("enter")
  tab
}

fn report(tab: BrowserTab) -> Text {
  tab.click("Copy report")
  tab.copied() else panic("the report was copied")
}

test "the candidate becomes the last release, and the next is measured against it" {
  set_time_limit(120s)
  tab = open_v2()
  tab.click("Next release")
  expect tab.value("Last release's name") == "v2"
  expect tab.value("Last release's results") == "PASS a\nPASS b"
  expect tab.value("Candidate's name") == "" and tab.value("Candidate's results") == ""
  expect tab.is_focused("Candidate's results") and tab.is_disabled("Compare")
  tab.type("Candidate's results", "PASS a\nFAIL b | x")
  tab.click("Compare")
  tab.click("Replace")
  for _ in 0..2 {
    expect counts(tab) == ["New failure 1", "Passing 1"]
    expect report(tab).lines()[0] == "Verdict on Candidate: Not approved yet"
    wait(1s)
    tab.reload()
  }
}

test "a failure that shipped is an old one, with nothing tolerated and nothing to undo" {
  set_time_limit(120s)
  tab = open_tolerated()
  expect report(tab).contains("bug 12") and not tab.is_disabled("Undo")
  move_on(tab, "FAIL a | x")
  expect counts(tab) == ["Old failure 1"] and outcome(tab) == "Approved"
  expect reasons(tab) == ["1 old failure carries over"] and not report(tab).contains("bug 12")
  expect tab.is_disabled("Undo") and tab.is_disabled("Redo")
}

test "one that shipped with another error is changed" {
  set_time_limit(120s)
  tab = open_tolerated()
  move_on(tab, "FAIL a | y")
  expect counts(tab) == ["Changed 1"] and outcome(tab) == "Not approved yet"
}

test "declining keeps what was pasted, and Cancel leaves the desk as it was" {
  set_time_limit(120s)
  tab = open_tolerated()
  tab.click("Next release")
  tab.type("Candidate's results", "PASS a")
  tab.click("Compare")
  tab.click(css("dialog button", text: "Cancel"))
  expect tab.value("Candidate's results") == "PASS a"
  tab.click("Cancel")
  expect not tab.is_disabled("Undo")
  for _ in 0..2 {
    expect counts(tab) == ["New failure 1"] and outcome(tab) == "Approved"
    expect tab.value("Why it's tolerated") == "bug 12"
    wait(1s)
    tab.reload()
  }
}

test "the candidate's files and reruns go with it, in order" {
  set_time_limit(120s)
  tab = open_with("PASS a\nPASS b", "PASS a")
  tab.click("Edit runs")
  drop_on(tab, "candidate", [("one.txt", "PASS a"), ("two.txt", "FAIL b | x")])
  tab.add_file("again.txt", "text/plain", "PASS b".bytes)
  tab.type("Open a rerun of the candidate", "again.txt")
  tab.click("Compare")
  press(tab, 1, "Tolerated")
  tab.click("Next release")
  expect tab.texts(css(".release h4, .release .file .name"))
    == ["Files", "one.txt", "two.txt", "Rerun 1", "again.txt"]
  expect tab.texts(css(".found"))
    == ["2 results: 0 failed, 1 flaky, 0 skipped, 1 passed", "No results yet"]
  tab.click("Cancel")
  move_on(tab, "PASS a\nFAIL b | x")
  expect counts(tab) == ["New failure 1", "Passing 1"] and outcome(tab) == "Not approved yet"
}

test "the masks stay as they were" {
  set_time_limit(120s)
  tab = open_with("FAIL a | took 5 ms", "FAIL a | took 5 ms")
  (is_masked, count, wanted) =
    each((false, "Changed 1", "Not approved yet"), (true, "Old failure 1", "Approved"))
  tab.click("Masks")
  if not is_masked { tab.click("Durations") }
  move_on(tab, "FAIL a | took 7 ms")
  expect counts(tab) == [count] and outcome(tab) == wanted
  tab.click("Masks")
  expect tab.is_checked("Durations") == is_masked
}

test "a line that was set aside is asked about again, in the last release" {
  set_time_limit(120s)
  tab = open_with("PASS a", "PASS a\nnot ok")
  tab.click("These aren't test results")
  move_on(tab, "PASS a")
  expect counts(tab) == ["Passing 1"] and outcome(tab) == "Not approved yet"
  expect tab.texts(css(".unread li")) == ["Last release, line 2: not ok"]
}

test "the example has no Next release" {
  expect not open_tab("/").is_visible("Next release")
  expect open_with("PASS a", "PASS a").is_visible("Next release")
}

test "the top bar fits a phone with it, and so does its screen" {
  set_time_limit(120s)
  tab = open_v2()
  tab.resize(360, 740)
  expect not tab.overflows_horizontally(css("html"))
  tab.click("Next release")
  expect not tab.overflows_horizontally(css("html")) and tab.is_focused("Candidate's results")
}
