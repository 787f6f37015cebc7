// What becomes of files that are dropped on each part of a run.
import test_tabs { BrowserTab, css }
import ./page_helpers { counts, open_with, outcome }

with test_tabs

const field = "#text-candidate"

fn drop(tab: BrowserTab, target: Str, name: Str, text: Str) {
  tab.add_file(name, "text/plain", text.bytes)
  tab.drop_files(target, [name])
}

// The candidate's headings, each followed by its files.
fn listed(tab: BrowserTab) -> List<Text> { tab.texts(css(".candidate h4, .candidate .file .name")) }

test "a file that's dropped as a rerun doesn't wipe out the failure" {
  set_time_limit(120s)
  tab = open_with("PASS a", "FAIL a | x")
  tab.click("Edit runs")
  if each(true, false) {
    tab.click("Paste a rerun of the candidate")
    drop(tab, css(field), "again.txt", "PASS a")
  } else {
    drop(tab, "Open a rerun of the candidate", "again.txt", "PASS a")
  }

  expect listed(tab) == ["Files", "Pasted text", "Rerun 1", "again.txt"]
  expect tab.count(css(".unread li")) == 0 and tab.value("Candidate's name") == ""
  tab.click("Compare")
  expect counts(tab) == ["Flaky 1"] and outcome(tab) == "Not approved yet"
}

test "a drop on a rerun's heading adds to it, and one on the first text replaces the run" {
  set_time_limit(120s)
  tab = open_with("PASS a\nPASS b", "FAIL a | x\nFAIL b | y")
  tab.click("Edit runs")
  tab.click("Paste a rerun of the candidate")
  tab.type(css(field), "PASS a")
  drop(tab, css("h4", text: "Rerun 1"), "b.txt", "PASS b")
  expect listed(tab) == ["Files", "Pasted text", "Rerun 1", "Pasted text 1", "b.txt"]
  tab.click("Compare")
  expect counts(tab) == ["Flaky 2"] and outcome(tab) == "Not approved yet"

  tab.click("Edit runs")
  tab.click("Edit Pasted text")
  drop(tab, css(field), "next.txt", "PASS a\nPASS b")
  expect listed(tab) == ["Files", "next.txt"]
  tab.click("Compare")
  expect counts(tab) == ["Passing 2"] and outcome(tab) == "Approved"
}

test "a file that's dropped as another of the run's is added to it" {
  set_time_limit(120s)
  tab = open_with("PASS a", "PASS a")
  tab.click("Edit runs")
  if each(true, false) {
    tab.click("Paste another file for the candidate")
    drop(tab, css(field), "m.txt", "FAIL m | boom")
  } else {
    drop(tab, "Add files to the candidate", "m.txt", "FAIL m | boom")
  }

  expect listed(tab) == ["Files", "Pasted text 1", "m.txt"] and tab.count(css(".unread li")) == 0
  tab.click("Compare")
  expect counts(tab) == ["New failure 1", "Passing 1"] and outcome(tab) == "Not approved yet"
}
