import test_tabs { BrowserTab, css, open_tab, wait }
import ../page_helpers { choose, counts, drop, open_with, outcome, press, run_zone }

with test_tabs

const report = "<testsuite><testcase name='a'/></testsuite>"

fn file_names(tab: BrowserTab) -> List<Text> { tab.texts(css(".candidate .file .name")) }

test "files that are dropped together are one run, in order of name, each with its counts" {
  tab = open_tab("/")
  tab.click("Paste your runs")
  drop(tab, run_zone("release"), [("old.csv", "name,status\nb,pass"), ("a.xml", report)])
  drop(tab, run_zone("candidate"), [
    ("new.csv", "status,name,message\nfail,b,boom"),
    ("a.xml", report),
  ])
  expect file_names(tab) == ["a.xml", "new.csv"] and tab.value("Candidate's name") == ""
  expect tab.texts(css(".candidate .counts"))
    == ["1 result: 0 failed, 0 skipped, 1 passed", "1 result: 1 failed, 0 skipped, 0 passed"]
  tab.click("Compare")
  expect counts(tab) == ["New failure 1", "Passing 1"] and tab.count(css(".unread li")) == 0
  tab.click("b")
  expect tab.texts(css("dialog .file")) == ["in old.csv", "in new.csv"]
  tab.click("Close")
  press(tab, 1, "Tolerated")
  wait(1s)
  tab.reload()
  expect outcome(tab) == "Approved" and counts(tab) == ["New failure 1", "Passing 1"]

  tab.click("Edit runs")
  choose(tab, "Add files to the candidate", "0-cut.xml", "<testsuite>")
  expect file_names(tab) == ["a.xml", "new.csv", "0-cut.xml"]
  expect tab.texts(css(".candidate .counts"))[2] == "No results, 1 not understood"
  tab.click("Compare")
  expect outcome(tab) == "Not approved yet"
  expect tab.texts(css(".unread li"))
    == ["Candidate, 0-cut.xml, line 1: the report ends before </testsuite>"]
  tab.click("Edit runs")
  tab.click("Remove 0-cut.xml")
  tab.click("Compare")
  expect outcome(tab) == "Approved"
}

test "the file that's pressed is the one that's edited, even after a swap" {
  tab = open_with("PASS a\nPASS b", "PASS a")
  tab.click("Edit runs")
  drop(tab, run_zone("candidate"), [("a.txt", "PASS a"), ("b.txt", "PASS b")])
  tab.click("Edit b.txt")
  expect tab.value("Candidate's results in b.txt") == "PASS b"
  tab.type("Candidate's results in b.txt", "FAIL b | boom")
  tab.click("Swap them")
  expect tab.value("Candidate's results") == "PASS a\nPASS b"
  tab.click("Compare")
  expect counts(tab) == ["Fixed 1", "Passing 1"]
}

test "a file that isn't UTF-8 withholds approval, and its dismissal goes by its bytes and not its name" {
  tab = open_with("PASS a", "PASS a")
  for (name, last_byte, wanted) in [
    ("b.txt", u8(0), "Not approved yet"), ("c.txt", 0, "Approved"),
    ("d.txt", 1, "Not approved yet"),
  ] {
    tab.click("Edit runs")
    drop(tab, run_zone("candidate"), [("a.txt", "PASS a"), (name, [0xff, 0xfe, last_byte])])
    expect tab.texts(css(".unread li")) == ["Candidate, {name}: it couldn't be read as UTF-8 text"]
    tab.click("Compare")
    expect outcome(tab) == wanted
    if wanted != "Approved" { tab.click("These aren't test results") }
  }
}

test "files and reruns can be pasted, opened and removed, and an empty field gives way to a file" {
  tab = open_tab("/")
  tab.click("Paste your runs")
  expect file_names(tab).is_empty() and tab.count(css(".unread li")) == 0
  choose(tab, "Add files to the candidate", "a.txt", "FAIL a.txt")
  tab.click("Paste another file for the candidate")
  expect tab.is_focused("Candidate's results in Pasted text 2")
  expect tab.texts(css(".unread li")) == ["Candidate, Pasted text 2: it has no results"]
  tab.type("Candidate's results in Pasted text 2", "PASS d")

  choose(tab, "Open a rerun of the candidate", "b.txt", "FAIL b.txt")
  tab.click("Paste a rerun of the candidate")
  tab.type("Candidate's results in Pasted text (rerun 2)", "PASS a.txt")
  choose(tab, "Add files to the candidate's rerun 1", "c.txt", "FAIL c.txt")
  expect file_names(tab) == ["a.txt", "Pasted text 2", "b.txt", "c.txt", "Pasted text"]
  expect tab.texts(css(".candidate .found"))
    == ["4 results: 2 failed, 1 flaky, 0 skipped, 1 passed"]

  tab.click("Remove the candidate's rerun 1")
  expect tab.texts(css(".candidate .found"))
    == ["2 results: 0 failed, 1 flaky, 0 skipped, 1 passed"]
  for label in ["Pasted text (rerun 1)", "Pasted text 2", "a.txt"] { tab.click("Remove {label}") }
  expect file_names(tab).is_empty() and tab.value("Candidate's results") == ""
}

test "a run's files and reruns fit a phone" {
  tab = open_tab("/")
  tab.resize(360, 740)
  tab.click("Edit runs")
  drop(tab, run_zone("candidate"), [
    ("TEST-com.example.{"checkout".repeat(8)}.xml", report),
    ("b.txt", ""),
  ])
  tab.click("Paste a rerun of the candidate")
  expect not tab.overflows_horizontally(css("html"))
}

test "the field's limits are those that it names" {
  expect not is_too_large_to_show("x".repeat(5_000_000))
    and is_too_large_to_show("x".repeat(5_000_001))
  expect not is_too_large_to_show("x\n".repeat(150_000))
    and is_too_large_to_show("x\n".repeat(150_001))
}

test "a text that's too large to show says so, is read to its end, and can be removed" {
  // It reads 150,000 lines.
  set_time_limit(120s)
  tab = open_tab("/")
  tab.click("Paste your runs")
  drop(tab, run_zone("candidate"), [("big.txt", "PASS a{"\n".repeat(150_000)}PASS b")])
  expect tab.count(css(".candidate textarea")) == 0
  expect tab.has_text(css(".too-large"), "too large to show or edit")
  expect tab.texts(css(".candidate .found")) == ["2 results: 0 failed, 0 skipped, 2 passed"]
  tab.click("Remove big.txt")
  expect tab.is_focused("Candidate's results") and tab.value("Candidate's results") == ""
}
