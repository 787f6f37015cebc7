import test_tabs { BrowserTab, css, open_tab, wait }
import ../page_helpers { counts, drop_on, open_with, outcome, press }

with test_tabs

const report = "<testsuite><testcase name='a'/></testsuite>"

fn file_names(tab: BrowserTab) -> List<Text> { tab.texts(css(".candidate .file .name")) }

test "files that are dropped together are one run, in order of name, each with its counts" {
  set_time_limit(120s)
  tab = open_tab("/")
  tab.click("Paste your runs")
  drop_on(tab, "release", [("old.csv", "name,status\nb,pass"), ("a.xml", report)])
  drop_on(tab, "candidate", [("new.csv", "status,name,message\nfail,b,boom"), ("a.xml", report)])
  expect file_names(tab) == ["a.xml", "new.csv"] and tab.value("Candidate's name") == ""
  expect tab.texts(css(".candidate .counts"))
    == ["1 result: 0 failed, 0 skipped, 1 passed", "1 result: 1 failed, 0 skipped, 0 passed"]
  tab.click("Compare")
  expect counts(tab) == ["New failure 1", "Passing 1"] and tab.count(css(".unread li")) == 0
  tab.click("b")
  expect tab.texts(css("dialog .file")) == ["in old.csv", "in new.csv"]
  tab.click("Close")
  press(tab, 1, "Tolerated")
  wait(1s)
  tab.reload()
  expect outcome(tab) == "Approved" and counts(tab) == ["New failure 1", "Passing 1"]
}

test "the file that's pressed is the one that's edited, even after a swap" {
  set_time_limit(120s)
  tab = open_with("PASS a\nPASS b", "PASS a")
  tab.click("Edit runs")
  drop_on(tab, "candidate", [("a.txt", "PASS a"), ("b.txt", "PASS b")])
  tab.click("Edit b.txt")
  expect tab.value("Candidate's results in b.txt") == "PASS b"
  tab.type("Candidate's results in b.txt", "FAIL b | boom")
  tab.click("Swap them")
  expect tab.value("Candidate's results") == "PASS a\nPASS b"
  tab.click("Compare")
  expect counts(tab) == ["Fixed 1", "Passing 1"]
}

test "a file that isn't UTF-8 withholds approval, and its dismissal goes by its bytes and not its name" {
  set_time_limit(120s)
  tab = open_with("PASS a", "PASS a")
  tab.add_file("a.txt", "text/plain", "PASS a".bytes)
  for (name, last_byte, wanted) in [
    ("b.txt", u8(0), "Not approved yet"), ("c.txt", 0, "Approved"),
    ("d.txt", 1, "Not approved yet"),
  ] {
    tab.click("Edit runs")
    tab.add_file(name, "text/plain", [0xff, 0xfe, last_byte])
    tab.drop_files(css(".run.candidate"), ["a.txt", name])
    expect tab.texts(css(".unread li")) == ["Candidate, {name}: it couldn't be read as UTF-8 text"]
    tab.click("Compare")
    expect outcome(tab) == wanted
    if wanted != "Approved" { tab.click("These aren't test results") }
  }
}
