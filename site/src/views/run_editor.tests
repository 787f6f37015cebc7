import test_tabs { css, open_tab, wait }
import ../formats/formats
import ../page_helpers {
  change_candidate, drop, members, open_with, outcome, press, reasons, run_zone,
}
import ../rules/results { Result }

with test_tabs

test "each sample in the guide reads as it says" {
  found = formats.read(Sample.all[each(0..3)].text)
  expect found.results.last() == Result("pays by card", :failed, "TimeoutError: no answer")
  expect found.unread.is_empty()
}

test "a half-filled form can't be compared, and canceling it loses nothing" {
  tab = open_tab("/")
  press(tab, 1, "Blocking")
  tab.click("Paste your runs")
  tab.type("Last release's results", "PASS a\nPASS b\nPASS c\nFAIL d\nSKIP e\nSKIP f")
  expect tab.texts(css(".found")) == ["6 results: 1 failed, 2 skipped, 3 passed", "No results yet"]
  expect tab.is_disabled("Compare")
  tab.click("Cancel")
  expect outcome(tab) == "Blocked"
}

test "the columns that were ignored are named" {
  tab = open_tab("/")
  tab.click("Paste your runs")
  tab.type("Last release's results", "name,status,exception,ErrorMessage,seconds\na,pass,,,3")
  tab.type("Candidate's results", "Test,Result,Comment\na,Failed,IOError")
  expect tab.texts(css(".ignored"))
    == [`Column "seconds" was ignored.`, `Column "Comment" was ignored.`]
  tab.type("Last release's results", "a,fail,boom")
  tab.type("Candidate's results", "Suite,Log file,Test,Result,\ncart,cart.log,a,fail,boom")
  expect tab.texts(css(".ignored")) == [`Columns "Log file", 5 were ignored.`]
}

test "runs that were pasted the wrong way round can be swapped" {
  tab = open_with("PASS a", "FAIL a")
  tab.click("Masks")
  tab.click("Edit runs")
  tab.click("Swap them")
  tab.click("Compare")
  expect outcome(tab) == "Approved" and reasons(tab) == ["1 test is fixed"]
  expect tab.is_visible("No test fails, and none has stopped running.")
  expect tab.is_focused(css("#verdict"))
}

test "a failure that joins a tolerated group in the next run is undecided" {
  tab = open_with("PASS one\nPASS two", "FAIL one | slow: 5s\nPASS two")
  press(tab, 1, "Tolerated")
  expect outcome(tab) == "Approved"
  change_candidate(tab, "FAIL one | slow: 6s\nFAIL two | slow: 7s")
  expect members(tab, 1) == ["one", "two"] and outcome(tab) == "Not approved yet"
  expect reasons(tab) == ["1 new failure is undecided", "1 test is tolerated"]
}

test "a new comparison asks first, and then starts with nothing decided" {
  tab = open_with("PASS a", "FAIL a")
  press(tab, 1, "Tolerated")
  tab.click("New comparison")
  tab.type("Last release's results", "PASS a")
  tab.type("Candidate's results", "FAIL a")
  tab.click("Compare")
  tab.press("escape")
  expect tab.value("Candidate's results") == "FAIL a"
  tab.click("Compare")
  tab.click("Replace")
  expect reasons(tab) == ["1 new failure is undecided"] and tab.is_disabled("Undo")
}

test "a line that wasn't understood withholds approval until it's dismissed" {
  tab = open_with("PASS a", "PASS a\nFIAL b")
  expect tab.texts(css(".unread li")) == ["Candidate, line 2: FIAL b"]
  expect reasons(tab) == ["1 line or file wasn't understood"]
  tab.click("These aren't test results")
  expect outcome(tab) == "Approved"
  change_candidate(tab, "PASS a\nFIAL b\nFIAL c")
  expect tab.texts(css(".unread li")) == ["Candidate, line 2: FIAL b", "Candidate, line 3: FIAL c"]
}

test "so does one in the last release" {
  expect reasons(open_with("PASS a\nPSAS b", "PASS a")) == ["1 line or file wasn't understood"]
}

test "a file can be dropped on a run, and one that's cut short is refused" {
  tab = open_tab("/")
  tab.click("Edit runs")
  drop(tab, run_zone("candidate"), [("cut.xml", `<testsuite><testcase name="a"/>`)])
  expect tab.texts(css(".unread li"))
    == ["Candidate, cut.xml, line 1: the report ends before </testsuite>"]
  expect tab.is_disabled("Compare")
}

test "an editor that was left open doesn't put back the runs that another tab replaced" {
  first = open_with("PASS a", "PASS a")
  wait(1s)
  second = open_tab("/")
  second.click("Edit runs")
  change_candidate(first, "FAIL a | boom")
  wait(1s)
  second.type("Candidate's name", "rc2")
  second.click("Compare")
  wait(1s)
  expect reasons(first) == ["1 new failure is undecided"]
}

const fields: List<Text> = [
  "Last release's name",
  "Last release's results",
  "Candidate's name",
  "Candidate's results",
]

test "whatever another tab changed in the runs is replaced only once she agrees" {
  (first, second) = (open_tab("/"), open_tab("/"))
  second.click(each("Edit runs", "Paste your runs"))
  second.type("Last release's results", "FAIL mine")
  second.type("Candidate's results", "PASS mine")
  first.click("Edit runs")
  first.type(each(fields), "FAIL theirs")
  first.click("Compare")
  wait(1s)
  theirs = first.stored_file("desk/runs")
  second.click("Compare")
  wait(1s)
  expect theirs is not none and first.stored_file("desk/runs") == theirs
  second.click("Replace")
  wait(1s)
  expect reasons(first) == ["1 test is fixed"]
}

test "the browser asks before a reload just while the editor has something to lose" {
  tab = open_tab("/")
  button = each("Edit runs", "Paste your runs")
  tab.click(button)
  tab.reload()
  expect tab.browser_messages().is_empty()
  tab.click(button)
  tab.type(each(fields), "FAIL typed by hand")
  tab.reload()
  expect tab.browser_messages() == ["Leave site?"]
}
