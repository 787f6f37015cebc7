// What a run is called, as its files come and go.
import test_tabs { BrowserTab, css, wait }
import ./page_helpers { choose, counts, drop, open_with, outcome, report, run_zone }

with test_tabs

const opening = "Open files as the candidate"

// Compares the runs, and returns the first line of the report.
fn verdict(tab: BrowserTab) -> Text {
  tab.click("Compare")
  line = report(tab).lines()[0]
  expect line == "{tab.texts(css(".verdict header small"))[0]}: {outcome(tab)}"
  line
}

test "the verdict names the candidate that was opened last, for as long as its file is there" {
  tab = open_with("PASS a", "PASS a")
  tab.click("Edit runs")
  choose(tab, opening, "rc1.txt", "FAIL a | x")
  expect verdict(tab) == "Verdict on rc1.txt: Not approved yet"
  wait(1s)
  tab.reload()

  tab.click("Edit runs")
  choose(tab, opening, "rc2.txt", "PASS a")
  expect verdict(tab) == "Verdict on rc2.txt: Approved"
  tab.click("Edit runs")
  choose(tab, "Add files to the candidate", "more.txt", "PASS b")
  expect verdict(tab) == "Verdict on rc2.txt: Approved"
  tab.click("Edit runs")
  tab.click("Remove rc2.txt")
  expect verdict(tab) == "Verdict on Candidate: Not approved yet"
  expect counts(tab) == ["Vanished 1", "Added 1"]
}

test "a candidate that's replaced by two files keeps just a name that was typed" {
  tab = open_with("PASS a\nPASS b", "PASS a")
  tab.click("Edit runs")
  choose(tab, opening, "rc1.txt", "FAIL a | x")
  is_typed = each(false, true)
  if is_typed { tab.type("Candidate's name", "v2.4") }
  drop(tab, run_zone("candidate"), [("a.txt", "PASS a"), ("b.txt", "PASS b")])
  expect verdict(tab) == "Verdict on {if is_typed { "v2.4" } else { "Candidate" }}: Approved"
}

test "however a file is taken out, its name goes with it, and any other name stays" {
  // It reopens the paste screen for each of five names.
  set_time_limit(120s)
  tab = open_with("PASS a", "PASS a")
  tab.click("Edit runs")
  drop(tab, run_zone("candidate"), [("a", "PASS a"), ("b", "PASS b")])
  choose(tab, "Open a rerun of the candidate", "c", "PASS c")
  choose(tab, "Add files to the candidate's rerun 1", "d", "PASS d")
  choose(tab, "Open a rerun of the candidate", "a", "PASS a")
  tab.click("Compare")

  // Each has the files that it takes out, and what a run that's named after one is then called.
  (button, gone, renamed) = each(
    ("Remove a", "a", ""),
    ("Remove c (rerun 1)", "c", ""),
    ("Remove a (rerun 2)", "a", ""),
    ("Remove the candidate's rerun 1", "cd", ""),
    (opening, "abcd", "next"),
  )
  for name in ["a", " b ", "c", "d", "v2"] {
    tab.click("Edit runs")
    tab.type("Candidate's name", name)
    if button == opening { choose(tab, opening, "next", "PASS a") } else { tab.click(button) }
    expect tab.value("Candidate's name") == if gone.contains(name.trim()) { renamed } else { name }
    tab.click("Cancel")
  }
}
