import test_tabs { BrowserTab, css, wait }
import ../page_helpers {
  change_candidate, choose, drop, open_with, outcome, reasons, report, run_zone,
}

with test_tabs

test "dismissing one bare line doesn't dismiss those in the next candidate" {
  tab = open_with("PASS a", "PASS a\nnot ok")
  tab.click("These aren't test results")
  expect outcome(tab) == "Approved"
  wait(1s)
  tab.reload()
  expect outcome(tab) == "Approved"
  change_candidate(tab, "PASS a\nnot ok\nnot ok")
  expect outcome(tab) == "Not approved yet"
  expect tab.texts(css(".unread li")) == ["Candidate, line 2: not ok", "Candidate, line 3: not ok"]
}

test "a dismissal outlasts a change just if both texts stay the same" {
  (release, candidate) = ("PASS a\nnot ok", "PASS a\nPASS b\nnot ok")
  (field, text) = each(
    ("Last release's name", "v1"),
    ("Candidate's name", "rc2"),
    ("Last release's results", "{release}\n# again"),
    ("Candidate's results", "{candidate}\nPASS c"),
  )
  tab = open_with(release, candidate)
  tab.click("These aren't test results")
  tab.click("Edit runs")
  earlier = tab.value(field)
  tab.type(field, text)
  tab.click("Compare")
  expect tab.count(css(".unread li")) == if field.ends_with("name") { 0 } else { 2 }

  tab.click("Edit runs")
  tab.type(field, earlier)
  tab.click("Compare")
  expect outcome(tab) == "Approved"
}

test "what an earlier version dismissed lapses, and the rest of its review is kept" {
  tab = open_with("PASS a", "PASS a\nnot ok")
  wait(1s)
  tab.store_file("desk/review", `{"work":{"masks":[],"dismissed_lines":["not ok"]}}`.bytes)
  tab.reload()
  expect reasons(tab) == ["1 line or file wasn't understood"]
  expect report(tab).ends_with("Masked: nothing\n")
}

// The report's lines under this one, to the end of its paragraph.
fn reported_from(tab: BrowserTab, heading: Str) -> List<Text> {
  rest = report(tab).cut_text("\n{heading}\n").1 else panic("the report lacks {heading}")
  rest.cut_text("\n\n").0.lines().map(line => Text(line))
}

// The report has this list while they withhold approval, and again once they're dismissed.
fn expect_reported(tab: BrowserTab, count: Int, wanted: [Text]) {
  (things, were) = if count == 1 {
    ("line or file", "wasn't")
  } else {
    ("lines or files", "weren't")
  }

  expect reasons(tab) == ["{count} {things} {were} understood"]
  expect reported_from(tab, reasons(tab)[0]) == wanted
  tab.click("These aren't test results")
  expect outcome(tab) == "Approved"
  expect reported_from(tab, "Set aside as not being results: {count} {things}") == wanted
}

test "the report names a file that was left out, before any line" {
  tab = open_with("PASS a", "PASS a")
  tab.click("Edit runs")
  drop(tab, run_zone("candidate"), [("a.txt", "PASS a\nnot ok"), ("crashed.xml", "")])
  tab.click("Compare")
  expect_reported(tab, 2, [
    "- Candidate, crashed.xml: it has no results",
    "- Candidate, a.txt, line 2: not ok",
  ])
}

test "the report lists all that the page does, with each kind of file that gave no result first" {
  tab = open_with("PASS a", "PASS a")
  tab.click("Edit runs")
  drop(tab, run_zone("release"), [("a", "PASS a\n{"x".repeat(300)}"), ("cut", "<testsuite>")])
  drop(tab, run_zone("candidate"), [
    ("a", "name,status\na,pass\nb,\"two\nlines\""),
    ("b", "hm"),
    ("suite", "<testsuite name='s' errors='1'/>"),
  ])
  choose(tab, "Open a rerun of the candidate", "wide", [0xff, 0xfe])
  tab.click("Paste a rerun of the candidate")
  tab.click("Compare")
  on_page = tab.texts(css(".unread li"))
  expect on_page.map(line => Text(line.cut(':').0)) == [
    "Last release, a, line 2", "Last release, cut, line 1", "Candidate, a, line 3",
    "Candidate, b, line 1", "Candidate, suite, line 1", "Candidate, wide (rerun 1)",
    "Candidate, Pasted text (rerun 2)",
  ]
  expect_reported(tab, 7, [1, 3, 4, 5, 6, 0, 2].map(at => "- {on_page[at]}"))
}

test "the report lists up to 20, and says how many more there are" {
  (count, last) = each((1, ""), (20, ""), (21, "and 1 more"), (25, "and 5 more"))
  names = List.filled_by(count, n => "{n.zero_pad(2)}.xml")
  tab = open_with("PASS a", "PASS a")
  tab.click("Edit runs")
  drop(
    tab,
    run_zone("candidate"),
    names.map(name => (name[..], "".bytes)) + [("a.txt", "PASS a".bytes)],
  )
  tab.click("Compare")
  var wanted = names.first_items(20).map(name => "- Candidate, {name}: it has no results")
  if last != "" { wanted.push(last) }
  expect_reported(tab, count, wanted)
}
