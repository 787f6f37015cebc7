// Lists whose lines could be taken for something else.
import test_tabs { css, open_tab }
import ./page_helpers { counts, drop, open_with, outcome, run_zone }

with test_tabs

test "a failure whose message has a word such as OK withholds approval" {
  set_time_limit(120s)
  line = each(
    "pays by saved card: failed - expected 200 OK",
    "pays by saved card: error - response was not OK",
    "pays by saved card: failed | status: ok",
    "Failed pays by saved card | expected 200 OK",
    "refunds: failed (order still PENDING)",
    "OK button closes: failed (timeout)",
    "shows the SKIP button: failed - timeout",
  )
  tab = open_with("logs in: passed\npays by saved card: passed", "logs in: passed\n{line}")
  expect outcome(tab) == "Not approved yet" and counts(tab) == ["Vanished 1", "Passing 1"]
  expect tab.texts(css(".unread li")) == ["Candidate, line 2: {line}"]
}

test "a pass may still have a word for a failure in its name" {
  set_time_limit(120s)
  run = "failed login is logged ... ok\nerror page loads: passed\nPASS payment: failed"
  tab = open_with(run, run)
  expect counts(tab) == ["Passing 3"] and outcome(tab) == "Approved"
}

test "a failure that's alone in its file is no table's row" {
  set_time_limit(120s)
  name = "shows loading, success, and empty states"
  tab = open_with("{name} ... ok", "{name} ... FAILED")
  expect counts(tab) == ["New failure 1"] and outcome(tab) == "Not approved yet"
}

test "nor is one in a second file" {
  set_time_limit(120s)
  line = each(
    "ERROR pays | state not in (new, ok, done)",
    "test_api.py::test_state FAILED - assert state in (new, ok, done)",
    "pays FAILED | pending",
  )
  tab = open_tab("/")
  tab.click("Paste your runs")
  tab.type("Last release's results", "PASS a")
  drop(tab, run_zone("candidate"), [("1.txt", "PASS a"), ("2.txt", line)])
  tab.click("Compare")
  expect counts(tab) == ["New failure 1", "Passing 1"] and outcome(tab) == "Not approved yet"
}

test "a list's first line doesn't spoil the rest" {
  set_time_limit(120s)
  (candidate, wanted) = each(
    ("SKIP export | disabled\nPASS a\nFAIL b | x", "New failure 1, Skipped 1, Passing 1"),
    ("PASS handles 404, error, and timeout\nPASS a", "Added 1, Passing 1"),
    ("FAIL form shows id, name, status, and date\nPASS a", "New failure 1, Passing 1"),
    ("<Button /> renders ... ok\na ... ok", "Added 1, Passing 1"),
  )
  tab = open_with("PASS a", candidate)
  expect counts(tab).join(", ") == wanted and tab.count(css(".unread li")) == 0
}

test "tables with no titles are still read" {
  set_time_limit(120s)
  separator = each(",", " | ")
  tab = open_with(
    "a,passed\nb,passed".replace(",", separator),
    "a,passed\nb,failed,boom".replace(",", separator),
  )
  expect counts(tab) == ["New failure 1", "Passing 1"] and tab.count(css(".unread li")) == 0
  expect tab.texts(css(".group h3")) == ["boom"]
}

test "a pass or a skip is counted if its word for a failure can only be part of a name" {
  (line, wanted) = each(
    ("shows an error: ok", "Added 1"),
    ("errors: shows a hint - passed", "Added 1"),
    ("t.py::test_x SKIPPED (no printer)", "Skipped 1"),
  )
  tab = open_with("PASS a", "PASS a\n{line}")
  expect counts(tab) == [wanted, "Passing 1"] and outcome(tab) == "Approved"
}

test "it's listed if the line can't settle that, though it may be honest" {
  line = each(
    "auth: error page loads ... ok",
    "error handling: retries ... ok",
    "t.py::test_x SKIPPED (known failure: bug 12)",
  )
  tab = open_with("PASS a", "PASS a\n{line}")
  expect counts(tab) == ["Passing 1"] and outcome(tab) == "Not approved yet"
  expect tab.texts(css(".unread li")) == ["Candidate, line 2: {line}"]
}

test "a file with as many rows as list's lines is a table, whose first row is doubted" {
  tab = open_with("PASS a", "pays FAILED | pending\na | passed")
  expect counts(tab) == ["Skipped 1", "Passing 1"] and outcome(tab) == "Not approved yet"
  expect tab.texts(css(".unread li")) == ["Candidate, line 1: pays FAILED | pending"]
}

test "one with fewer rows is a list" {
  tab = open_with("PASS a", "a | passed\npays FAILED | pending\nships FAILED | pending")
  expect counts(tab) == ["New failure 2", "Vanished 1"] and outcome(tab) == "Not approved yet"
  expect tab.texts(css(".unread li")) == ["Candidate, line 1: a | passed"]
}

test "with no titles, a message is the rest of its row" {
  tab = open_with("PASS a", "a;passed\nb;failed;no; really")
  expect counts(tab) == ["New failure 1", "Passing 1"] and outcome(tab) == "Not approved yet"
  expect tab.texts(css(".group h3")) == ["no; really"] and tab.count(css(".unread li")) == 0
}
