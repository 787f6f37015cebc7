// Lists whose lines could be taken for something else.
import test_tabs { css }
import ./page_helpers { counts, open_with, outcome }

with test_tabs

test "a failure whose message has a word such as OK withholds approval" {
  set_time_limit(120s)
  line = each(
    "pays by saved card: failed - expected 200 OK",
    "pays by saved card: error - response was not OK",
    "pays by saved card: failed | status: ok",
    "Failed pays by saved card | expected 200 OK",
    "refunds: failed (order still PENDING)",
    "OK button closes: failed (timeout)",
    "shows the SKIP button: failed - timeout",
  )
  tab = open_with("logs in: passed\npays by saved card: passed", "logs in: passed\n{line}")
  expect outcome(tab) == "Not approved yet" and counts(tab) == ["Vanished 1", "Passing 1"]
  expect tab.texts(css(".unread li")) == ["Candidate, line 2: {line}"]
}

test "a pass may still have a word for a failure in its name" {
  run = "failed login is logged ... ok\nerror page loads: passed\nPASS payment: failed"
  tab = open_with(run, run)
  expect counts(tab) == ["Passing 3"] and outcome(tab) == "Approved"
}
