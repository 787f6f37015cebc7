import test_tabs { css, wait }
import ../page_helpers { change_candidate, open_with, outcome, reasons }

with test_tabs

test "dismissing one bare line doesn't dismiss those in the next candidate" {
  set_time_limit(120s)
  tab = open_with("PASS a", "PASS a\nnot ok")
  tab.click("These aren't test results")
  expect outcome(tab) == "Approved"
  wait(1s)
  tab.reload()
  expect outcome(tab) == "Approved"
  change_candidate(tab, "PASS a\nnot ok\nnot ok")
  expect outcome(tab) == "Not approved yet"
  expect tab.texts(css(".unread li")) == ["Candidate, line 2: not ok", "Candidate, line 3: not ok"]
}
