// What the page does when it can't read the runs or the review that it saved.
import test_tabs { css, wait }
import ./page_helpers { change_candidate, open_with, outcome, reasons }

with test_tabs

test "a review that can't be read withholds approval, and is kept until it's discarded" {
  set_time_limit(120s)
  tab = open_with("PASS a", "PASS a\nnot ok\nnot ok")
  wait(1s)
  tab.store_file("desk/review", "damaged".bytes)
  tab.reload()
  change_candidate(tab, "PASS a")
  wait(1s)
  expect outcome(tab) == "Not approved yet" and reasons(tab) == ["What was saved can't be read"]
  expect tab.has_text(css("#unreadable"), "The saved review can't be read.")
  expect tab.stored_file("desk/review")?.text() == "damaged"

  tab.click("Discard the saved review")
  tab.click("Discard")
  expect outcome(tab) == "Approved" and tab.count(css("#unreadable")) == 0
  wait(1s)
  tab.reload()
  expect outcome(tab) == "Approved"
}
