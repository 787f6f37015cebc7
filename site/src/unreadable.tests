// What the page does when it can't read the runs or the review that it saved.
import test_tabs { BrowserTab, css, open_tab, wait }
import ./page_helpers { change_candidate, open_with, outcome, press, reasons }

with test_tabs

test "a review that can't be read withholds approval, and is kept until it's discarded" {
  tab = open_with("PASS a", "PASS a\nnot ok\nnot ok")
  wait(1s)
  tab.store_file("desk/review", "damaged".bytes)
  tab.reload()
  change_candidate(tab, "PASS a")
  wait(1s)
  expect outcome(tab) == "Not approved yet" and reasons(tab) == ["What was saved can't be read"]
  expect tab.has_text(css("#unreadable"), "The saved review can't be read.")
  expect tab.stored_file("desk/review")?.text() == "damaged"

  tab.click("Discard the saved review")
  tab.click("Discard")
  expect outcome(tab) == "Approved" and tab.count(css("#unreadable")) == 0
  wait(1s)
  tab.reload()
  expect outcome(tab) == "Approved"
}

// A % stands for the record's own case, and a $ for the other record's.
table Damage | text: Str {
  empty      | ""
  cut_short  | `{"%":{`
  wrong_type | `{"%":{"masks":["newer"],"release":5}}`
  new_case   | `{"newer":{}}`
  swapped    | `{"$":{}}`
}

fn damaged(record: Str, damage: Damage) -> Text {
  (own, other) = if record == "desk/runs" { ("pasted", "work") } else { ("work", "pasted") }
  damage.text.replace("%", own).replace("$", other)
}

test "however a record is damaged, the page says so, now and after a reload" {
  record = each("desk/runs", "desk/review")
  tab = open_with("PASS a", "PASS a")
  wait(1s)
  tab.store_file("desk/review", `{"work":{}}`.bytes)
  sound = tab.stored_file(record)?.text() else panic("it was saved")
  for damage in Damage.all {
    tab.store_file(record, damaged(record, damage).bytes)
    wait(1s)
    expect outcome(tab) != "Approved" and tab.count(css("#unreadable")) == 1
    tab.reload()
    expect outcome(tab) != "Approved" and tab.count(css("#unreadable")) == 1
    tab.store_file(record, sound.bytes)
    wait(1s)
    expect outcome(tab) == "Approved" and tab.count(css("#unreadable")) == 0
  }
}

fn click_if_offered(tab: BrowserTab, button: Str) {
  if tab.is_visible(button) and not tab.is_disabled(button) { tab.click(button) }
}

test "whatever else she does in either tab, a damaged record stays as it is" {
  record = each("desk/runs", "desk/review")
  first = open_with("PASS a", "FAIL a | boom\nnot ok")
  press(first, 1, "Blocking")
  purpose = each("Edit runs", "New comparison", "Next release")
  if purpose == "Next release" { first.click("These aren't test results") }
  wait(1s)
  second = open_tab("/")
  second.click(purpose)
  second.type("Last release's results", "PASS b")
  second.type("Candidate's results", "PASS b")
  first.store_file(record, "damaged".bytes)
  wait(1s)

  first.press("ctrl+z")
  first.press("ctrl+shift+z")
  for button in [css("#group-0 .tolerated"), "These aren't test results"] {
    click_if_offered(first, button)
  }

  for button in ["Compare", "Replace"] { click_if_offered(second, button) }
  wait(1s)
  expect first.stored_file(record)?.text() == "damaged"
  expect outcome(first) != "Approved" and outcome(second) != "Approved"
}

test "she's told that a decision can't be made, and may think better of discarding" {
  tab = open_with("PASS a", "FAIL a | boom")
  wait(1s)
  tab.store_file("desk/review", [0xff, 0xfe])
  tab.reload()
  press(tab, 1, "Tolerated")
  expect tab.is_visible("Nothing can be changed while what was saved can't be read.")
  expect reasons(tab) == ["What was saved can't be read", "1 new failure is undecided"]
  tab.click("Discard the saved review")
  tab.press("escape")
  wait(1s)
  expect tab.stored_file("desk/review")?.body == [0xff, 0xfe]
}

test "runs that can't be read get no verdict, and discarding them keeps her blocks" {
  tab = open_with("PASS a", "PASS a\nFAIL b | boom")
  press(tab, 1, "Blocking")
  wait(1s)
  tab.store_file("desk/runs", "damaged".bytes)
  tab.reload()
  expect tab.has_text(css("#unreadable"), "The saved runs can't be read.")
  expect tab.count(css(".verdict")) == 0
  tab.click("Discard the saved runs")
  tab.click("Discard")
  tab.click("Edit runs")
  tab.type("Last release's results", "PASS a")
  tab.type("Candidate's results", "PASS a")
  tab.click("Compare")
  expect outcome(tab) == "Blocked" and tab.is_visible("b (missing)")
}
