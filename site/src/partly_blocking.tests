// Groups in which only some of the tests are blocking.
import test_tabs { BrowserTab, css, open_tab, wait }
import ./page_helpers { change_candidate, members, open_with, outcome, press, reasons }

with test_tabs

// A run of t0 to t8, in which these fail alike.
fn failing(numbers: [Int]) -> Text {
  List.filled_by(9, n => if numbers.has(n) { "FAIL t{n} | x" } else { "PASS t{n}" }).join("\n")
}

const everyone: List<Int> = [0, 1, 2, 3, 4, 5, 6, 7, 8]

// All nine fail, and these were marked blocking in an earlier candidate.
fn open_blocking(numbers: [Int]) -> BrowserTab {
  tab = open_with(failing([]), failing(numbers))
  if not numbers.is_empty() { press(tab, 1, "Blocking") }
  change_candidate(tab, failing(everyone))
  tab
}

fn answer(tab: BrowserTab, button: Str) { tab.click(css("dialog button", text: button)) }

test "a group shows its one block first, and Tolerated asks before it ends that" {
  set_time_limit(120s)
  tab = open_blocking([8])
  press(tab, 1, "Tolerated")
  expect outcome(tab) == "Blocked"
  expect tab.has_text(css("dialog"), "1 block would end")
  answer(tab, "Cancel")
  expect reasons(tab) == ["1 test is marked blocking", "8 new failures are undecided"]
  expect tab.is_disabled("Undo") and tab.is_visible("1 test is blocking here, and is listed first.")
  expect members(tab, 1) == ["t8", "t0", "t1", "t2", "t3", "t4"]

  press(tab, 1, "Tolerated")
  answer(tab, "Tolerate all")
  expect reasons(tab) == ["9 tests are tolerated"] and outcome(tab) == "Approved"
  tab.click("Undo")
  expect outcome(tab) == "Blocked"
}
