// Groups in which only some of the tests are blocking.
import test_tabs { BrowserTab, css, open_tab, wait }
import ./page_helpers { change_candidate, members, open_with, outcome, press, reasons }

with test_tabs

// A run of t0 to t8, in which these fail alike.
fn failing(numbers: [Int]) -> Text {
  List.filled_by(9, n => if numbers.has(n) { "FAIL t{n} | x" } else { "PASS t{n}" }).join("\n")
}

const everyone: List<Int> = [0, 1, 2, 3, 4, 5, 6, 7, 8]

// All nine fail, and these were marked blocking in an earlier candidate.
fn open_blocking(numbers: [Int]) -> BrowserTab {
  tab = open_with(failing([]), failing(numbers))
  if not numbers.is_empty() { press(tab, 1, "Blocking") }
  change_candidate(tab, failing(everyone))
  tab
}

fn answer(tab: BrowserTab, button: Str) { tab.click(css("dialog button", text: button)) }

test "a group shows its one block first, and Tolerated asks before it ends that" {
  tab = open_blocking([8])
  press(tab, 1, "Tolerated")
  expect outcome(tab) == "Blocked"
  expect tab.has_text(css("dialog"), "1 block would end")
  answer(tab, "Cancel")
  expect reasons(tab) == ["1 test is marked blocking", "8 new failures are undecided"]
  expect tab.is_disabled("Undo") and tab.is_visible("1 test is blocking here, and is listed first.")
  expect members(tab, 1) == ["t8", "t0", "t1", "t2", "t3", "t4"]

  press(tab, 1, "Tolerated")
  answer(tab, "Tolerate all")
  expect reasons(tab) == ["9 tests are tolerated"] and outcome(tab) == "Approved"
  tab.click("Undo")
  expect outcome(tab) == "Blocked"
}

test "Tolerated asks just when some tests are blocking and some aren't, and the group counts them" {
  blocked = each([], [0].list(), [3, 7].list(), everyone[1..].list(), everyone)
  is_partly = 0 < blocked.size < 9
  tab = open_blocking(blocked)
  listed = blocked + everyone.filter(n => not blocked.has(n))
  expect members(tab, 1) == listed[..6].map(n => Text("t{n}"))
  expect tab.texts(css(".blocking-count")).map(text => Text(text.cut(' ').0))
    == if is_partly { ["{blocked.size}"].list() } else { [] }

  press(tab, 1, "Tolerated")
  expect (tab.count(css("dialog")) == 1) == is_partly
  if is_partly {
    expect outcome(tab) == "Blocked" and tab.has_text(css("dialog"), "{blocked.size} block")
    answer(tab, "Tolerate all")
  }

  expect reasons(tab) == ["9 tests are tolerated"]
}

test "Blocking takes one press, and keeps the note" {
  tab = open_with(failing([]), failing([8]))
  press(tab, 1, "Blocking")
  tab.type("Why it's blocking", "SHOP-9")
  change_candidate(tab, failing(everyone))
  press(tab, 1, "Blocking")
  expect reasons(tab) == ["9 tests are marked blocking"]
  expect tab.value("Why it's blocking") == "SHOP-9"
}

test "her yes ends no block if another tab has changed the group while she was asked" {
  first = open_blocking([8])
  wait(1s)
  second = open_tab("/")
  press(first, 1, "Tolerated")
  if each(true, false) {
    press(second, 1, "Blocking")
  } else {
    change_candidate(second, failing(everyone).replace("t8 | x", "t8 | data lost"))
  }

  wait(1s)
  wanted = reasons(second)
  answer(first, "Tolerate all")
  expect first.is_visible("That group has changed meanwhile, so nothing was tolerated.")
  wait(1s)
  for tab in [first, second] { expect reasons(tab) == wanted and outcome(tab) == "Blocked" }
}
