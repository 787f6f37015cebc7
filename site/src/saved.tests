import test_tabs { open_tab, wait }
import ./page_helpers { members, open_with, outcome, press, reasons }

with test_tabs

test "the runs, groups, decisions and notes outlast a reload" {
  tab = open_with("PASS one\nPASS two", "FAIL one\nFAIL two")
  press(tab, 1, "Split…")
  tab.click("Split off two")
  tab.click("Split off 1 test")
  press(tab, 2, "Blocking")
  tab.type("Why it's blocking", "SHOP-7")
  tab.press("enter")
  wait(1s)
  tab.reload()
  expect reasons(tab) == ["1 test is marked blocking", "1 new failure is undecided"]
  expect members(tab, 2) == ["two"] and tab.value("Why it's blocking") == "SHOP-7"
}

test "two tabs share one review, and neither can undo the other's work" {
  (first, second) = (open_tab("/"), open_tab("/"))
  press(first, 1, "Tolerated")
  press(second, 2, "Blocking")
  wait(1s)
  expect outcome(first) == "Blocked" and reasons(first).has("4 tests are tolerated")
  expect reasons(second) == reasons(first)
  expect first.is_disabled("Undo")
}
