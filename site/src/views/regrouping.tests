import test_tabs { css, open_tab }
import ../page_helpers { in_group, members, open_with, outcome, press, reasons, report_paragraphs }

with test_tabs

test "a test that's split off gets a decision of its own" {
  tab = open_tab("/")
  press(tab, 1, "Split…")
  tab.click("Split off refunds > refunds a whole order")
  tab.click("Split off 1 test")
  expect members(tab, 1).size == 3 and members(tab, 3) == ["refunds > refunds a whole order"]
  expect tab.is_focused(css("#group-2"))
  press(tab, 3, "Blocking")
  expect reasons(tab)[..2] == ["1 test is marked blocking", "6 new failures are undecided"]

  press(tab, 3, "Regroup by message")
  expect tab.texts(css(in_group(1, ".badge")))
    == ["Blocking", "Undecided", "Undecided", "Undecided"]
  expect not tab.is_visible("Split off 1 test")
}

test "a whole group can't be split off" {
  tab = open_tab("/")
  press(tab, 2, "Split…")
  expect tab.is_disabled("Split off 0 tests")
  tab.click("Split off cart > shows tax for EU addresses")
  tab.click("Split off cart > shows tax for US addresses")
  expect tab.is_disabled("Split off 2 tests")
}

test "joining a tolerated group doesn't tolerate anything more" {
  tab = open_tab("/")
  press(tab, 2, "Tolerated")
  before = reasons(tab)
  press(tab, 3, "Join them")
  expect reasons(tab) == before and tab.count(css(".group")) == 8
  expect tab.texts(css(in_group(2, ".badge"))) == ["Tolerated", "Tolerated", "Undecided"]
  press(tab, 2, "Tolerated")
  expect reasons(tab).has("3 tests are tolerated")
}

test "any two groups can be joined, and each test keeps its category" {
  tab = open_tab("/")
  press(tab, 9, "Join…")
  tab.click("Cancel")
  expect tab.count(css(".group")) == 9
  press(tab, 9, "Join…")
  tab.type("Find", "Gateway")
  tab.press("enter")
  expect tab.texts(css(in_group(1, ".tally > *"))) == ["New failure × 4", "Old failure × 1"]
  expect tab.count(css(".group")) == 8 and tab.count(css("dialog")) == 0
}

test "two tolerated groups stay so when they're joined, and the report has both notes" {
  tab = open_with("PASS a\nPASS b", "FAIL a | timeout\nFAIL b | disk full")
  for group in 1..=2 {
    press(tab, group, "Tolerated")
    tab.type(css(in_group(group, "input")), "bug {group}")
  }

  press(tab, 1, "Join…")
  tab.type("Find", "zzz")
  expect tab.is_visible("There's nothing to choose.")
  tab.type("Find", "disk full")
  tab.press("enter")
  expect outcome(tab) == "Approved"
  expect report_paragraphs(tab)[2].lines() == [
    "2 tests are tolerated",
    "- timeout (and 1 more)",
    "  Why: bug 1; bug 2",
    "  - a (new failure)",
    "  - b (new failure)",
  ]
}
