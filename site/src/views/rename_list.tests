import test_tabs { css, open_tab }
import ../page_helpers { outcome, press, reasons }

with test_tabs

test "the example's renames are listed, with those of failing tests first" {
  tab = open_tab("/")
  tab.click("Renames")
  expect tab.texts(css(".from")) == [
    "search > ignores accents",
    "invoices > exports a PDF",
    "cart > removes an item",
    "shipping > tracks a parcel",
  ]
  expect tab.texts(css(".to")) == [
    "search > ignores accents and case",
    "invoices > exports a PDF file",
    "cart > removes a line item",
    "tracking > tracks a parcel",
  ]
  expect tab.texts(css(".paired .category-badge"))
    == ["Renamed", "Old failure", "Renamed", "Renamed"]
  tab.click("Same test: search > ignores accents and case")
  expect reasons(tab).has("3 tests are fixed")
    and reasons(tab).has("1 failing test's rename is unconfirmed")
}

test "rejecting a rename leaves a new failure and a vanished test" {
  tab = open_tab("/")
  press(tab, 8, "Tolerated")
  tab.click("Renames")
  tab.click("Different tests: invoices > exports a PDF file")
  expect reasons(tab).has("8 new failures are undecided")
  expect reasons(tab).has("4 tests that stopped running are undecided")
}

test "a vanished test can be paired by hand" {
  tab = open_tab("/")
  tab.click("Renames")
  tab.click("Pair account > deletes personal data")
  tab.type("Find", "erasure")
  tab.press("enter")
  expect tab.texts(css(".unpaired .test-name")) == ["checkout > stacks two gift cards"]
  expect tab.attribute("Same test: privacy > honors an erasure request", "aria-pressed") == "true"
}

test "the example is approved once its groups are tolerated and its renames confirmed" {
  tab = open_tab("/")
  expect tab.texts(css(".waiting")) == ["Groups", "Renames"]
  for group in 1..=7 { press(tab, group, "Tolerated") }
  expect outcome(tab) == "Not approved yet" and tab.texts(css(".waiting")) == ["Renames"]
  tab.click("Renames")
  tab.click("Confirm all 4")
  expect outcome(tab) == "Approved"
  expect reasons(tab)
    == ["11 tests are tolerated", "3 old failures carry over", "3 tests are fixed"]
}
