import test_tabs { css }
import ../page_helpers { open_with, reasons }

with test_tabs

test "a mask shows what it hides, and switching it off makes that a difference" {
  tab = open_with("FAIL a | slow: 5s", "FAIL a | slow: 90s")
  tab.click("Masks")
  expect tab.texts(css(".mask-durations mark")) == ["90s", "5s"]
  expect reasons(tab) == ["1 old failure carries over"]
  tab.click("Durations")
  expect reasons(tab) == ["1 changed failure is undecided"]
  tab.click("Undo")
  expect tab.is_checked("Durations") and not tab.is_checked("All other numbers")
}
