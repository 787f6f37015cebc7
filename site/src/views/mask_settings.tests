import test_tabs { css }
import ../page_helpers { open_with, reasons }

with test_tabs

test "a mask shows what it hides, and switching it off makes that a difference" {
  tab = open_with("FAIL a | slow: 5s", "FAIL a | slow: 90s")
  tab.click("Masks")
  expect tab.texts(css(".mask-durations mark")) == ["90s", "5s"]
  expect reasons(tab) == ["1 old failure carries over"]
  tab.click("Durations")
  expect reasons(tab) == ["1 changed failure is undecided"]
  tab.click("Undo")
  expect tab.is_checked("Durations") and not tab.is_checked("All other numbers")
}

test "it shows four different details and counts the rest, or a sample if it hides none" {
  tab = open_with("PASS a", "FAIL a | took 1 ms, 2 ms, 3 ms, 4 ms, 5 ms, 6 ms and 1 ms")
  tab.click("Masks")
  expect tab.texts(css(".mask-durations .catch > *"))
    == ["1 ms", "2 ms", "3 ms", "4 ms", "and 2 more"]
  expect tab.texts(css(".mask-temp_paths .catch > *"))
    == ["For details such as /tmp/run-81/out.pdf"]
}
