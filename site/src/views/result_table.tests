import test_tabs { css, open_tab }
import ../page_helpers { open_with }

with test_tabs

test "every result is in the table once, with its category and both statuses" {
  tab = open_with(
    "FAIL one\nFAIL two\nFAIL three\nPASS four",
    "PASS one\nSKIP two\nFAIL four\nPASS five",
  )
  tab.click("All results")
  expect tab.texts(css("tbody td")).chunks(4).list().map(cells => cells.join(", ")) == [
    "four, New failure, Passed, Failed",
    "two, Skipped, Failed, Skipped",
    "three, Vanished, Failed, Absent",
    "one, Fixed, Failed, Passed",
    "five, Added, Absent, Passed",
  ]
}

test "a dialog says that a test fails as it did only if there are messages to go by" {
  run = "FAIL one\nFAIL two | boom"
  tab = open_with(run, run)
  tab.click("one")
  expect tab.has_text(css("dialog"), "Still fails, with no message to compare")
  tab.click("Close")
  tab.click("two")
  expect tab.has_text(css("dialog"), "Fails just as it did before")
}

test "a test's dialog has its unmasked messages" {
  tab = open_tab("/")
  tab.click(css(".test-link", text: "refunds > refunds part of an order"))
  expect tab.texts(css("dialog dl div > *")) == ["v2.3.0", "Failed", "v2.4.0-rc1", "Skipped"]
  expect tab.has_text(css("dialog"), "#48213") and tab.has_text(css("dialog"), "SHOP-412")
  tab.click("Close")
  expect tab.count(css("dialog")) == 0
  tab.click("checkout > pays by card")
  expect tab.is_visible("The message now") and tab.has_text(css("dialog"), "5003 ms")
}
