// How long a test that was marked blocking holds up the release.
import test_tabs { BrowserTab, css }
import ./page_helpers {
  change_candidate, counts, open_with, outcome, press, reasons, report_paragraphs,
}

with test_tabs

fn open_blocked(release: Str, candidate: Str) -> BrowserTab {
  tab = open_with(release, candidate)
  press(tab, 1, "Blocking")
  tab.type("Why it's blocking", "SHOP-9")
  tab
}

fn still_blocking(tab: BrowserTab) -> List<Text> { tab.texts(css(".blocked-test > *")) }

test "a new test that was marked blocking blocks whenever it's skipped or missing" {
  tab = open_blocked("PASS a", "PASS a\nFAIL b | boom")
  change_candidate(tab, "PASS a\nSKIP b")
  expect outcome(tab) == "Blocked" and counts(tab) == ["Skipped 1", "Passing 1"]
  expect still_blocking(tab) == ["b (skipped)", "SHOP-9"]
  change_candidate(tab, "PASS a\nPASS b")
  expect outcome(tab) == "Approved"
  change_candidate(tab, "PASS a")
  expect outcome(tab) == "Blocked" and counts(tab) == ["Passing 1"]
  expect reasons(tab) == ["1 test is marked blocking"]
    and still_blocking(tab) == ["b (missing)", "SHOP-9"]
  expect report_paragraphs(tab)[2] == "1 test is marked blocking\n- b (missing)\n  Why: SHOP-9"
  tab.click("1 test is marked blocking")
  expect tab.is_focused(css("#still-blocking"))

  tab.click("Lift the block on b")
  expect outcome(tab) == "Approved" and still_blocking(tab).is_empty()
  tab.click("Undo")
  expect outcome(tab) == "Blocked" and still_blocking(tab) == ["b (missing)", "SHOP-9"]
}

test "a renamed test that was marked blocking may pass under its former name" {
  tab = open_blocked("PASS cart > pays", "FAIL shop > pays | boom")
  change_candidate(tab, "PASS cart > pays")
  expect outcome(tab) == "Approved"
}

test "a namesake that was marked blocking goes by its number" {
  tab = open_blocked("FAIL a | x", "FAIL a | y\nFAIL a | x")
  expect tab.texts(css("#group-0 .test-name")) == ["a (#2)"]
  change_candidate(tab, "FAIL a | x")
  expect outcome(tab) == "Blocked" and still_blocking(tab) == ["a (#2) (missing)", "SHOP-9"]
}

test "a block is lifted for one test, or for all that are listed" {
  tab = open_blocked("PASS a", "PASS a\nFAIL b | boom\nFAIL c | boom\nFAIL d | boom\nFAIL e | boom")
  change_candidate(tab, "PASS a\nSKIP c\nPASS e")
  expect reasons(tab) == ["3 tests are marked blocking"]
  tab.click("Lift the block on b")
  expect still_blocking(tab) == ["c (skipped)", "SHOP-9", "d (missing)", "SHOP-9"]
  tab.click("Lift all 2")
  expect outcome(tab) == "Approved"
}

test "a blocking test isn't taken for one with a similar name until she confirms that" {
  tab = open_blocked("PASS cart > pays", "FAIL cart > pays | boom")
  change_candidate(tab, "PASS shop > pays")
  expect outcome(tab) == "Blocked" and still_blocking(tab) == ["cart > pays (missing)", "SHOP-9"]
  tab.click("Renames")
  tab.click("Same test: shop > pays")
  expect outcome(tab) == "Approved"
}

test "once its rename is rejected, a blocking test has no former name to pass under" {
  tab = open_blocked("PASS cart > pays", "FAIL shop > pays | boom")
  tab.click("Renames")
  tab.click("Different tests: shop > pays")
  change_candidate(tab, "PASS cart > pays")
  expect outcome(tab) == "Blocked" and still_blocking(tab) == ["shop > pays (missing)", "SHOP-9"]
}

test "a test that's decided again has no block left, whatever it was when it was marked" {
  (marked, next) = each(
    ("FAIL shop > pays | boom", "PASS other"),
    ("FAIL shop > pays | boom", "FAIL cart > pays | boom"),
    ("PASS other", "FAIL cart > pays | boom"),
  )
  tab = open_blocked("PASS cart > pays", marked)
  change_candidate(tab, next)
  expect reasons(tab) == ["1 test is marked blocking"] and still_blocking(tab).is_empty()
  press(tab, 1, "Tolerated")
  expect outcome(tab) == "Approved"
}

test "tolerating the test that has one of its names leaves the block on the other" {
  tab = open_blocked("PASS cart > pays", "FAIL shop > pays | boom")
  change_candidate(tab, "FAIL cart > pays | boom\nSKIP shop > pays")
  press(tab, 1, "Tolerated")
  expect outcome(tab) == "Blocked" and still_blocking(tab) == ["shop > pays (skipped)", "SHOP-9"]
}
