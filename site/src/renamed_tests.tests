// Which tests a decision about a renamed one covers in the next candidate.
import test_tabs
import ./page_helpers { change_candidate, open_with, outcome, press, reasons }

with test_tabs

test "tolerating a renamed test's failure doesn't tolerate one under its former name" {
  set_time_limit(120s)
  tab = open_with("PASS Safari > login", "FAIL Firefox > login | boom")
  press(tab, 1, "Tolerated")
  expect outcome(tab) == "Approved"
  answer = each("", "Different tests", "Same test")
  if answer != "" {
    tab.click("Renames")
    tab.click("{answer}: Firefox > login")
    expect reasons(tab).has("1 test is tolerated")
  }

  change_candidate(tab, "FAIL Safari > login | boom\nPASS Firefox > login")
  expect outcome(tab) == "Not approved yet" and reasons(tab) == ["1 new failure is undecided"]
}

test "tolerating that one test stopped doesn't cover another that's guessed to have its new name" {
  tab = open_with(
    "PASS Safari > login\nPASS Chrome > login",
    "SKIP Firefox > login\nPASS Chrome > login",
  )
  press(tab, 1, "Tolerated")
  expect outcome(tab) == "Approved"
  change_candidate(tab, "SKIP Firefox > login\nPASS Safari > login")
  expect reasons(tab) == ["1 test that stopped running is undecided"]
}

test "a confirmed rename of one namesake doesn't fix it when another passes in its place" {
  set_time_limit(120s)
  candidate = "FAIL adds items | boom\nPASS adds items"
  tab = open_with("FAIL adds item | boom", candidate)
  tab.click("Renames")
  tab.click("Same test: adds items")
  change_candidate(tab, "PASS adds items\nSKIP adds items")
  expect reasons(tab) == ["1 failing test's rename is unconfirmed"]
  change_candidate(tab, candidate)
  expect reasons(tab) == ["1 failure shares its name with another test"]
}
