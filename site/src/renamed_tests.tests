// Which renames need confirming, and which tests a decision about a renamed one covers.
import test_tabs { css }
import ./page_helpers {
  change_candidate, counts, open_with, outcome, press, reasons, report_paragraphs,
}

with test_tabs

test "tolerating a renamed test's failure doesn't tolerate one under its former name" {
  tab = open_with("PASS Safari > login", "FAIL Firefox > login | boom")
  press(tab, 1, "Tolerated")
  expect outcome(tab) == "Approved"
  answer = each("", "Different tests", "Same test")
  if answer != "" {
    tab.click("Renames")
    tab.click("{answer}: Firefox > login")
    expect reasons(tab).has("1 test is tolerated")
  }

  change_candidate(tab, "FAIL Safari > login | boom\nPASS Firefox > login")
  expect outcome(tab) == "Not approved yet" and reasons(tab) == ["1 new failure is undecided"]
}

test "tolerating that one test stopped doesn't cover another that's guessed to have its new name" {
  tab = open_with(
    "PASS Safari > login\nPASS Chrome > login",
    "SKIP Firefox > login\nPASS Chrome > login",
  )
  press(tab, 1, "Tolerated")
  expect outcome(tab) == "Approved"
  change_candidate(tab, "SKIP Firefox > login\nPASS Safari > login")
  expect reasons(tab) == ["1 test that stopped running is undecided"]
}

test "a confirmed rename of one namesake doesn't fix it when another passes in its place" {
  candidate = "FAIL adds items | boom\nPASS adds items"
  tab = open_with("FAIL adds item | boom", candidate)
  tab.click("Renames")
  tab.click("Same test: adds items")
  change_candidate(tab, "PASS adds items\nSKIP adds items")
  expect reasons(tab) == ["1 failing test's rename is unconfirmed"]
  change_candidate(tab, candidate)
  expect reasons(tab) == ["1 failure shares its name with another test"]
}

test "a test that's guessed to have moved to another browser waits for her word" {
  tab = open_with(
    "Test,Browser,Result\nlogin,Safari,Passed",
    "Test,Browser,Result\nlogin,Firefox,Passed",
  )
  expect outcome(tab) == "Not approved yet" and counts(tab) == ["Renamed 1"]
  expect tab.texts(css(".waiting")) == ["Renames"]
  expect report_paragraphs(tab)[2].lines() == [
    "1 test's change of browser or platform is unconfirmed",
    "- Firefox > login (renamed, probably renamed from Safari > login)",
  ]

  tab.click("1 test's change of browser or platform is unconfirmed")
  expect tab.texts(css(".paired .warning")) == ["Other browser or platform"]
  tab.click("Same test: Firefox > login")
  expect outcome(tab) == "Approved"
  tab.click("Different tests: Firefox > login")
  expect outcome(tab) == "Not approved yet" and counts(tab) == ["Vanished 1", "Added 1"]
}

test "one that has moved to another file doesn't" {
  tab = open_with("Test,File,Result\nlogin,a.js,Passed", "Test,File,Result\nlogin,b.js,Passed")
  expect outcome(tab) == "Approved" and counts(tab) == ["Renamed 1"]
}
