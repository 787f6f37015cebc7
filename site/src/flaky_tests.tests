// What the page makes of a test that has several attempts.
import test_tabs { css }
import ./page_helpers { counts, open_with, outcome, reasons }

with test_tabs

fn case(name: Str, inside: Str) -> Text { "<testcase name='{name}'>{inside}</testcase>" }

const boom = "<failure message='boom'/>"

test "a test that's flaky with a known error carries over" {
  tab = open_with(
    case("a", boom),
    case("a", "<flakyFailure message='boom'><system-out>try 1</system-out></flakyFailure>"),
  )
  expect counts(tab) == ["Flaky 1"] and outcome(tab) == "Approved"
  expect reasons(tab) == ["1 flaky test carries over"]
  expect tab.texts(css(".triage h2")) == ["Flaky tests"]
  expect tab.texts(css(".source")) == ["1 failed", "1 flaky"]
}

test "an old failure with a new error in a further attempt is changed" {
  tab = open_with(case("a", boom), case("a", "{boom}<rerunError message='disk full'/>"))
  expect counts(tab) == ["Changed 1"] and outcome(tab) == "Not approved yet"
  expect tab.texts(css(".group h3")) == ["disk full"]
}
