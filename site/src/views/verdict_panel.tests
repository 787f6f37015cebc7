import test_tabs { css, open_tab }
import ../page_helpers { open_with, outcome, press, report, report_paragraphs }

with test_tabs

test "the verdict and its report give each decided group, with the tester's note" {
  tab = open_with(
    "PASS one\nPASS two\nFAIL three\nFAIL four",
    "FAIL one | slow: 5s\nFAIL two | slow: 6s\nPASS three\nDone",
  )
  tab.click("These aren't test results")
  press(tab, 1, "Blocking")
  tab.type("Why it's blocking", "SHOP-9")
  expect tab.texts(css(".citation > *")) == ["2 × slow: ‹duration›", "SHOP-9"]
  expected = """
    Verdict on Candidate: Blocked

    Last release has 4 results: 2 failed, 0 skipped, 2 passed
    Candidate has 3 results: 2 failed, 0 skipped, 1 passed
    New failure 2, Changed 0, Flaky 0, Skipped 0, Vanished 1, Old failure 0, Fixed 1, Renamed 0, Added 0, Passing 0

    2 tests are marked blocking
    - slow: ‹duration›
      Why: SHOP-9
      - one (new failure)
      - two (new failure)

    1 test that stopped running is undecided
    - Was failing, and is now missing
      - four (vanished)

    1 test is fixed
    - three (fixed)

    Masked: Dates and times; Ids and hashes; IP addresses, random ports; Durations; Temporary paths; Line numbers
    Set aside as not being results: 1 line or file
    - Candidate, line 4: Done

    """
  expect report(tab) == expected
  tab.click("Download")
  expect tab.downloads().map(file => file.text()) == [expected]
}

test "failures with no message are reported apart from the old failures that carry over" {
  run = "FAIL one\nFAIL two\nFAIL three | boom"
  tab = open_with(run, run)
  expect report_paragraphs(tab)[2..4] == [
    "2 failures have no message to compare\n- Failed with no message\n  - one (old failure)\n  - two (old failure)",
    "1 old failure carries over\n- boom\n  - three (old failure)",
  ]
  expect tab.count(css(".needs-decision")) == 1
}

test "a reason leads to where it can be settled" {
  tab = open_tab("/")
  tab.click("2 failing tests' renames are unconfirmed")
  expect tab.is_visible("Paired under a new name")
  tab.click("1 changed failure is undecided")
  expect tab.is_focused(css("#group-3"))
}

test "a reason finds its group on a later page" {
  failures = List.filled_by(25, n => "FAIL t{n} | code {n}").join("\n")
  tab = open_with("FAIL old | boom", "{failures}\nFAIL old | boom")
  expect tab.count(css(".group")) == 20
  tab.click("1 old failure carries over")
  expect tab.count(css(".group")) == 6 and tab.is_focused(css("#group-25"))
  tab.click(css(".triage nav button", text: "1"))
  expect tab.is_focused(css("#group-0"))
}

test "the verdict names four tolerated groups, and leaves the rest to the report" {
  tab = open_with(
    "PASS a\nPASS b\nPASS c\nPASS d\nPASS e",
    "FAIL a | red\nFAIL b | green\nFAIL c | blue\nFAIL d | black\nFAIL e | white",
  )
  for group in 1..=5 { press(tab, group, "Tolerated") }
  expect outcome(tab) == "Approved"
  expect tab.texts(css(".citation"))
    == ["1 × red", "1 × green", "1 × blue", "1 × black", "and 1 more group, in the report"]
  expect report(tab).lines().filter(line => line.starts_with("- "))
    == ["- red", "- green", "- blue", "- black", "- white"]
}
