#!/usr/bin/env python3
"""Drives the built page in Chromium with two runs of 10,000 tests, and prints each step's time."""
import sys

sys.dont_write_bytecode = True
from support.browser import fill, main
from support.sample_runs import TESTS, report


def nested_list(is_candidate):
    """Each suite of 20 results has two failures of one name, and one that starts to fail."""
    lines = []
    for n in range(TESTS):
        indent, name = ("", f"suite {n}") if n % 20 == 19 else ("    ", f"case {max(n % 20, 1)}")
        entries = [f"duration_ms: {n + is_candidate}.5"]
        fails = n % 20 < 2 + is_candidate
        if fails:
            error = f"the basket lacks {n} items" if n % 20 == 2 else "no printer"
            entries += ["failureType: 'testCodeFailure'", f"error: '{error}'", "code: 'ERR_TEST'"]
            entries += ["stack: |-"] + ["  total (basket.js:41:7)"] * 20
        lines.append(f"{indent}{'not ok' if fails else 'ok'} {n} - {name}")
        lines += [f"{indent}  {line}" for line in ["---", *entries, "..."]]
    return "\n".join(lines)


def snapshots():
    """Each of 500 tests fails with a message of its own, of about 4 KB."""
    rows = "".join(f"\n  - <li>row {n} x</li>" for n in range(200))
    return "\n".join(f"FAIL page {n}\n  snapshot {n} differs{rows}" for n in range(500))


def browser_table(browser, new_failures):
    """Every test of the release runs in this browser, beside some new ones that fail."""
    rows = [f"case {n},{browser},Passed," for n in range(TESTS)]
    rows += [f"extra{n},Edge,Failed,boom" for n in range(new_failures)]
    return "\n".join(["Test,Browser,Result,Error", *rows])


def crashed_suites():
    suites = "\n".join(f"<testsuite name='suite {n}' errors='1'/>" for n in range(TESTS))
    return f"<testsuites errors='{TESTS}'><testcase name='a'/>{suites}</testsuites>"


def work_through(step):
    step("open", "", "Paste your runs")
    step("edit", "press('Paste your runs')", "No results yet")
    step("paste", fill("Last release's results", report(False)), "10,000 results: 500 failed")
    step("paste", fill("Candidate's results", report(True)), "10,000 results: 1,000 failed")
    step("name", fill("Candidate's name", "rc1"), "10,000 results")
    step("compare", "press('Compare')", "500 new failures are undecided")
    step("decide", "press('Tolerated')", "499 new failures are undecided")
    step("note", fill("Why it's tolerated", "SHOP-1"), "SHOP-1")
    step("join", "press('Join them')", "Regroup by message")
    step("renames", "press('Renames')", "Confirm all 1,000")
    step("confirm", "press('Confirm all 1,000')", "Renamed 1,000")
    step("table", "press('All results')", "Columns")
    step("masks", "press('Masks')", "What doesn't count")

    step("edit", "press('Edit runs')", "Edit the runs")
    step("paste list", fill("Last release's results", nested_list(False)), "1,000 failed")
    step("paste list", fill("Candidate's results", nested_list(True)), "1,500 failed")
    step("compare lists", "press('Compare')", "1,000 failures share their names")
    step("decide", "press('Tolerated')", "499 new failures are undecided")

    # Reading the messages once is the yardstick, so that this holds on a slow machine too.
    step("edit", "press('Edit runs')", "Edit the runs")
    step("paste one", fill("Last release's results", "PASS page 0"), "1 result:")
    reading = step("paste snapshots", fill("Candidate's results", snapshots()), "500 results")
    step("compare snapshots", "press('Compare')", "500 new failures are undecided")
    joining = step("join", "press('Join them')", "Regroup by message")
    assert joining < reading, "joining two groups took longer than reading every message"

    step("edit", "press('Edit runs')", "Edit the runs")
    step("paste table", fill("Last release's results", browser_table("Safari", 0)), "10,000 passed")
    step("paste table", fill("Candidate's results", browser_table("Safari", TESTS)), "10,000 failed")
    step("compare tables", "press('Compare')", "10,000 new failures are undecided")
    step("block", "press('Blocking')", "10,000 tests are marked blocking")
    step("edit", "press('Edit runs')", "Edit the runs")
    step("paste table", fill("Candidate's results", browser_table("Firefox", 0)), "0 failed")
    step("compare tables", "press('Compare')", "10,000 tests' changes of browser")
    step("lift one", "press('Lift the block')", "9,999 tests are marked blocking")
    step("lift all", "press('Lift all 9,999')", "Not approved yet")

    step("edit", "press('Edit runs')", "Edit the runs")
    step("paste suites", fill("Candidate's results", crashed_suites()), "1 result:")
    step("compare suites", "press('Compare')", "10,000 lines or files weren't understood")
    step("dismiss", """press("These aren't test results")""", "stopped running are undecided")


if __name__ == "__main__":
    main(work_through)
