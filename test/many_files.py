#!/usr/bin/env python3
"""Drives the built page with runs of 10,000 tests in 500 files, and with a rerun of them all."""
import re
import sys

sys.dont_write_bytecode = True
from support.browser import drop, fill, main
from support.sample_runs import TESTS, report, report_files

SHOW_WHAT_IS_COPIED = """
navigator.clipboard.writeText = async text => {
  document.body.append(Object.assign(document.createElement("p"), { textContent: text, hidden: true }))
}"""


def compare_files(step, count):
    """Returns the time that it takes to open and compare two runs of this many files each."""
    release, candidate = report_files(False, count), report_files(True, count)
    step("edit", "press('Edit runs')", "Edit the runs")
    return sum([
        step(f"drop {count}", drop("release", release), "10,000 results: 500 failed"),
        step(f"drop {count}", drop("candidate", candidate), "10,000 results: 1,000 failed"),
        step(f"compare {count}", "press('Compare')", "500 new failures are undecided"),
    ])


def work_through(step):
    step("open", "", "Paste your runs")
    in_one = compare_files(step, 1)
    step("new", "press('New comparison')", "No results yet")
    step("example", "press('Fill in the example')", "34 results")
    step("compare", "press('Compare')", "Replace the comparison")
    step("replace", "press('Replace')", "7 new failures are undecided")
    in_many = compare_files(step, 500)
    assert in_many < 3 * in_one, "500 files took far longer than one"

    # Every test is run again, and those that had started to fail now pass.
    step("edit", "press('Edit runs')", "Edit the runs")
    step("choose", "pressLabeled('Edit part-99.xml')", "part-99.xml")
    step("add rerun", "pressLabeled('Paste a rerun of the candidate')", "Pasted text (rerun 1)")
    passing = re.sub("<failure>AssertionError.*?</failure>", "", report(True), flags=re.DOTALL)
    step("paste rerun", fill("Candidate's results in Pasted text (rerun 1)", passing), "500 flaky")
    step("compare rerun", "press('Compare')", "500 flaky tests are undecided")
    step("decide", "press('Tolerated')", "499 flaky tests are undecided")
    step("table", "press('All results')", "Columns")

    # Drops that are read at the same time each land, and on one run the later one wins.
    drops = [
        drop("candidate", report_files(True, 500)),
        drop("release", ["PASS a"] * 499 + ["PASS b"]),
        drop("candidate", ["PASS a"] * 499 + ["FAIL b | boom"]),
    ]
    step("edit", "press('Edit runs')", "Edit the runs")
    step("drop at once", ";".join(drops), "500 results: 1 failed")
    step("drop at once", "", "500 results: 0 failed")
    step("compare drops", "press('Compare')", "1 new failure is undecided")

    # Of two drops on one blank text, the later doesn't take the earlier's place.
    step("edit", "press('Edit runs')", "Edit the runs")
    step("add rerun", "pressLabeled('Paste a rerun of the candidate')", "added to rerun 1")
    drops = [drop("candidate", texts, "textarea") for texts in [report_files(True, 500), ["PASS b"]]]
    step("drop on a rerun", ";".join(drops), "10,500 results: 1,000 failed, 1 flaky")

    # Files whose rerun is replaced while they wait make a new one.
    step("add rerun", "pressLabeled('Paste a rerun of the candidate')", "added to rerun 2")
    drops = [drop("candidate", ["FAIL b | boom"]), drop("candidate", ["PASS b"], "textarea")]
    step("drop on no rerun", ";".join(drops), "1 result: 0 failed, 1 flaky")

    # One group has 10,000 other kinds of error, and 500 files give no result.
    first = "\n".join(f"FAIL t{n} | timeout" for n in range(TESTS))
    again = "\n".join(f"FAIL t{n} | code {n}" for n in range(TESTS))
    step("drop empty", drop("release", ["PASS t0"] + [""] * 500), "1 result: 0 failed, 0 skipped")
    step("drop", drop("candidate", [first]), "10,000 results")
    rerun = drop("candidate", [again], "[aria-label^='Open a rerun']")
    step("drop a rerun", rerun, "added to rerun 1")
    step("compare kinds", "press('Compare')", "and 9,995 more kinds")
    step("decide", "press('Tolerated')", "10,000 tests are tolerated")
    step("dismiss", """press("These aren't test results")""", "Approved")
    step("report", f"{SHOW_WHAT_IS_COPIED}; press('Copy report')", "and 480 more")


if __name__ == "__main__":
    main(work_through)
