#!/usr/bin/env python3
"""Moves the built page on to the next release, with 10,000 tests in 500 files and 10,000 blocks."""
import sys

sys.dont_write_bytecode = True
from support.browser import drop, fill, main
from support.sample_runs import TESTS, report, report_files


def listed(line):
    return "\n".join(line.format(n) for n in range(TESTS))


def move_on(step, shipped, candidate, verdict):
    step("next release", "press('Next release')", shipped)
    step("paste", fill("Candidate's results", candidate), "Compare")
    step("compare", "press('Compare')", "Replace the comparison")
    step("move on", "press('Replace')", verdict)


def work_through(step):
    step("open", "", "Paste your runs")
    step("edit", "press('Paste your runs')", "No results yet")
    step("drop", drop("release", [report(True), "PASS a"]), "10,001 results")
    step("drop", drop("candidate", report_files(True, 500)), "10,000 results: 1,000 failed")
    step("compare", "press('Compare')", "1 test that stopped running is undecided")
    step("too soon", "press('Next release')", "You can't move on")
    step("decide", "press('Tolerated')", "1 test is tolerated")
    move_on(step, "10,000 results: 1,000 failed", report(True), "1,000 old failures carry over")

    # Every test is blocked, and then passes under a new name, which is confirmed.
    renamed = listed("PASS shop > case {}")
    step("edit", "press('Edit runs')", "Edit the runs")
    step("drop", drop("release", [listed("PASS cart > case {}")]), "10,000 passed")
    step("paste", fill("Candidate's results", listed("FAIL cart > case {} | x")), "10,000 failed")
    step("compare", "press('Compare')", "10,000 new failures are undecided")
    step("block", "press('Blocking')", "10,000 tests are marked blocking")
    step("edit", "press('Edit runs')", "Edit the runs")
    step("paste", fill("Candidate's results", renamed), "10,000 passed")
    step("compare", "press('Compare')", "Still blocking")
    step("renames", "press('Renames')", "Confirm all 10,000")
    step("confirm", "press('Confirm all 10,000')", "Nothing is blocking")
    move_on(step, "10,000 passed", renamed, "Nothing is blocking")
    move_on(step, "10,000 passed", listed("FAIL shop > case {} | x"), "10,000 tests are marked blocking")


if __name__ == "__main__":
    main(work_through)
