#!/usr/bin/env python3
"""Drops two JUnit reports of 57 MB on the built page, and checks that no step freezes it."""
import sys

sys.dont_write_bytecode = True
from support.browser import main

# The reports are made in the page, since sending them there would take longer than any step.
REPORTS = r"""
window.logged = (tests, lastFails) => {
  const output = `<system-out>${`${"log line ".repeat(7).slice(0, 56)}\n`.repeat(500)}</system-out>`
  const cases = Array.from({ length: tests }, (_, n) => {
    const failure = lastFails && n == tests - 1 ? '<failure message="boom"/>' : ""
    return `<testcase name="t${n}">${output}${failure}</testcase>`
  })
  return `<testsuite>\n${cases.join("\n")}\n</testsuite>`
}"""


def work_through(untimed):
    def step(title, code, expected):
        assert untimed(title, code, expected) < 10, f"{title} took over ten seconds"

    step("open", "", "Paste your runs")
    step("edit", "press('Edit runs')", "Edit the runs")
    step("drop small", "drop('.run.candidate', ['PASS a'])", "1 result:")
    step("compare", "press('Compare')", "New comparison")

    step("new", "press('New comparison')", "No results yet")
    step("drop", "drop('.run.release', [logged(2000, false)])", "0 failed, 0 skipped, 2,000 passed")
    step("drop", "drop('.run.candidate', [logged(2000, true)])", "1 failed, 0 skipped, 1,999 passed")
    step("compare", "press('Compare')", "Replace the comparison")
    step("replace", "press('Replace')", "1 new failure is undecided")
    step("count", "", "Passing 1,999")
    step("verdict", "", "Not approved yet")
    step("edit", "press('Edit runs')", "1 failed, 0 skipped, 1,999 passed")

    # Each other way for a large text to reach the field.
    step("swap", "press('Swap them')", "too large to show")
    step("add rerun", "pressLabeled('Paste a rerun of the release')", "added to rerun 1")
    step("drop on it", "drop('.run.release textarea', [logged(2000, false)])", "1 flaky")
    step("choose", "pressLabeled('Edit part-0.xml')", "replace the whole run")
    step("cancel", "press('Cancel')", "1 new failure is undecided")
    step("decide", "press('Tolerated')", "1 test is tolerated")
    step("next release", "press('Next release')", "1 failed, 0 skipped, 1,999 passed")

    # A million short lines are as slow to lay out, though they're only 2 MB.
    short_lines = r"""[`<testcase name="a"><system-out>${"x\n".repeat(1e6)}</system-out></testcase>`]"""
    step("drop lines", f"drop('.run.candidate', {short_lines})", "1 result:")
    step("remove", "all('.candidate .file .icon')[0].click()", "No results yet")
    step("paste", """fill("Candidate's results", logged(200, false))""", "200 passed")
    step("clear", "press('Clear it')", "No results yet")
    step("drop", "drop('.run.candidate', [logged(2000, false)])", "0 skipped, 2,000 passed")
    step("compare", "press('Compare')", "Replace the comparison")
    step("move on", "press('Replace')", "1 test is fixed")


if __name__ == "__main__":
    main(work_through, REPORTS)
