#!/usr/bin/env python3
"""Opens the built page in a Chromium that refuses it storage, which a page test can't set up."""
import sys

sys.dont_write_bytecode = True
from support.browser import fill, main

REFUSAL = "IDBFactory.prototype.open = () => { throw new DOMException('no', 'SecurityError') }"


def work_through(step):
    step("open", "", "The saved runs and review can't be read.")
    step("ask", "press('Discard the saved runs and review')", "gone for good")
    step("discard", "press('Discard')", "No test ran in the candidate")
    step("edit", "press('Edit runs')", "No results yet")
    step("paste", fill("Last release's results", "PASS a"), "1 result:")
    step("paste", fill("Candidate's results", "PASS a\nPASS b"), "2 results:")
    step("compare", "press('Compare')", "Nothing is blocking")


if __name__ == "__main__":
    main(work_through, REFUSAL)
