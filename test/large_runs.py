#!/usr/bin/env python3
"""Drives the built page in Chromium with two runs of 10,000 tests, and prints each step's time."""
import functools
import http.server
import json
import os
import shutil
import subprocess
import sys
import tempfile
import threading
import time

TESTS = 10_000

# These are defined in the page, for the steps to use.
HELPERS = """
window.all = selector => [...document.querySelectorAll(selector)]
window.press = text => all("button").find(button => button.textContent.trim() == text).click()
window.shows = text => all("p, button, h2, .kind-counts").some(it => it.textContent.includes(text))
window.fill = (label, text) => {
  const field = all("input, textarea").find(it => it.ariaLabel == label)
  field.value = text
  field.dispatchEvent(new InputEvent("input", { bubbles: true }))
}
window.pressLabeled = label => all("button").find(button => button.ariaLabel == label).click()
window.drop = (selector, texts) => {
  const dataTransfer = new DataTransfer()
  texts.forEach((text, n) => dataTransfer.items.add(new File([text], `part-${n}.xml`)))
  const event = new DragEvent("drop", { bubbles: true, cancelable: true, dataTransfer })
  document.querySelector(selector).dispatchEvent(event)
}
"""


def report(is_candidate):
    """In each 20 tests, one always fails, one starts to fail in its own way, and two are moved."""
    cases = []
    for n in range(TESTS):
        package = "moved" if is_candidate and n % 10 == 2 else "shop"
        message = None
        if n % 20 == 0:
            message = f"TimeoutException: no answer after {n + is_candidate} ms"
        elif n % 20 == 1 and is_candidate:
            message = f"AssertionError: expected the basket to hold {n} items, but it was empty"
        stack = "\n\tat com.shop.Basket.total(Basket.java:41)" * 20
        failure = f"<failure>{message}{stack}</failure>" if message else ""
        names = f'classname="com.{package}.Suite{n // 50}" name="handlesCase_{n}"'
        cases.append(f"<testcase {names}>{failure}</testcase>")
    return "<testsuite name='é'>\n" + "\n".join(cases) + "\n</testsuite>"


def nested_list(is_candidate):
    """Each suite of 20 results has two failures of one name, and one that starts to fail."""
    lines = []
    for n in range(TESTS):
        indent, name = ("", f"suite {n}") if n % 20 == 19 else ("    ", f"case {max(n % 20, 1)}")
        entries = [f"duration_ms: {n + is_candidate}.5"]
        fails = n % 20 < 2 + is_candidate
        if fails:
            error = f"the basket lacks {n} items" if n % 20 == 2 else "no printer"
            entries += ["failureType: 'testCodeFailure'", f"error: '{error}'", "code: 'ERR_TEST'"]
            entries += ["stack: |-"] + ["  total (basket.js:41:7)"] * 20
        lines.append(f"{indent}{'not ok' if fails else 'ok'} {n} - {name}")
        lines += [f"{indent}  {line}" for line in ["---", *entries, "..."]]
    return "\n".join(lines)


def snapshots():
    """Each of 500 tests fails with a message of its own, of about 4 KB."""
    rows = "".join(f"\n  - <li>row {n} x</li>" for n in range(200))
    return "\n".join(f"FAIL page {n}\n  snapshot {n} differs{rows}" for n in range(500))


def browser_table(browser, new_failures):
    """Every test of the release runs in this browser, beside some new ones that fail."""
    rows = [f"case {n},{browser},Passed," for n in range(TESTS)]
    rows += [f"extra{n},Edge,Failed,boom" for n in range(new_failures)]
    return "\n".join(["Test,Browser,Result,Error", *rows])


def crashed_suites():
    suites = "\n".join(f"<testsuite name='suite {n}' errors='1'/>" for n in range(TESTS))
    return f"<testsuites errors='{TESTS}'><testcase name='a'/>{suites}</testsuites>"


class Browser:
    """Speaks the DevTools protocol, which Chromium reads from descriptor 3 and writes to 4."""

    def __init__(self, program, profile, address, prelude):
        flags = ["--headless", "--remote-debugging-pipe", f"--user-data-dir={profile}"]
        flags += ["--window-size=1360,900"] + (["--no-sandbox"] if os.geteuid() == 0 else [])
        command = ["sh", "-c", 'exec "$@" 3<&0 4>&1 >/dev/null 2>&1', "sh", program, *flags]
        self.process = subprocess.Popen(command, stdin=subprocess.PIPE, stdout=subprocess.PIPE)
        self.session = {}
        target = self.call("Target.createTarget", url="about:blank")
        self.session = self.call("Target.attachToTarget", flatten=True, **target)
        self.call("Page.enable")
        self.call("Page.addScriptToEvaluateOnNewDocument", source=HELPERS + prelude)
        self.call("Page.navigate", url=address)

    def call(self, method, **params):
        request = {"id": 1, "method": method, "params": params, **self.session}
        self.process.stdin.write(json.dumps(request).encode() + b"\0")
        self.process.stdin.flush()
        while True:
            reply = json.loads(b"".join(iter(lambda: self.process.stdout.read(1) or b"\0", b"\0")))
            if "id" in reply:
                return reply["result"]

    def evaluate(self, code):
        answer = self.call("Runtime.evaluate", expression=code)
        assert "exceptionDetails" not in answer, answer
        return answer["result"].get("value")

    def step(self, title, code, expected):
        start = time.monotonic()
        self.evaluate(code)
        while not self.evaluate(f"window.shows?.({json.dumps(expected)})"):
            assert time.monotonic() - start < 60, f"{title}: never showed {expected!r}"
            time.sleep(0.01)
        seconds = time.monotonic() - start
        print(f"{seconds:6.2f} s  {title}", flush=True)
        return seconds


def fill(label, text):
    return f"fill({json.dumps(label)}, {json.dumps(text)})"


def work_through(step):
    step("open", "", "Paste your runs")
    step("edit", "press('Paste your runs')", "No results yet")
    step("paste", fill("Last release's results", report(False)), "10,000 results: 500 failed")
    step("paste", fill("Candidate's results", report(True)), "10,000 results: 1,000 failed")
    step("name", fill("Candidate's name", "rc1"), "10,000 results")
    step("compare", "press('Compare')", "500 new failures are undecided")
    step("decide", "press('Tolerated')", "499 new failures are undecided")
    step("note", fill("Why it's tolerated", "SHOP-1"), "SHOP-1")
    step("join", "press('Join them')", "Regroup by message")
    step("renames", "press('Renames')", "Confirm all 1,000")
    step("confirm", "press('Confirm all 1,000')", "Renamed 1,000")
    step("table", "press('All results')", "Columns")
    step("masks", "press('Masks')", "What doesn't count")

    step("edit", "press('Edit runs')", "Edit the runs")
    step("paste list", fill("Last release's results", nested_list(False)), "1,000 failed")
    step("paste list", fill("Candidate's results", nested_list(True)), "1,500 failed")
    step("compare lists", "press('Compare')", "1,000 failures share their names")
    step("decide", "press('Tolerated')", "499 new failures are undecided")

    # Reading the messages once is the yardstick, so that this holds on a slow machine too.
    step("edit", "press('Edit runs')", "Edit the runs")
    step("paste one", fill("Last release's results", "PASS page 0"), "1 result:")
    reading = step("paste snapshots", fill("Candidate's results", snapshots()), "500 results")
    step("compare snapshots", "press('Compare')", "500 new failures are undecided")
    joining = step("join", "press('Join them')", "Regroup by message")
    assert joining < reading, "joining two groups took longer than reading every message"

    step("edit", "press('Edit runs')", "Edit the runs")
    step("paste table", fill("Last release's results", browser_table("Safari", 0)), "10,000 passed")
    step("paste table", fill("Candidate's results", browser_table("Safari", TESTS)), "10,000 failed")
    step("compare tables", "press('Compare')", "10,000 new failures are undecided")
    step("block", "press('Blocking')", "10,000 tests are marked blocking")
    step("edit", "press('Edit runs')", "Edit the runs")
    step("paste table", fill("Candidate's results", browser_table("Firefox", 0)), "0 failed")
    step("compare tables", "press('Compare')", "10,000 tests' changes of browser")
    step("lift one", "press('Lift the block')", "9,999 tests are marked blocking")
    step("lift all", "press('Lift all 9,999')", "Not approved yet")

    step("edit", "press('Edit runs')", "Edit the runs")
    step("paste suites", fill("Candidate's results", crashed_suites()), "1 result:")
    step("compare suites", "press('Compare')", "10,000 lines or files weren't understood")
    step("dismiss", """press("These aren't test results")""", "stopped running are undecided")


def main(work, prelude=""):
    program = os.environ.get("CHROME_PATH") or shutil.which("chromium")
    if not program:
        with open(os.environ["SKIP_FILE"], "w") as skip:
            skip.write("Chromium wasn't found.")
        sys.exit(0)

    files = functools.partial(http.server.SimpleHTTPRequestHandler, directory=os.environ["SITE"])
    server = http.server.ThreadingHTTPServer(("127.0.0.1", 0), files)
    threading.Thread(target=server.serve_forever, daemon=True).start()
    with tempfile.TemporaryDirectory(ignore_cleanup_errors=True) as profile:
        browser = Browser(program, profile, f"http://127.0.0.1:{server.server_port}/", prelude)
        try:
            work(browser.step)
        finally:
            browser.process.terminate()
            browser.process.wait()


if __name__ == "__main__":
    main(work_through)
