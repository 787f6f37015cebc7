"""Serves the built page, and drives it in Chromium for the scripts in test/."""
import functools
import http.server
import json
import os
import shutil
import subprocess
import sys
import tempfile
import threading
import time

# These are defined in the page, for the steps to use.
HELPERS = """
window.all = selector => [...document.querySelectorAll(selector)]
window.press = text => all("button").find(button => button.textContent.trim() == text).click()
window.shows = text => all("p, button, h2, .kind-counts").some(it => it.textContent.includes(text))
window.fill = (label, text) => {
  const field = all("input, textarea").find(it => it.ariaLabel == label)
  field.value = text
  field.dispatchEvent(new InputEvent("input", { bubbles: true }))
}
window.pressLabeled = label => all("button").find(button => button.ariaLabel == label).click()
window.drop = (selector, texts) => {
  const dataTransfer = new DataTransfer()
  texts.forEach((text, n) => dataTransfer.items.add(new File([text], `part-${n}.xml`)))
  const event = new DragEvent("drop", { bubbles: true, cancelable: true, dataTransfer })
  document.querySelector(selector).dispatchEvent(event)
}
"""


class Browser:
    """Speaks the DevTools protocol, which Chromium reads from descriptor 3 and writes to 4."""

    def __init__(self, program, profile, address, prelude):
        flags = ["--headless", "--remote-debugging-pipe", f"--user-data-dir={profile}"]
        flags += ["--window-size=1360,900"] + (["--no-sandbox"] if os.geteuid() == 0 else [])
        command = ["sh", "-c", 'exec "$@" 3<&0 4>&1 >/dev/null 2>&1', "sh", program, *flags]
        self.process = subprocess.Popen(command, stdin=subprocess.PIPE, stdout=subprocess.PIPE)
        self.session = {}
        target = self.call("Target.createTarget", url="about:blank")
        self.session = self.call("Target.attachToTarget", flatten=True, **target)
        self.call("Page.enable")
        self.call("Page.addScriptToEvaluateOnNewDocument", source=HELPERS + prelude)
        self.call("Page.navigate", url=address)

    def call(self, method, **params):
        request = {"id": 1, "method": method, "params": params, **self.session}
        self.process.stdin.write(json.dumps(request).encode() + b"\0")
        self.process.stdin.flush()
        while True:
            reply = json.loads(b"".join(iter(lambda: self.process.stdout.read(1) or b"\0", b"\0")))
            if "id" in reply:
                return reply["result"]

    def evaluate(self, code):
        answer = self.call("Runtime.evaluate", expression=code)
        assert "exceptionDetails" not in answer, answer
        return answer["result"].get("value")

    def step(self, title, code, expected):
        start = time.monotonic()
        self.evaluate(code)
        while not self.evaluate(f"window.shows?.({json.dumps(expected)})"):
            assert time.monotonic() - start < 60, f"{title}: never showed {expected!r}"
            time.sleep(0.01)
        seconds = time.monotonic() - start
        print(f"{seconds:6.2f} s  {title}", flush=True)
        return seconds


def fill(label, text):
    return f"fill({json.dumps(label)}, {json.dumps(text)})"


def drop(side, texts, part=""):
    return f"drop({json.dumps(f'.run.{side} {part}')}, {json.dumps(texts)})"


def main(work, prelude=""):
    program = os.environ.get("CHROME_PATH") or shutil.which("chromium")
    if not program:
        with open(os.environ["SKIP_FILE"], "w") as skip:
            skip.write("Chromium wasn't found.")
        sys.exit(0)

    files = functools.partial(http.server.SimpleHTTPRequestHandler, directory=os.environ["SITE"])
    server = http.server.ThreadingHTTPServer(("127.0.0.1", 0), files)
    threading.Thread(target=server.serve_forever, daemon=True).start()
    with tempfile.TemporaryDirectory(ignore_cleanup_errors=True) as profile:
        browser = Browser(program, profile, f"http://127.0.0.1:{server.server_port}/", prelude)
        try:
            work(browser.step)
        finally:
            browser.process.terminate()
            browser.process.wait()
