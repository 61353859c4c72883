"""For scripts that drive the built server's page in Chromium."""
import contextlib
import json
import os
import shutil
import subprocess
import sys

from .server import URL, running, server, wait_for

# Each sound is known by a pitch that no other has. A coin rings twice, since it bounces.
CHIME, CLINK, BELL = [523], [2637, 2637], [1568]

EAR = """
  window.pitches = []
  const start = OscillatorNode.prototype.start
  OscillatorNode.prototype.start = function (when) {
    if (this.context.state == "running") pitches.push(this.frequency.value)
    start.call(this, when)
  }
"""


class Tab:
    """A guest's tab, driven by the DevTools protocol."""

    def __init__(self, chromium, guest):
        self.chromium, self.session = chromium, {}
        target = self.send("Target.createTarget", url="about:blank")
        self.session = self.send("Target.attachToTarget", **target, flatten=True)
        self.send("Page.enable")
        self.send("Page.addScriptToEvaluateOnNewDocument", source=EAR)
        for cookie in guest.cookies:
            self.send("Network.setCookie", name=cookie.name, value=cookie.value, url=URL)

    def send(self, method, **params):
        message = {"id": 1, "method": method, "params": params, **self.session}
        self.chromium.stdin.write(json.dumps(message).encode() + b"\0")
        self.chromium.stdin.flush()
        while True:
            reply = json.loads(b"".join(iter(lambda: self.chromium.stdout.read(1) or b"\0", b"\0")))
            if "id" in reply:
                return reply["result"]

    def evaluate(self, expression, is_gesture=False):
        reply = self.send("Runtime.evaluate", expression=expression, returnByValue=True, userGesture=is_gesture)
        return reply["result"].get("value")

    def open(self, path):
        self.send("Page.navigate", url=URL + path)

    def click(self, selector, until):
        """Clicks until another element appears, since the page's script may not have come yet."""
        step = f"""
          if (!document.querySelector({json.dumps(until)})) document.querySelector({json.dumps(selector)})?.click()
          document.querySelector({json.dumps(until)}) != null
        """
        wait_for(until, lambda: self.evaluate(step, is_gesture=True))

    def take_seat(self, code):
        self.open(f"/booth/{code}")
        self.click("button.primary", until=".status.success")

    def hide(self):
        self.send("Target.activateTarget", **self.send("Target.createTarget", url="about:blank"))
        wait_for("the tab to be hidden", lambda: self.evaluate("document.hidden"))

    def title(self):
        return self.evaluate("document.title")

    def heard(self):
        return [pitch for pitch in self.evaluate("pitches") or [] if pitch in CHIME + CLINK + BELL]

    def hear(self, what, expected, seconds=20):
        wait_for(what, lambda: self.heard() == expected, seconds)
        self.evaluate("pitches.length = 0")


@contextlib.contextmanager
def server_and_chromium(more_flags=""):
    """Gives the running Chromium, or else ends the script as skipped."""
    if not shutil.which("chromium"):
        with open(os.environ["SKIP_FILE"], "w") as reason:
            reason.write("there's no Chromium")
        sys.exit()

    flags = f"--headless --remote-debugging-pipe --disable-background-networking --user-data-dir=profile {more_flags}"
    if os.environ.get("STET_NO_BROWSER_SANDBOX"):
        flags += " --no-sandbox"

    command = ["sh", "-c", f"exec chromium {flags} 3<&0 4>&1 >&2"]
    with server(), open("chromium.log", "a") as log:
        with running(command, stdin=subprocess.PIPE, stdout=subprocess.PIPE, stderr=log) as chromium:
            yield chromium
