"""For scripts that drive the built server, and its page in Chromium."""
import contextlib
import http.cookiejar
import json
import os
import shutil
import subprocess
import sys
import time
import urllib.request

URL = os.environ["URL"]

# Each sound is known by a pitch that no other has. A coin rings twice, since it bounces.
CHIME, CLINK, BELL = [523], [2637, 2637], [1568]

EAR = """
  window.pitches = []
  const start = OscillatorNode.prototype.start
  OscillatorNode.prototype.start = function (when) {
    if (this.context.state == "running") pitches.push(this.frequency.value)
    start.call(this, when)
  }
"""


def wait_for(what, condition, seconds=20):
    give_up_at = time.monotonic() + seconds
    while not condition():
        if time.monotonic() > give_up_at:
            sys.exit(f"gave up waiting for {what}")
        time.sleep(0.1)


@contextlib.contextmanager
def running(command):
    with open("programs.log", "a") as log:
        process = subprocess.Popen(command, stdin=subprocess.PIPE, stdout=subprocess.PIPE, stderr=log)
    try:
        yield process
    finally:
        process.terminate()
        process.wait()


def is_server_up():
    with contextlib.suppress(OSError):
        return urllib.request.urlopen(f"{URL}/healthz", timeout=20)


class Guest:
    def __init__(self, name):
        self.cookies = http.cookiejar.CookieJar()
        self.opener = urllib.request.build_opener(urllib.request.HTTPCookieProcessor(self.cookies))
        self.call("guests/enter", nickname=name)

    def call(self, export, **arguments):
        headers = {"Origin": URL, "Content-Type": "application/json"}
        request = urllib.request.Request(f"{URL}/_calls/{export}", json.dumps(arguments).encode(), headers)
        return json.load(self.opener.open(request, timeout=20))

    def host(self, **rules):
        code = self.call("hosting/open")
        was = self.call("booths/show", code=code)["waiting"]["rules"]
        self.call("hosting/set_rules", code=code, change={"was": was, "now": was | rules})
        return code

    def start_game(self, code):
        lobby = self.call("booths/show", code=code)["waiting"]
        ids = [diner["id"] for diner in lobby["diners"]]
        self.call("hosting/start_game", code=code, players_seen=ids, stamp_seen=lobby["set_up_stamp"])


class Tab:
    """A guest's tab, driven by the DevTools protocol."""

    def __init__(self, chromium, guest):
        self.chromium, self.session = chromium, {}
        target = self.send("Target.createTarget", url="about:blank")
        self.session = self.send("Target.attachToTarget", **target, flatten=True)
        self.send("Page.enable")
        self.send("Page.addScriptToEvaluateOnNewDocument", source=EAR)
        for cookie in guest.cookies:
            self.send("Network.setCookie", name=cookie.name, value=cookie.value, url=URL)

    def send(self, method, **params):
        message = {"id": 1, "method": method, "params": params, **self.session}
        self.chromium.stdin.write(json.dumps(message).encode() + b"\0")
        self.chromium.stdin.flush()
        while True:
            reply = json.loads(b"".join(iter(lambda: self.chromium.stdout.read(1) or b"\0", b"\0")))
            if "id" in reply:
                return reply["result"]

    def evaluate(self, expression, is_gesture=False):
        reply = self.send("Runtime.evaluate", expression=expression, returnByValue=True, userGesture=is_gesture)
        return reply["result"].get("value")

    def open(self, path):
        self.send("Page.navigate", url=URL + path)

    def click(self, selector, until):
        """Clicks until another element appears, since the page's script may not have come yet."""
        step = f"""
          if (!document.querySelector({json.dumps(until)})) document.querySelector({json.dumps(selector)})?.click()
          document.querySelector({json.dumps(until)}) != null
        """
        wait_for(until, lambda: self.evaluate(step, is_gesture=True))

    def take_seat(self, code):
        self.open(f"/booth/{code}")
        self.click("button.primary", until=".status.success")

    def hide(self):
        self.send("Target.activateTarget", **self.send("Target.createTarget", url="about:blank"))
        wait_for("the tab to be hidden", lambda: self.evaluate("document.hidden"))

    def title(self):
        return self.evaluate("document.title")

    def heard(self):
        return [pitch for pitch in self.evaluate("pitches") or [] if pitch in CHIME + CLINK + BELL]

    def hear(self, what, expected, seconds=20):
        wait_for(what, lambda: self.heard() == expected, seconds)
        self.evaluate("pitches.length = 0")


@contextlib.contextmanager
def server_and_chromium(more_flags=""):
    """Gives the running Chromium, or else ends the script as skipped."""
    if not shutil.which("chromium"):
        with open(os.environ["SKIP_FILE"], "w") as reason:
            reason.write("there's no Chromium")
        sys.exit()

    flags = f"--headless --remote-debugging-pipe --disable-background-networking --user-data-dir=profile {more_flags}"
    if os.environ.get("STET_NO_BROWSER_SANDBOX"):
        flags += " --no-sandbox"

    with running([os.environ["PROGRAM"]]), running(["sh", "-c", f"exec chromium {flags} 3<&0 4>&1 >&2"]) as chromium:
        wait_for("the server", is_server_up)
        yield chromium
