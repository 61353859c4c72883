"""How the scripts start the built server and call it."""
import contextlib
import http.client
import http.cookiejar
import json
import os
import subprocess
import sys
import time
import urllib.request

URL = os.environ["URL"]
LOG = "server.log"


def wait_for(what, condition, seconds=20):
    give_up_at = time.monotonic() + seconds
    while not condition():
        if time.monotonic() > give_up_at:
            sys.exit(f"gave up waiting for {what}")
        time.sleep(0.1)


@contextlib.contextmanager
def running(command, **options):
    process = subprocess.Popen(command, **options)
    try:
        yield process
    finally:
        process.terminate()
        process.wait()


def is_up():
    with contextlib.suppress(OSError):
        return urllib.request.urlopen(f"{URL}/healthz", timeout=20)


@contextlib.contextmanager
def server(**settings):
    """Its data is in the current folder, so a second start finds what the first saved."""
    with open(LOG, "a") as log, running([os.environ["PROGRAM"]], env=os.environ | settings, stdout=log, stderr=log):
        wait_for("the server", is_up, 30)
        yield


def connect():
    return http.client.HTTPConnection("127.0.0.1", int(os.environ["PORT"]), timeout=60)


class Refused(Exception):
    """Its text is the reply's body."""


class Caller:
    """Keeps its cookies as a browser does. Each call connects anew, unless it's given a connection."""

    def __init__(self, connection=None, address=None):
        self.connection, self.cookies, self.slowest_reply = connection, http.cookiejar.CookieJar(), 0
        self.headers = {"Origin": URL, "Content-Type": "application/json"}
        if address:
            self.headers["X-Forwarded-For"] = address

    def call(self, export, **arguments):
        request = urllib.request.Request(f"{URL}/_calls/{export}", headers=self.headers)
        self.cookies.add_cookie_header(request)
        connection, began = self.connection or connect(), time.monotonic()
        connection.request("POST", request.selector, json.dumps(arguments), dict(request.header_items()))
        reply = connection.getresponse()
        body = reply.read()
        self.slowest_reply = max(self.slowest_reply, time.monotonic() - began)
        if not self.connection:
            connection.close()
        if reply.status != 200:
            raise Refused(body.decode())
        self.cookies.extract_cookies(reply, request)
        return json.loads(body)


class Guest(Caller):
    def __init__(self, name, **options):
        super().__init__(**options)
        self.call("guests/enter", nickname=name)

    def lobby(self, code):
        return self.call("booths/show", code=code)["waiting"]

    def contest(self, code):
        return self.call("booths/show", code=code)["started"]

    def host(self, **rules):
        code = self.call("hosting/open")
        was = self.lobby(code)["rules"]
        self.call("hosting/set_rules", code=code, change={"was": was, "now": was | rules})
        return code

    def start_game(self, code):
        lobby = self.lobby(code)
        ids = [diner["id"] for diner in lobby["diners"]]
        self.call("hosting/start_game", code=code, players_seen=ids, stamp_seen=lobby["set_up_stamp"])
