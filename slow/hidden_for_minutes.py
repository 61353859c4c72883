#!/usr/bin/env python3
"""Leaves tabs hidden in Chromium until it has slowed their timers, and then starts their games.

It takes seven minutes. Run `stet build` first.
"""
import os
import pathlib
import sys
import tempfile
import time

PROJECT = pathlib.Path(__file__).resolve().parent.parent
PORT = os.environ.setdefault("PORT", "8082")
os.environ.setdefault("URL", f"http://127.0.0.1:{PORT}")
os.environ.setdefault("PROGRAM", str(PROJECT / "tmp/main"))
os.environ.setdefault("SKIP_FILE", "/dev/stderr")
sys.path.insert(0, str(PROJECT / "test"))

from support.browser import CHIME, Tab, server_and_chromium
from support.server import Guest, wait_for

TURN, PROMPTLY = 30, 5


def sleep_until(moment):
    time.sleep(max(0, moment - time.monotonic()))


def hidden_in_a_lobby(chromium, ann, bo):
    code, tab = ann.host(pace="brisk", coins_each=5), Tab(chromium, bo)
    tab.take_seat(code)
    tab.hide()
    return code, tab, time.monotonic()


def check(chromium):
    ann, bo = Guest("Ann"), Guest("Bo")
    lobbies = {seconds: hidden_in_a_lobby(chromium, ann, bo) for seconds in [70, 115, 360]}
    for seconds, (code, tab, hidden_at) in lobbies.items():
        sleep_until(hidden_at + seconds)
        ann.start_game(code)
        started_at = time.monotonic()
        is_told = lambda: tab.title() == "Your turn" and tab.heard() == CHIME
        wait_for(f"Bo to be told of his turn, after {seconds} s hidden", is_told, PROMPTLY)

        # He stays away, and his turn is no longer than anyone's.
        purses = lambda: ann.contest(code)["sight"]["purses"]
        sleep_until(started_at + TURN - 1)
        assert purses() == [5, 5]
        wait_for("his turn to run out", lambda: purses() == [5, 4], 3)
        wait_for("his title to say so", lambda: tab.title() == "Ann's turn", PROMPTLY)
        assert tab.heard() == CHIME and tab.evaluate("document.hidden")


with tempfile.TemporaryDirectory(ignore_cleanup_errors=True) as folder:
    os.chdir(folder)
    with server_and_chromium() as chromium:
        check(chromium)
print("passed")
