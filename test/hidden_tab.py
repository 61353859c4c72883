#!/usr/bin/env python3
"""A hidden tab has to give every kind of news promptly, however a browser slows its timers. So here
they stop once it's hidden, and any code that waits for one is caught.

It's skipped if there's no Chromium.
"""
import time

from support.browser import CHIME, CLINK, Tab, server_and_chromium
from support.server import Guest, wait_for

# The page asks every four seconds, and the rest is for a busy machine.
PATIENCE = 15

STOP_TIMERS = "window.setTimeout = window.setInterval = () => 0"


def check(chromium):
    ann, bo = Guest("Ann"), Guest("Bo")
    code = ann.host(coins_each=4, wall_count=2)
    tab = Tab(chromium, bo)
    tab.take_seat(code)
    tab.hide()
    tab.evaluate(STOP_TIMERS)
    time.sleep(6)  # for those that had already started

    # Each move has a window to itself, and no price is under 4, so no door opens.
    def drop(mover, coins):
        contest = mover.contest(code)
        wall, move = len(contest["earlier"]), len(contest["sight"]["events"])
        mover.call("playing/take_turn", code=code, wall_seen=wall, moves_seen=move, choice={"drop": [move, coins]})

    def is_told(title, sounds):
        wait_for(f"the title {title!r}", lambda: tab.title() == title, PATIENCE)
        tab.hear(f"the sounds that go with {title!r}", sounds, PATIENCE)

    ann.start_game(code)
    is_told("Your turn", CHIME)

    # These take over four seconds to play, so the next sound has to wait for them.
    for mover, coins in [(bo, 1), (ann, 3), (bo, 1), (ann, 1), (bo, 1)]:
        drop(mover, coins)
    is_told("Your turn", CLINK * 7 + CHIME)
    drop(bo, 1)
    is_told("Ready for wall 2?", CLINK)

    for player in [ann, bo]:
        player.call("playing/press_ready", code=code, wall_seen=0)
    is_told("Ann's turn", [])
    drop(ann, 2)
    is_told("Your turn", CLINK * 2 + CHIME)

    for player in [bo, ann]:
        player.call("playing/give_up", code=code)
    is_told("The match is over", [])


with server_and_chromium() as chromium:
    check(chromium)
