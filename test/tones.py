#!/usr/bin/env python3
"""Listens to the tones that the built page starts in Chromium, whose audio a scene can't wake.

It's skipped if there's no Chromium.
"""
from support.browser import BELL, CHIME, CLINK, Tab, server_and_chromium
from support.server import Guest


def listen(chromium):
    ann, bo = Guest("Ann"), Guest("Bo")
    code = ann.call("hosting/open")
    tab = Tab(chromium, bo)
    tab.take_seat(code)
    ann.start_game(code)
    tab.hear("the first turn's chime", CHIME)

    # They drop into the first window until it opens.
    for move, coins in enumerate([1, 2, 3, 3, 3]):
        mover = [bo, ann][move % 2]
        mover.call("playing/take_turn", code=code, wall_seen=0, moves_seen=move, choice={"drop": [0, coins]})
        is_open = ann.contest(code)["sight"]["takers"][0] is not None
        tab.hear(f"move {move}", CLINK * coins + BELL * is_open + CHIME * (mover is ann))
        if is_open:
            break

    # The audio has to wake again on a new page, just as the game appears.
    if mover is bo:
        ann.call("playing/take_turn", code=code, wall_seen=0, moves_seen=move + 1, choice={"peek": 1})
    tab.open("/")
    tab.click("[aria-label='How to play']", until="dialog[open] .how-to-play")
    tab.click(".booths a", until=".tray")
    tab.hear("the chime for a game that's opened on your turn", CHIME)


with server_and_chromium() as chromium:
    listen(chromium)
