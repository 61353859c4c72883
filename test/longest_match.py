#!/usr/bin/env python3
"""Plays the longest match that there can be on the built server: six walls, and six guests with 99
coins each, who only peek. The result has to outlast a restart, and no reply may take two seconds.
"""
import contextlib
import http.client
import json
import os
import subprocess
import time

WALLS, SEATS, COINS = 6, 6, 99


class Guest:
    def __init__(self):
        self.cookie = ""

    def call(self, export, **arguments):
        connection = http.client.HTTPConnection("127.0.0.1", int(os.environ["PORT"]), timeout=60)
        headers = {"Origin": os.environ["URL"], "Content-Type": "application/json", "Cookie": self.cookie}
        began = time.monotonic()
        with contextlib.closing(connection):
            connection.request("POST", f"/_calls/{export}", json.dumps(arguments), headers)
            reply = connection.getresponse()
            body = reply.read()
        assert reply.status == 200, body
        assert time.monotonic() - began < 2, f"{export} was slow"
        self.cookie = reply.getheader("set-cookie", self.cookie).split(";")[0]
        return json.loads(body)


@contextlib.contextmanager
def server():
    with open("server.log", "a") as log:
        process = subprocess.Popen([os.environ["PROGRAM"]], stdout=log, stderr=log)
    try:
        health = ["curl", "-fs", "--retry", "30", "--retry-connrefused", "--retry-delay", "1"]
        subprocess.run(health + [os.environ["URL"] + "/healthz"], check=True, stdout=subprocess.DEVNULL)
        yield
    finally:
        process.terminate()
        process.wait()


def start(host, friends):
    code = host.call("hosting/open")
    for friend in friends:
        friend.call("seating/sit", code=code)
    was = host.call("booths/show", code=code)["waiting"]["rules"]
    rules = {"coins_each": COINS, "pace": "daily", "wall_count": WALLS}
    host.call("hosting/set_rules", code=code, change={"was": was, "now": rules})
    lobby = host.call("booths/show", code=code)["waiting"]
    ids = [diner["id"] for diner in lobby["diners"]]
    host.call("hosting/start_game", code=code, players_seen=ids, stamp_seen=lobby["set_up_stamp"])
    return code, lobby["walls"]


def play(guests, code):
    for wall in range(WALLS):
        for move in range(SEATS * COINS):
            mover = guests[(wall + 1 + move) % SEATS]
            mover.call("playing/take_turn", code=code, wall_seen=wall, moves_seen=move, choice={"peek": 0})
        if wall < WALLS - 1:
            for guest in guests:
                guest.call("playing/press_ready", code=code, wall_seen=wall)


guests = [Guest() for _ in range(SEATS)]
with server():
    for guest in guests:
        guest.call("guests/enter", nickname="Sam")
    code, walls = start(guests[0], guests[1:])
    play(guests, code)

with server():
    result = guests[0].call("booths/show", code=code)["started"]
    sights = result["earlier"] + [result["sight"]]
    assert result["is_over"] and [sight["wall"] for sight in sights] == walls
    for sight in sights:
        glimpses = [event["action"]["peeked"] for event in sight["events"]]
        assert len(glimpses) == SEATS * COINS and glimpses.count(None) == (SEATS - 1) * COINS
    assert [row["code"] for row in guests[0].call("my_games/past")] == [code]
