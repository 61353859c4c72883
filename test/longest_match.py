#!/usr/bin/env python3
"""Plays the longest match that there can be on the built server, started with no settings or data:
six walls, and six guests with 99 coins each, who only peek. Then they play the longest game of one
wall. Both results have to outlast a restart, and no reply may take two seconds.
"""
from support.server import Guest, server

WALLS, SEATS, COINS = 6, 6, 99


def host_with_no_wall_count(host):
    """Sends the house rules as a page from before matches did."""
    code = host.call("hosting/open")
    was, now = {"coins_each": None, "pace": "relaxed"}, {"coins_each": COINS, "pace": "daily"}
    host.call("hosting/set_rules", code=code, change={"was": was, "now": now})
    return code


def play(guests, code, wall_count):
    """Returns the walls that the lobby showed."""
    for friend in guests[1:]:
        friend.call("seating/sit", code=code)
    walls = guests[0].lobby(code)["walls"]
    assert len(walls) == wall_count
    guests[0].start_game(code)
    for wall in range(wall_count):
        for move in range(SEATS * COINS):
            mover = guests[(wall + 1 + move) % SEATS]
            mover.call("playing/take_turn", code=code, wall_seen=wall, moves_seen=move, choice={"peek": 0})
        if wall < wall_count - 1:
            for guest in guests:
                guest.call("playing/press_ready", code=code, wall_seen=wall)
    return walls


def check_result(host, code, walls):
    result = host.contest(code)
    sights = result["earlier"] + [result["sight"]]
    assert result["is_over"] and [sight["wall"] for sight in sights] == walls
    for sight in sights:
        assert sight["purses"] == [0] * SEATS
        glimpses = [event["action"]["peeked"] for event in sight["events"]]
        assert len(glimpses) == SEATS * COINS
        assert [glimpse for glimpse in glimpses if glimpse is not None] == [{"slot": 0, "total": 0}] * COINS


with server():
    guests = [Guest("Sam") for _ in range(SEATS)]
    host = guests[0]
    long_match = host.host(coins_each=COINS, pace="daily", wall_count=WALLS)
    six_walls = play(guests, long_match, WALLS)
    short_match = host_with_no_wall_count(host)
    one_wall = play(guests, short_match, 1)

with server():
    check_result(host, long_match, six_walls)
    check_result(host, short_match, one_wall)
    assert [row["code"] for row in host.call("my_games/past")] == [short_match, long_match]

assert max(guest.slowest_reply for guest in guests) < 2
