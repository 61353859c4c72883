#!/usr/bin/env python3
"""Lets in the 100,000 guests that the built server allows, and times pages of the staff's list.

The server has just enough memory for them, and so none to spare for a copy.
"""
import multiprocessing
import time

from support.server import Caller, Guest, connect, server

GUESTS, CALLERS = 100_000, 32
EMAIL, PASSWORD = "admin@example.com", "pie-for-everyone"


def enter(first):
    """Each guest has an address of their own, since one address can only make 600 an hour."""
    connection = connect()
    for n in range(first, GUESTS, CALLERS):
        Guest(f"Guest {n}", connection=connection, address=f"10.{n >> 16}.{n >> 8 & 255}.{n & 255}")


def check_pages():
    admin = Caller(address="10.0.0.1")
    admin.call("account/sign_in", email=EMAIL, password=PASSWORD)
    with multiprocessing.get_context("fork").Pool(CALLERS) as pool:
        pool.map(enter, range(CALLERS))

    for number, size in [(1, 100), (500, 100), (1001, 1)]:
        began = time.monotonic()
        page = admin.call("people/list", page=number)
        took = time.monotonic() - began
        assert took < 2, f"page {number} took {took} s"
        assert (page["number"], page["page_count"], len(page["people"])) == (number, 1001, size)
        assert page["people"][0]["email"] == (EMAIL if number == 1 else "guest")


with server(ADMIN_EMAIL=EMAIL, ADMIN_PASSWORD=PASSWORD, STET_BEHIND_PROXY="http", HOSTS="127.0.0.1", STET_MEMORY="96M"):
    check_pages()
