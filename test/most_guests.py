#!/usr/bin/env python3
"""Lets in the 100,000 guests that the built server allows, and times pages of the staff's list.

The server has just enough memory for them, and so none to spare for a copy.
"""
import contextlib
import http.client
import json
import multiprocessing
import os
import subprocess
import time

GUESTS, CALLERS = 100_000, 32
ADMIN = {"email": "admin@example.com", "password": "pie-for-everyone"}


def connect():
    return http.client.HTTPConnection("127.0.0.1", int(os.environ["PORT"]), timeout=60)


def call(connection, export, arguments, address="10.0.0.1", cookie=""):
    """Returns the result and the first cookie that was set."""
    headers = {"Origin": os.environ["URL"], "Content-Type": "application/json"}
    headers |= {"X-Forwarded-For": address, "Cookie": cookie}
    connection.request("POST", f"/_calls/{export}", json.dumps(arguments), headers)
    reply = connection.getresponse()
    body = reply.read()
    assert reply.status == 200, body
    return json.loads(body), reply.getheader("set-cookie", "").split(";")[0]


def enter(first):
    """Each guest has an address of their own, since one address can only make 600 an hour."""
    connection = connect()
    for n in range(first, GUESTS, CALLERS):
        call(connection, "guests/enter", {"nickname": f"Guest {n}"}, f"10.{n >> 16}.{n >> 8 & 255}.{n & 255}")


def sign_in():
    for _ in range(300):
        with contextlib.suppress(ConnectionRefusedError):
            return call(connect(), "account/sign_in", ADMIN)[1]
        time.sleep(0.1)
    raise TimeoutError("the server didn't start")


def check_pages():
    cookie = sign_in()
    with multiprocessing.get_context("fork").Pool(CALLERS) as pool:
        pool.map(enter, range(CALLERS))

    for number, size in [(1, 100), (500, 100), (1001, 1)]:
        began = time.monotonic()
        page, _ = call(connect(), "people/list", {"page": number}, cookie=cookie)
        took = time.monotonic() - began
        assert took < 2, f"page {number} took {took} s"
        assert (page["number"], page["page_count"], len(page["people"])) == (number, 1001, size)
        assert page["people"][0]["email"] == (ADMIN["email"] if number == 1 else "guest")


settings = {"ADMIN_EMAIL": ADMIN["email"], "ADMIN_PASSWORD": ADMIN["password"]}
settings |= {"STET_BEHIND_PROXY": "http", "HOSTS": "127.0.0.1", "STET_MEMORY": "96M"}
with open("server.log", "w") as log:
    server = subprocess.Popen([os.environ["PROGRAM"]], env=os.environ | settings, stdout=log, stderr=log)
try:
    check_pages()
finally:
    server.terminate()
    server.wait()
