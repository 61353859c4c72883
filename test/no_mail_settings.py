#!/usr/bin/env python3
"""What the built server does about mail with no settings, and with SMTP=log, as README.md says."""
import pathlib
import re

from support.server import LOG, Caller, Guest, Refused, server, wait_for


def join(caller, code=None):
    caller.call("account/join", name="Ann", email="ann@example.com", password="pie-for-everyone", code=code)


with server():
    try:
        join(Caller())
    except Refused as refusal:
        assert "This site can't send email yet." in str(refusal), refusal
    else:
        raise AssertionError("joining wasn't refused")
    bo = Guest("Bo")
    assert bo.lobby(bo.host())["may_host"]

with server(SMTP="log"):
    ann = Caller()
    join(ann)
    printed_code = lambda: re.search(r'"Your code to join"\n.* mail: +(\S+)', pathlib.Path(LOG).read_text())
    wait_for("the mail to be printed", printed_code)
    join(ann, printed_code()[1])
    assert ann.call("account/my_name") == "Ann"
