#!/usr/bin/env python3
"""Sends the session in README.md to the built server, and expects the replies that it shows."""
import os
import pathlib
import re
import sys

sys.path.insert(0, os.path.join(os.path.dirname(__file__), "support"))
from client import Client, Server
from scenario import run

README = (pathlib.Path(__file__).parent.parent / "README.md").read_text(encoding="utf-8")


def the_example_runs_as_shown():
    tokens = re.search(r"^    TOKENS=(\S+)", README, re.MULTILINE)[1]
    exchanges = re.findall(r"^    > (.*)\n((?:    [^>].*\n)+)", README, re.MULTILINE)
    assert len(exchanges) == README.count("\n    > ") > 0
    with Server(TOKENS=tokens) as server:
        client = Client()
        for request, shown in exchanges:
            *rows, status = [line.strip() for line in shown.splitlines()]
            reply = client.ask(request)
            assert reply == ([row.split()[1:] for row in rows], status), f"{request}: {reply}"
        server.stop()


run(the_example_runs_as_shown)
