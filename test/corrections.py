#!/usr/bin/env python3
"""Sends SETTINGS and 56 corrections on ten seasons, and checks that their order hardly matters."""
import hashlib
import os
import sys

sys.path.insert(0, os.path.join(os.path.dirname(__file__), "support"))
from client import TOKEN, Client, Server
from scenario import run
from seasons import pair, ten_seasons

# Of the replies with SETTINGS first, as commit 111d9b6 gave them. It made each preview afresh.
DIGEST = "48663fd2b58a88fc40e24b76bb1f2921f474e57528cada0250cc523d3906b336"


def timed(server, official, updates):
    """Returns each reply's rows, and the processor time that they took, which other load can't swell."""
    official.ok("BEGIN")
    started = server.cpu_seconds()
    replies = [official.ok(update) for update in updates]
    return replies, server.cpu_seconds() - started


def the_order_of_corrections_hardly_changes_their_time():
    with Server() as server:
        official = Client(f"tour {TOKEN}")
        official.commit(ten_seasons())
        corrections = [f"CORRECT t900 {pair(900, i)} {56 - i}" for i in range(56)]
        last, time_last = timed(server, official, corrections + ["SETTINGS 6 365"])
        official.ok("ROLLBACK")
        first, time_first = timed(server, official, ["SETTINGS 6 365"] + corrections)
        official.ok("COMMIT")

        assert sum(map(len, first)) == 31_275 and len(first[-1]) == 715 and first[-1] == last[-1]
        assert hashlib.sha256(repr(first).encode()).hexdigest() == DIGEST
        assert time_first <= 2 * time_last, f"{time_first:.1f} s with SETTINGS first, {time_last:.1f} s with it last"
        server.stop()


run(the_order_of_corrections_hardly_changes_their_time)
