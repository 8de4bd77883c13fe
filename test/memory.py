#!/usr/bin/env python3
"""Has visitors read all that they can on a server that's short of memory, while officials write."""
import datetime
import os
import shutil
import sys

sys.path.insert(0, os.path.join(os.path.dirname(__file__), "support"))
from client import TOKEN, Client, Server
from seasons import ten_seasons

TOKENS = f"tour:{TOKEN},league:{TOKEN}-too"


def restarted(megabytes):
    """Returns a server with the data as it was first loaded."""
    shutil.rmtree("data")
    shutil.copytree("loaded", "data")
    return Server(STET_MEMORY=f"{megabytes}M", TOKENS=TOKENS)


def assert_officials_can_write():
    official = Client(f"tour {TOKEN}")
    assert (reply := official.ask("REISSUE t999 1 Late withdrawal")[1]) == "OK issue=2", reply
    official.commit(["PLAYER newcomer"])
    Client(f"league {TOKEN}-too").commit(["SETTINGS 1 7", "PLAYER newcomer"])


with Server() as server:
    official = Client(f"tour {TOKEN}")
    official.commit(ten_seasons())
    for n in range(1_000):
        official.ok(f"PUBLISH t{n}")
    official.commit(["PLAYER " + " ".join(f"p{n:019}" for n in range(at, at + 100)) for at in range(0, 46_800, 100)])
    server.stop()
shutil.copytree("data", "loaded")

# The data takes 186 MB, and 56 visitors fit. They ask about one day, or each about another.
for step in [0, 1]:
    with restarted(512):
        fans = [Client("tour") for _ in range(56)]
        for n, fan in enumerate(fans):
            fan.ok(f"DATE {datetime.date(2026, 6, 10) + datetime.timedelta(n * step)}")
            _, status = fan.ask("RANKINGS")
            assert status == "OK total=48000 next=50" or (n > 0 and status.startswith("ERR try_later ")), status
        assert_officials_can_write()
