#!/usr/bin/env python3
"""Has visitors read all that they can on a server that's short of memory, while officials write."""
import datetime
import os
import shutil
import sys
import time

sys.path.insert(0, os.path.join(os.path.dirname(__file__), "support"))
from client import TOKEN, Client, Server
from seasons import ten_seasons

TOKENS = f"tour:{TOKEN},league:{TOKEN}-too"


def restarted(megabytes):
    """Returns a server with the data as it was first loaded."""
    shutil.rmtree("data")
    shutil.copytree("loaded", "data")
    return Server(STET_MEMORY=f"{megabytes}M", TOKENS=TOKENS)


def assert_officials_can_write():
    official = Client(f"tour {TOKEN}")
    assert (reply := official.ask("REISSUE t999 1 Late withdrawal")[1]) == "OK issue=2", reply
    official.commit(["PLAYER newcomer"])
    official.ok("DATE 2026-06-10")
    official.ok("RANKINGS")
    neighbor = Client(f"league {TOKEN}-too")
    neighbor.commit(["PLAYER newcomer"])
    neighbor.ok("REISSUE final 1 The largest list")


with Server(TOKENS=TOKENS) as server:
    official = Client(f"tour {TOKEN}")
    official.commit(ten_seasons())
    for n in range(1_000):
        official.ok(f"PUBLISH t{n}")
    official.commit(["PLAYER " + " ".join(f"p{n:019}" for n in range(at, at + 100)) for at in range(0, 46_800, 100)])

    # The other circuit has the largest list, and the longest reply to INFO.
    pairs = [f"a{n:039} b{n:039}" for n in range(256)]
    scale = " ".join(f"{place}:{1_000_001 - place}" for place in range(1, 257))
    events = [f"t{n:039}" for n in range(30)]
    official = Client(f"league {TOKEN}-too")
    official.commit(
        ["SETTINGS 30 3660"]
        + [f"GRADE g{n} {scale}" for n in range(1_000)]
        + [f"PLAYER {pair}" for pair in pairs]
        + [f"TOURNAMENT {event} g0 2026-01-01 2026-02-01 32 32" for event in events]
        + [f"FINISH {event} {pair} {n + 1}" for event in events for n, pair in enumerate(pairs)]
        + ["TOURNAMENT final g0 2027-01-01 2027-02-01 32 32"]
        + [f"ENTER final {pair}" for pair in pairs]
    )
    official.ok("PUBLISH final")
    server.stop()
shutil.copytree("data", "loaded")

# The data takes about 200 MB, and 56 visitors fit. They ask about one day, or each about another.
for step in [0, 1]:
    with restarted(512):
        fans = [Client("tour") for _ in range(56)]
        for n, fan in enumerate(fans):
            fan.ok(f"DATE {datetime.date(2026, 6, 10) + datetime.timedelta(n * step)}")
            _, status = fan.ask("RANKINGS")
            assert status == "OK total=48000 next=50" or (n > 0 and status.startswith("ERR try_later ")), status
        assert_officials_can_write()
        fans[0].ok("RANKINGS 50")
        fans[-1].ok("POINTS a0")
        fans[-1].ok("ISSUE t999 2")

# A refusal is like any other: it keeps what's open, unless the request was to open something else.
with restarted(512):
    fans = [Client("league") for _ in range(56)]
    fans[0].ok("OPEN final")
    fans[1].ok("DATE 2027-01-01")
    for fan in fans[2:]:
        fan.ask("ISSUE final")
        time.sleep(0.03)  # The server measures its memory every 10 ms.
    assert fans[1].ask("ISSUE final")[1].startswith("ERR try_later ")
    assert fans[1].ask(f"PAIR {pairs[0]}")[1].startswith("ERR no_view ")
    assert fans[0].ask(f"DROP {pairs[0]}")[1].startswith("ERR try_later ")
    assert fans[0].ok("LIST main")[0][1:3] == pairs[0].split()


def crowd(circuit, count, requests):
    """Has visitors all send these at once. Returns them, and the codes of the refusals."""
    fans = [Client(circuit) for _ in range(count)]
    for fan in fans:
        fan.socket.sendall("".join(f"{request}\n" for request in requests).encode())

    refusals = set()
    for fan in fans:
        statuses = [fan.reply()[1] for _ in requests]
        assert all(statuses), f"{requests}: a visitor's connection was ended"

        # Once an OPEN has been refused, there's nothing to ask about.
        codes = [status.split()[1] for status in statuses if status.startswith("ERR")]
        assert codes[:1] != ["no_view"]
        refusals |= set(codes) - {"no_view"}
    return fans, refusals


# Each request that takes much memory, from as many visitors as fit, with the data at 40% and 62%.
for circuit, requests in [
    ("tour", ["DATE 2026-06-10", "RANKINGS", "RANKINGS 40000 1000"]),
    ("tour", ["OPEN t999", "RANKINGS", "TOURNAMENTS"]),
    ("league", ["OPEN final", f"DROP {pairs[0]}", f"TRY {pairs[0]}", "RESET", "CHANGES final"]),
    ("league", ["ISSUE final", "INFO"]),
]:
    for megabytes in [512, 320]:
        with restarted(megabytes):
            fans, refusals = crowd(circuit, megabytes // 8 - 8, requests)
            assert refusals <= {"try_later"}, f"{requests}: {refusals}"
            assert_officials_can_write()

            # There's room again once they've left.
            for fan in fans:
                fan.close()
            time.sleep(1)
            assert crowd(circuit, 1, requests)[1] == set(), requests

    # Nobody is refused while there's memory for all.
    with restarted(1024):
        assert crowd(circuit, 56, requests)[1] == set(), requests
