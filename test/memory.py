#!/usr/bin/env python3
"""Has visitors read all that they can on a server that's short of memory, while officials write."""
import datetime
import os
import shutil
import sys
import time

sys.path.insert(0, os.path.join(os.path.dirname(__file__), "support"))
from client import TOKEN, Client, Server
from scenario import run
from seasons import EVENTS, PAIRS, PLAYERS, largest_list, ten_seasons

TOKENS = f"tour:{TOKEN},league:{TOKEN}-too"

# Each request that takes much memory, at the circuit where it takes most.
LARGE_REQUESTS = [
    ("tour", ["DATE 2026-06-10", "RANKINGS", "RANKINGS 40000 1000"]),
    ("tour", ["OPEN t999", "RANKINGS", "TOURNAMENTS"]),
    ("league", ["OPEN final", f"DROP {PAIRS[0]}", f"TRY {PAIRS[0]}", "RESET", "CHANGES final"]),
    ("league", ["ISSUE final", "INFO"]),
]


def load_data():
    """Saves about 200 MB: ten published seasons with 48,000 players, and the largest list."""
    with Server(TOKENS=TOKENS) as server:
        official = Client(f"tour {TOKEN}")
        official.commit(ten_seasons())
        for n in range(1_000):
            official.ok(f"PUBLISH t{n}")
        official.commit(["PLAYER " + " ".join(f"p{n:019}" for n in range(at, at + 100)) for at in range(0, 46_800, 100)])

        neighbor = Client(f"league {TOKEN}-too")
        neighbor.commit(largest_list(PLAYERS[:512], EVENTS[:30]))
        neighbor.ok("PUBLISH final")
        server.stop()
    shutil.copytree("data", "loaded")


def restarted(megabytes):
    """Returns a server with the data as it was first loaded."""
    shutil.rmtree("data")
    shutil.copytree("loaded", "data")
    return Server(STET_MEMORY=f"{megabytes}M", TOKENS=TOKENS)


def visitors_that_fit(megabytes):
    return megabytes // 8 - 8


def crowd(circuit, count, requests):
    """Has visitors all send these at once. Returns them, and the codes of the refusals."""
    fans = [Client(circuit) for _ in range(count)]
    for fan in fans:
        fan.socket.sendall("".join(f"{request}\n" for request in requests).encode())

    refusals = set()
    for fan in fans:
        statuses = [fan.reply()[1] for _ in requests]
        assert all(statuses), "a visitor's connection was ended"

        # Once an OPEN has been refused, there's nothing to ask about.
        codes = [status.split()[1] for status in statuses if status.startswith("ERR")]
        assert codes[:1] != ["no_view"]
        refusals |= set(codes) - {"no_view"}
    return fans, refusals


def assert_officials_can_write():
    official = Client(f"tour {TOKEN}")
    assert (reply := official.ask("REISSUE t999 1 Late withdrawal")[1]) == "OK issue=2", reply
    official.commit(["PLAYER newcomer"])
    official.ok("DATE 2026-06-10")
    official.ok("RANKINGS")
    neighbor = Client(f"league {TOKEN}-too")
    neighbor.commit(["PLAYER newcomer"])
    neighbor.ok("REISSUE final 1 The largest list")


def officials_can_write_while_a_crowd_holds_rankings(days_apart):
    with restarted(512):
        fans = [Client("tour") for _ in range(visitors_that_fit(512))]
        for n, fan in enumerate(fans):
            fan.ok(f"DATE {datetime.date(2026, 6, 10) + datetime.timedelta(n * days_apart)}")
            _, status = fan.ask("RANKINGS")
            assert status == "OK total=48000 next=50" or (n > 0 and status.startswith("ERR try_later ")), status
        assert_officials_can_write()
        fans[0].ok("RANKINGS 50")
        fans[-1].ok("POINTS a0")
        fans[-1].ok("ISSUE t999 2")


def a_refusal_keeps_what_is_open_unless_it_was_to_open_something_else():
    with restarted(512):
        fans = [Client("league") for _ in range(visitors_that_fit(512))]
        fans[0].ok("OPEN final")
        fans[1].ok("DATE 2027-01-01")
        for fan in fans[2:]:
            fan.ask("ISSUE final")
            time.sleep(0.03)  # The server measures its memory every 10 ms.
        assert fans[1].ask("ISSUE final")[1].startswith("ERR try_later ")
        assert fans[1].ask(f"PAIR {PAIRS[0]}")[1].startswith("ERR no_view ")
        assert fans[0].ask(f"DROP {PAIRS[0]}")[1].startswith("ERR try_later ")
        assert fans[0].ok("LIST main")[0][1:3] == PAIRS[0].split()


def officials_can_write_beside_a_full_crowd(megabytes, circuit, requests):
    with restarted(megabytes):
        fans, refusals = crowd(circuit, visitors_that_fit(megabytes), requests)
        assert refusals <= {"try_later"}, refusals
        assert_officials_can_write()

        # There's room again once they've left.
        for fan in fans:
            fan.close()
        time.sleep(1)
        assert crowd(circuit, 1, requests)[1] == set()


def nobody_is_refused_while_there_is_memory_for_all(circuit, requests):
    with restarted(1024):
        assert crowd(circuit, visitors_that_fit(512), requests)[1] == set()


def main():
    run(load_data)
    for days_apart in [0, 1]:
        run(officials_can_write_while_a_crowd_holds_rankings, days_apart=days_apart)
    run(a_refusal_keeps_what_is_open_unless_it_was_to_open_something_else)
    for circuit, requests in LARGE_REQUESTS:
        for megabytes in [512, 320]:  # The data takes 40% and 62% of these.
            run(officials_can_write_beside_a_full_crowd, megabytes=megabytes, circuit=circuit, requests=requests)
        run(nobody_is_refused_while_there_is_memory_for_all, circuit=circuit, requests=requests)


main()
