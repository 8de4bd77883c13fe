#!/usr/bin/env python3
"""Fills a circuit to its quotas, publishes the largest possible list, and reads it after a kill."""
import os
import sys

sys.path.insert(0, os.path.join(os.path.dirname(__file__), "support"))
from client import TOKEN, Client, Server


def long_name(prefix, n):
    return f"{prefix}{n:039}"


def refused(client, update):
    client.ok("BEGIN")
    _, status = client.ask(update)
    client.ok("ROLLBACK")
    return status.split()[1]


def whole_list(client):
    return [row for part in ["main", "qualifying", "reserve"] for row in client.ok(f"LIST {part} 0 1000")]


players = [long_name("p", n) for n in range(50_000)]
pairs = [f"{players[2 * n]} {players[2 * n + 1]}" for n in range(256)]
events = [long_name("t", n) for n in range(4_999)]
scale = " ".join(f"{place}:{1_000_001 - place}" for place in range(1, 257))

with Server() as server:
    official = Client(f"tour {TOKEN}")
    official.commit(
        ["SETTINGS 30 3660"]
        + [f"GRADE g{n} {scale}" for n in range(1_000)]
        + ["PLAYER " + " ".join(players[at:at + 80]) for at in range(0, 50_000, 80)]
        + [f"TOURNAMENT {event} g0 2026-01-01 2026-02-01 32 32" for event in events]
        + ["TOURNAMENT final g0 2027-01-01 2027-02-01 32 32"]
        + [f"ENTER final {pair}" for pair in reversed(pairs)]
        + [f"FINISH {event} {pair} {n + 1}" for event in events[:30] for n, pair in enumerate(pairs)]
    )
    for update in [
        "GRADE more 1:1",
        "PLAYER more",
        "TOURNAMENT more g0 2026-01-01 2026-02-01 1 1",
        f"ENTER final {players[-1]} {players[-2]}",
    ]:
        assert refused(official, update) == "full", update

    official.stage([f"{verb} {events[-1]} {pairs[0]}" for _ in range(5_000) for verb in ["ENTER", "WITHDRAW"]])
    assert official.ask(f"ENTER {events[-1]} {pairs[0]}")[1].startswith("ERR full")
    official.ok("ROLLBACK")
    official.ok("PUBLISH final")

    expected = [[str(n + 1), *pair.split(), str(60 * (1_000_000 - n))] for n, pair in enumerate(pairs)]
    fans = [Client("tour") for _ in range(50)]
    for fan in fans:
        fan.socket.sendall(b"OPEN final\nRANKINGS 49000 1000\n")
    for fan in fans:
        assert fan.reply()[1] == "OK date=2027-01-01 main=32 qualifying=32 reserve=192"
        assert fan.reply()[0][-1] == ["513", players[-1], "0"]
    assert len(fans[0].ok("INFO")) == 1_000 and len(fans[0].ok("TOURNAMENTS")) == 5_000

    # Without one of its results the top pair is last, and one pair rises over each cutoff.
    official.ok("BEGIN")
    assert official.ok(f"VOID {events[0]} {pairs[0]}") == [
        ["final", *pairs[32].split(), "qualifying", "main", "qualifying"],
        ["final", *pairs[64].split(), "reserve", "qualifying", "reserve"],
        ["final", *pairs[0].split(), "main", "reserve", "main"],
    ]
    official.ok("COMMIT")
    assert whole_list(fans[0]) == expected

with Server() as server:
    fan = Client("tour")
    fan.ok("ISSUE final")
    assert whole_list(fan) == expected
    assert sum(int(row[-1]) for row in fan.ok(f"PAIR {pairs[0]}")) == 60_000_000
    assert len(fan.ok("CHANGES final")) == 3

    # The largest transaction of late finishes gives the top pair its thirtieth result back.
    official = Client(f"tour {TOKEN}")
    late = [f"FINISH {event} {pair} {n + 1}" for event in events[30:70] for n, pair in enumerate(pairs)]
    official.stage(late[:10_000])
    assert official.ask("COMMIT")[1].startswith("ERR stale")
    assert official.ok("PREVIEW") == [
        ["final", *pairs[0].split(), "reserve", "main", "main"],
        ["final", *pairs[32].split(), "main", "qualifying", "qualifying"],
        ["final", *pairs[64].split(), "qualifying", "reserve", "reserve"],
    ]
    official.ok("COMMIT")

    # Every place is held, and every pair has a card. The worse half has those for the main draw.
    cards = [[*pair.split(), "qualifying" if n < 128 else "main"] for n, pair in enumerate(pairs)]
    # Each GRANT ranks the list twice, so they're sent while the deadline is before any result.
    official.commit(["AMEND final g0 2026-01-01 2027-02-01 256 256", "HOLD final 256 256"])
    assert fan.ask("OPEN final")[1] == "OK date=2026-01-01 main=0 qualifying=0 reserve=256 held=512"
    official.commit([f"GRANT final {' '.join(card)}" for card in cards])
    official.commit(["AMEND final g0 2027-01-01 2027-02-01 256 256"])
    official.ok("REISSUE final 1 Wild cards")

with Server() as server:
    fan = Client("tour")
    assert fan.ask("WILDCARDS final") == (cards[::-1], "OK total=256 main=256 qualifying=256")
    assert " main=128 qualifying=128 reserve=0 held=256 issue=2 " in fan.ask("ISSUE final")[1]
    assert whole_list(fan) == [
        [str(n + 1), *row[1:], "wild"] for n, row in enumerate(expected[128:] + expected[:128])
    ]

    # Every player gives way to one with no points, so each section is then in order of entry.
    substitute = dict(zip(players[:512], players[512:]))
    official = Client(f"tour {TOKEN}")
    official.commit([f"REPLACE final {leaving} {joining}" for leaving, joining in substitute.items()])
    cards = [[substitute[first], substitute[second], section] for first, second, section in cards[::-1]]
    assert fan.ok("WILDCARDS final") == cards
    assert len(fan.ok("CHANGES final")) == 512
    fan.ok("OPEN final")
    assert whole_list(fan) == [[str(n + 1), *card[:2], "0", "wild"] for n, card in enumerate(cards)]
    server.stop()
