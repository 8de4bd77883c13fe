#!/usr/bin/env python3
"""Fills a circuit to its quotas, publishes the largest possible list, and reads it after a kill.

Each scenario starts from the data that the one before it left.
"""
import os
import sys

sys.path.insert(0, os.path.join(os.path.dirname(__file__), "support"))
from client import TOKEN, Client, Server
from scenario import run
from seasons import EVENTS, PAIRS, PLAYERS, finishes_at, largest_list

FIRST_LIST = [[str(n + 1), *pair.split(), str(60 * (1_000_000 - n))] for n, pair in enumerate(PAIRS)]

# The worse half of the pairs get the cards for the main draw.
CARDS = [[*pair.split(), "qualifying" if n < 128 else "main"] for n, pair in enumerate(PAIRS)]


def refused(client, update):
    client.ok("BEGIN")
    _, status = client.ask(update)
    client.ok("ROLLBACK")
    return status.split()[1]


def whole_list(client):
    return [row for part in ["main", "qualifying", "reserve"] for row in client.ok(f"LIST {part} 0 1000")]


def a_circuit_holds_just_its_quotas(official):
    official.commit(largest_list(PLAYERS, EVENTS))
    for update in [
        "GRADE more 1:1",
        "PLAYER more",
        "TOURNAMENT more g0 2026-01-01 2026-02-01 1 1",
        f"ENTER final {PLAYERS[-1]} {PLAYERS[-2]}",
    ]:
        assert refused(official, update) == "full", update


def a_transaction_holds_just_10_000_updates(official):
    official.stage([f"{verb} {EVENTS[-1]} {PAIRS[0]}" for _ in range(5_000) for verb in ["ENTER", "WITHDRAW"]])
    assert official.ask(f"ENTER {EVENTS[-1]} {PAIRS[0]}")[1].startswith("ERR full")
    official.ok("ROLLBACK")


def the_list_is_published_and_read_by_a_crowd(official, fans):
    official.ok("PUBLISH final")
    for fan in fans:
        fan.socket.sendall(b"OPEN final\nRANKINGS 49000 1000\n")
    for fan in fans:
        assert fan.reply()[1] == "OK date=2027-01-01 main=32 qualifying=32 reserve=192"
        assert fan.reply()[0][-1] == ["513", PLAYERS[-1], "0"]
    assert len(fans[0].ok("INFO")) == 1_000 and len(fans[0].ok("TOURNAMENTS")) == 5_000


def a_correction_is_previewed_and_leaves_an_open_list_alone(official, fan):
    """Without one of its results the top pair is last, and one pair rises over each cutoff."""
    official.ok("BEGIN")
    assert official.ok(f"VOID {EVENTS[0]} {PAIRS[0]}") == [
        ["final", *PAIRS[32].split(), "qualifying", "main", "qualifying"],
        ["final", *PAIRS[64].split(), "reserve", "qualifying", "reserve"],
        ["final", *PAIRS[0].split(), "main", "reserve", "main"],
    ]
    official.ok("COMMIT")
    assert whole_list(fan) == FIRST_LIST


def the_issue_and_the_correction_survive_a_kill(fan):
    fan.ok("ISSUE final")
    assert whole_list(fan) == FIRST_LIST
    assert sum(int(row[-1]) for row in fan.ok(f"PAIR {PAIRS[0]}")) == 60_000_000
    assert len(fan.ok("CHANGES final")) == 3


def the_most_late_finishes_need_a_preview(official):
    """They give the top pair its thirtieth result back."""
    official.stage(finishes_at(EVENTS[30:70])[:10_000])
    assert official.ask("COMMIT")[1].startswith("ERR stale")
    assert official.ok("PREVIEW") == [
        ["final", *PAIRS[0].split(), "reserve", "main", "main"],
        ["final", *PAIRS[32].split(), "main", "qualifying", "qualifying"],
        ["final", *PAIRS[64].split(), "qualifying", "reserve", "reserve"],
    ]
    official.ok("COMMIT")


def every_place_is_held_and_every_pair_gets_a_card(official, fan):
    # Each GRANT ranks the list twice, so they're sent while the deadline is before any result.
    official.commit(["AMEND final g0 2026-01-01 2027-02-01 256 256", "HOLD final 256 256"])
    assert fan.ask("OPEN final")[1] == "OK date=2026-01-01 main=0 qualifying=0 reserve=256 held=512"
    official.commit([f"GRANT final {' '.join(card)}" for card in CARDS])
    official.commit(["AMEND final g0 2027-01-01 2027-02-01 256 256"])
    official.ok("REISSUE final 1 Wild cards")


def the_cards_survive_a_kill(fan):
    assert fan.ask("WILDCARDS final") == (CARDS[::-1], "OK total=256 main=256 qualifying=256")
    assert " main=128 qualifying=128 reserve=0 held=256 issue=2 " in fan.ask("ISSUE final")[1]
    assert whole_list(fan) == [
        [str(n + 1), *row[1:], "wild"] for n, row in enumerate(FIRST_LIST[128:] + FIRST_LIST[:128])
    ]


def every_player_is_replaced(official, fan):
    """The substitutes have no points, so each section is then in order of entry."""
    substitute = dict(zip(PLAYERS[:512], PLAYERS[512:]))
    official.commit([f"REPLACE final {leaving} {joining}" for leaving, joining in substitute.items()])
    cards = [[substitute[first], substitute[second], section] for first, second, section in CARDS[::-1]]
    assert fan.ok("WILDCARDS final") == cards
    assert len(fan.ok("CHANGES final")) == 512
    fan.ok("OPEN final")
    assert whole_list(fan) == [[str(n + 1), *card[:2], "0", "wild"] for n, card in enumerate(cards)]


def main():
    with Server():
        official = Client(f"tour {TOKEN}")
        run(a_circuit_holds_just_its_quotas, official)
        run(a_transaction_holds_just_10_000_updates, official)
        fans = [Client("tour") for _ in range(50)]
        run(the_list_is_published_and_read_by_a_crowd, official, fans)
        run(a_correction_is_previewed_and_leaves_an_open_list_alone, official, fans[0])

    with Server():
        official, fan = Client(f"tour {TOKEN}"), Client("tour")
        run(the_issue_and_the_correction_survive_a_kill, fan)
        run(the_most_late_finishes_need_a_preview, official)
        run(every_place_is_held_and_every_pair_gets_a_card, official, fan)

    with Server() as server:
        official, fan = Client(f"tour {TOKEN}"), Client("tour")
        run(the_cards_survive_a_kill, fan)
        run(every_player_is_replaced, official, fan)
        server.stop()


main()
