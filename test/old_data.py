#!/usr/bin/env python3
"""Opens data from before there were wild cards, and checks that its issue reads as it did then.

The archive is the data folder that commit e67defb saved, with five pairs on rome's published list.
The replies about that issue are the ones that it gave.
"""
import os
import sys
import tarfile

SUPPORT = os.path.join(os.path.dirname(__file__), "support")
sys.path.insert(0, SUPPORT)
from client import TOKEN, Client, Server
from scenario import run


def rows(*lines):
    return [line.split() for line in lines]


def check_first_issue(client, request):
    heading = "OK date=2026-06-10 main=2 qualifying=2 reserve=1 issue=1 at=2027-01-07T04:08:01.794Z"
    assert client.ask(request) == ([], heading)
    assert client.ask("LIST main") == (rows("1 ana bea 200", "2 cat dee 160"), "OK total=2")
    assert client.ask("LIST qualifying") == (rows("3 eva fay 120", "4 gia hal 80"), "OK total=2")
    assert client.ask("LIST reserve") == (rows("5 ida joy 0"), "OK total=1")
    assert client.ask("PAIR cat dee") == (
        rows("cat doha 2026-03-01 dee 2 80", "dee doha 2026-03-01 cat 2 80"),
        "OK points=160 position=2 section=main",
    )


def old_data_opens_and_takes_a_wild_card():
    with tarfile.open(os.path.join(SUPPORT, "before_wild_cards.tar.gz")) as archive:
        archive.extractall()

    with Server():
        official = Client(f"tour {TOKEN}")
        assert official.ask("WILDCARDS rome") == ([], "OK total=0 main=0 qualifying=0")
        assert official.ask("CHANGES rome") == ([], "OK total=0 issue=1 differs=no")
        check_first_issue(official, "ISSUE rome")
        official.commit(["HOLD rome 1 0", "GRANT rome ida joy main"])
        official.ok("REISSUE rome 1 A wild card")


def the_old_issue_is_kept_beside_the_new_one():
    with Server() as server:
        fan = Client("tour")
        check_first_issue(fan, "ISSUE rome 1")
        fan.ok("ISSUE rome")
        assert fan.ok("LIST main") == rows("1 ana bea 200", "2 ida joy 0 wild")
        server.stop()


run(old_data_opens_and_takes_a_wild_card)
run(the_old_issue_is_kept_beside_the_new_one)
