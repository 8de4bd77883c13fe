#!/usr/bin/env python3
"""Crowds the built server with visitors, and checks that officials still get in."""
import os
import sys
import time

sys.path.insert(0, os.path.join(os.path.dirname(__file__), "support"))
from client import TOKEN, Client, Server
from scenario import run


def server_with_places(count):
    """Half of the memory limit is for connections, at 4 MB each."""
    return Server(STET_MEMORY=f"{8 * count}M")


def assert_turned_away(client, line, code="busy"):
    _, status = client.ask(line)
    assert status.startswith(f"ERR {code} "), f"{line}: {status!r}"
    assert client.lines.read() == "", "it wasn't closed"


def sign_in_officials(count):
    return [Client(f"tour {TOKEN}") for _ in range(count)]


def load_data():
    with Server() as server:
        Client(f"tour {TOKEN}").commit([
            "SETTINGS 4 365",
            "GRADE open 1:100 2:80 3:60 5:40",
            "PLAYER ana bea cat dee",
            "TOURNAMENT doha open 2026-02-10 2026-03-01 16 8",
            "FINISH doha cat dee 2",
            "TOURNAMENT rome open 2026-06-10 2026-07-01 1 1",
            "ENTER rome ana bea",
            "ENTER rome cat dee",
        ])
        server.stop()


def eight_places_are_kept_even_if_those_turned_away_stay_connected():
    with server_with_places(40):
        fans = [Client("tour") for _ in range(32)]
        fans[0].ok("OPEN rome")
        fans[0].ok("TRY ana cat")
        for line in ["USE tour", "", "INFO"] * 4:
            fans.append(Client())
            assert_turned_away(fans[-1], line)
        assert_turned_away(Client(), "USE tour guess", "denied")
        officials = sign_in_officials(8)
        assert officials[-1].ask("PUBLISH rome")[1] == "OK issue=1"
        assert fans[0].ok("LIST main") == [["1", "ana", "cat", "80"]]


def a_place_is_free_again_once_its_visitor_leaves_or_signs_in():
    with server_with_places(40):
        fans = [Client("tour") for _ in range(32)]
        fans[0].close()
        fans[1].ok(f"USE tour {TOKEN}")
        time.sleep(0.5)
        fans += [Client("tour"), Client("tour")]
        assert_turned_away(Client(), "USE tour")
        assert_turned_away(fans[1], "USE tour")


def a_small_server_keeps_half_of_its_places():
    with server_with_places(5):
        fans = [Client("tour") for _ in range(3)]
        assert_turned_away(Client(), "USE tour")
        officials = sign_in_officials(2)


run(load_data)
run(eight_places_are_kept_even_if_those_turned_away_stay_connected)
run(a_place_is_free_again_once_its_visitor_leaves_or_signs_in)
run(a_small_server_keeps_half_of_its_places)
