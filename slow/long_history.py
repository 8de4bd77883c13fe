#!/usr/bin/env python3
"""Loads 700 full tournaments that all count, and checks that a long preview holds up nobody else.

Run it in an empty folder, with the built server in PROGRAM and a free port in PORT.
"""
import os
import sys
import time

sys.path.insert(0, os.path.join(os.path.dirname(__file__), "..", "test", "support"))
from client import TOKEN, Client, Server

pairs = [f"a{n} b{n}" for n in range(256)]

with Server() as server:
    official = Client(f"tour {TOKEN}")
    updates = ["SETTINGS 30 3660", "GRADE open 1:100 2:50"] + [f"PLAYER {pair}" for pair in pairs]
    for n in range(700):
        updates.append(f"TOURNAMENT past-{n} open 2026-01-01 2026-02-01 32 32")
        updates += [f"FINISH past-{n} {pair} {1 if (n, pair) == (0, pairs[-1]) else 2}" for pair in pairs]
    for n in range(20):
        updates.append(f"TOURNAMENT next-{n} open 2027-01-01 2027-02-01 32 32")
        updates += [f"ENTER next-{n} {pair}" for pair in pairs]
    official.commit(updates)

    started = time.monotonic()
    official.ok("PUBLISH next-0")
    print(f"publishing took {time.monotonic() - started:.1f} s")

    official.ok("BEGIN")
    started = time.monotonic()
    official.socket.sendall(f"CORRECT past-0 {pairs[-1]} 2\n".encode())
    time.sleep(0.5)
    Client("tour").ok("INFO")
    assert time.monotonic() - started < 1.5, "the preview held up another client"
    assert official.reply()[1] == "OK total=60"
    print(f"the preview took {time.monotonic() - started:.1f} s")
    official.ok("COMMIT")
    server.stop()
