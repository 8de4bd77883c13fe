"""The updates that load the scripts' large circuits."""
import datetime


def pair(n, i):
    """The pair that's the i-th to enter tournament n of the ten seasons."""
    k = (7 * n + 13 * i) % 600
    return f"a{k} b{k}"


def ten_seasons():
    """Each season has 100 tournaments, each with 80 entries and 56 finishes."""
    updates = ["SETTINGS 8 365", "GRADE open 1:800 5:480 9:400 17:320 33:160"]
    updates += [f"PLAYER a{k} b{k}" for k in range(600)]
    for n in range(1_000):
        deadline = datetime.date(2017, 1, 1) + datetime.timedelta(n * 365 // 100)
        updates.append(f"TOURNAMENT t{n} open {deadline} {deadline + datetime.timedelta(25)} 24 32")
        updates += [f"ENTER t{n} {pair(n, i)}" for i in range(80)]
        updates += [f"FINISH t{n} {pair(n, i)} {i + 1}" for i in range(56)]
    return updates


# As many of the longest names as a circuit may have, leaving room for the tournament "final".
PLAYERS = [f"p{n:039}" for n in range(50_000)]
EVENTS = [f"t{n:039}" for n in range(4_999)]

# The pairs on the largest list, best first.
PAIRS = [f"{PLAYERS[2 * n]} {PLAYERS[2 * n + 1]}" for n in range(256)]


def finishes_at(events):
    return [f"FINISH {event} {pair} {n + 1}" for event in events for n, pair in enumerate(PAIRS)]


def largest_list(players, events):
    """Gives "final" 256 pairs, entered worst first, whose players each count 30 results.

    It takes at least the first 512 of PLAYERS and 30 of EVENTS. The circuit also gets 1,000 long
    grades, so it has the longest reply to INFO.
    """
    scale = " ".join(f"{place}:{1_000_001 - place}" for place in range(1, 257))
    return (
        ["SETTINGS 30 3660"]
        + [f"GRADE g{n} {scale}" for n in range(1_000)]
        + ["PLAYER " + " ".join(players[at:at + 80]) for at in range(0, len(players), 80)]
        + [f"TOURNAMENT {event} g0 2026-01-01 2026-02-01 32 32" for event in events]
        + ["TOURNAMENT final g0 2027-01-01 2027-02-01 32 32"]
        + [f"ENTER final {pair}" for pair in reversed(PAIRS)]
        + finishes_at(events[:30])
    )
