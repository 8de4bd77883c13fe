"""Ten seasons of 100 tournaments, each with 80 entries and 56 finishes."""
import datetime


def pair(n, i):
    """The pair that's the i-th to enter tournament n."""
    k = (7 * n + 13 * i) % 600
    return f"a{k} b{k}"


def details(n, grade):
    deadline = datetime.date(2017, 1, 1) + datetime.timedelta(n * 365 // 100)
    return f"t{n} {grade} {deadline} {deadline + datetime.timedelta(25)} 24 32"


def ten_seasons():
    updates = ["SETTINGS 8 365", "GRADE open 1:800 5:480 9:400 17:320 33:160", "GRADE low 1:400 9:100"]
    updates += [f"PLAYER a{k} b{k}" for k in range(600)]
    for n in range(1_000):
        updates.append(f"TOURNAMENT {details(n, 'open')}")
        updates += [f"ENTER t{n} {pair(n, i)}" for i in range(80)]
        updates += [f"FINISH t{n} {pair(n, i)} {i + 1}" for i in range(56)]
    return updates
