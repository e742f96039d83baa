#!/usr/bin/env python3
"""Times a plan for a very large factory, and checks what it does by the handbook's formula."""
import json
import random

from session import Session

JOBS, STATIONS = 1000, 100

# Every job visits every station, and many stations need a deep cut, which is the most work.
random.seed(1)
levels = [random.randint(900, 1600) for _ in range(STATIONS)]
can_lose = [level - random.randint(780, 850) for level in levels]
rows = [[random.randint(1, 9) for _ in range(STATIONS)] for _ in range(JOBS)]
with open("factory.json", "w") as file:
    stations = [
        {"name": f"Punch press {at} west", "level": levels[at] / 10, "can_lose": can_lose[at] / 10}
        for at in range(STATIONS)
    ]
    jobs = [{"name": f"Job {at}", "shift": sum(row), "minutes": row} for at, row in enumerate(rows)]
    criteria = {"limit": 85, "exchange_rate": 3}
    json.dump({"sheet": {"criteria": criteria, "stations": stations, "jobs": jobs}}, file)

session = Session("factory.json")
planning = session.seconds_to_show(b"p", b"before,")
adding = session.seconds_to_show(b"\r", b"After")
print(f"{planning * 1000:.0f} ms to plan, and {adding * 1000:.0f} ms to add the cuts")

session.finish(b"q")
assert planning < 2

with open("factory.json") as file:
    cuts = {change["station"]: round(change["cut"] * 10) for change in json.load(file)["changes"]}
assert list(cuts) == sorted(cuts, key=lambda at: (-levels[at], at))


def share_of_a_minute(tenths):
    return 2 ** ((tenths - 850) / 30) / 480


# Everyone is within the limit, and somebody wouldn't be if any cut were 0.1 dB smaller.
heard = [level - cuts.get(at, 0) for at, level in enumerate(levels)]
doses = [sum(spent * share_of_a_minute(level) for spent, level in zip(row, heard)) for row in rows]
assert max(doses) <= 1 + 1e-9
for at, cut in cuts.items():
    assert cut <= can_lose[at]
    rise = share_of_a_minute(heard[at] + 1) - share_of_a_minute(heard[at])
    assert any(dose + row[at] * rise > 1 - 1e-9 for dose, row in zip(doses, rows)), at
