#!/usr/bin/env python3
"""Runs the built program on a very large factory, and checks its export by the handbook's formula."""
import csv
import json
import math
import random
import time

from session import Session

JOBS, STATIONS = 1000, 100

# Every job visits every station, which gives the most swaps to consider. The names are long and
# alike, so each that's drawn has to be told from all the rest.
random.seed(1)
levels = [random.randint(600, 920) / 10 for _ in range(STATIONS)]
jobs = []
for number in range(JOBS):
    minutes = [random.randint(1, 9) for _ in range(STATIONS)]
    name = f"Operator on line {number // 2} for the {['early', 'late'][number % 2]} shift"
    jobs.append({"name": name, "shift": sum(minutes), "minutes": minutes})


def percent(job, levels):
    allowed = [480 / 2 ** ((level - 85) / 3) for level in levels]
    return 100 * sum(spent / limit for spent, limit in zip(job["minutes"], allowed))


# The cursor starts on the worst job, for which nearly everyone else is a partner to consider.
jobs.sort(key=lambda job: -percent(job, levels))
with open("factory.json", "w") as file:
    stations = [{"name": f"Punch press {at} west", "level": level} for at, level in enumerate(levels)]
    criteria = {"limit": 85, "exchange_rate": 3}
    json.dump({"sheet": {"criteria": criteria, "stations": stations, "jobs": jobs}}, file)

session = Session("factory.json")

# Walk down 20 jobs, half with levels shown, look at the suggestions, quiet a station and export.
start = time.monotonic()
walk = [b"\x1b[B"] * 10
keys = walk + [b"v"] + walk + [b"b", b"\r", b"u", b"m", b"7", b"\r", b"e", b"\r", b"q"]
session.finish(b"".join(keys))
print(f"{(time.monotonic() - start) / len(keys) * 1000:.0f} ms for each key")

with open("comparison.csv", encoding="utf-8-sig") as file:
    rows = list(csv.DictReader(file))[:JOBS]
for job, row in zip(jobs, rows, strict=True):
    for when, heard in [("before", levels), ("after", [levels[0] - 7] + levels[1:])]:
        exact = percent(job, heard)
        assert -1e-9 <= float(row[f"Dose {when}"].rstrip("%")) - exact < 0.1, (row, exact)
        assert row[f"Limit {when}"] == ("within" if exact <= 100 else "OVER"), (row, exact)
        level = 85 + 3 * math.log2(exact / 100)
        assert -1e-9 <= float(row[f"Daily level {when} (dB(A))"]) - level < 0.1, (row, level)
