#!/usr/bin/env python3
"""Samples 90 days of records, one a second, and checks that the sample decays as it should."""
import os
from collections import Counter

from helpers.program import run
from helpers.tlog import DAY, OCTOBER_2026, SECOND, frame

DAYS = 90

# The vehicles take turns, so the second file starts long before the first one's last landmark.
os.mkdir("logs")
for vehicle in [0, 1]:
    with open(f"logs/van-{vehicle}.tlog", "wb") as file:
        for day in range(DAYS):
            start, payload = OCTOBER_2026 + day * DAY, b"%d" % day
            times = range(start + vehicle * SECOND, start + DAY, 2 * SECOND)
            file.write(b"".join(frame(time, vehicle, payload) for time in times))


def draw(*options):
    found = run("logs", *options)
    assert found.code == 0, found.messages
    return [row.split("\t") for row in found.rows]


def expect_about(count, expected):
    """Allows four standard deviations."""
    assert abs(count - expected) < 4 * expected**0.5, (count, expected)


# By default, half of the sample is from the last week, a quarter from the week before, and so on.
rows = draw("--size", "8000", "--seed", "1")
assert len(rows) == 8000
by_week = Counter((DAYS - 1 - int(day)) // 7 for _, _, _, day in rows)
for week in range(6):
    expect_about(by_week[week], 4000 / 2**week)

# A short half-life favors neither file.
rows = draw("--size", "1000", "--seed", "1", "--half-life", "1m")
assert len(rows) == 1000 and rows[0][0] >= "2026-12-29T23:20"
expect_about(sum(vehicle == "0" for _, vehicle, _, _ in rows), 500)

# Nor does this, which moves the landmark over a hundred times.
rows = draw("--size", "70", "--seed", "1", "--half-life", "1s")
assert len(rows) == 70 and rows[0][0] >= "2026-12-29T23:58:30"
expect_about(sum(vehicle == "0" for _, vehicle, _, _ in rows), 35)

# Only a seed makes it repeat. The files are cut short first, to be quick.
for vehicle in [0, 1]:
    os.truncate(f"logs/van-{vehicle}.tlog", 15 * 1000)
assert draw("--seed", "1") == draw("--seed", "1") != draw("--seed", "2")
assert len(draw()) == 20 and draw() != draw()
