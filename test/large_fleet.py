#!/usr/bin/env python3
"""Samples each of 100,000 vehicles, from ten million records that are mixed in one log."""
import os
import random
import subprocess
from pathlib import Path

from helpers.program import PROGRAM
from helpers.tlog import OCTOBER_2026, SECOND, frame

VEHICLES, ROUNDS = 100_000, 100

# Every vehicle has a record in each round. The numbers all end in the same 15 bits, to try the hash.
numbers = [vehicle << 15 for vehicle in range(VEHICLES)]
turns = random.Random(1).sample(numbers, VEHICLES)
Path("logs").mkdir()
with open("logs/all.tlog", "wb") as file:
    for number in range(ROUNDS):
        start, payload = OCTOBER_2026 + number * VEHICLES * SECOND, b"%d" % number
        file.write(b"".join(frame(start + at * SECOND, vehicle, payload) for at, vehicle in enumerate(turns)))

# With this half-life only the last rounds can be drawn, and each record moves its sample's landmark.
with open("rows", "wb") as rows:
    subprocess.run([PROGRAM, "logs", "--per-vehicle", "--half-life=1s"], stdout=rows, check=True)
seconds = os.times().children_user
assert seconds < 60, seconds

expected = ((vehicle, number) for vehicle in numbers for number in range(ROUNDS - 20, ROUNDS))
with open("rows") as rows:
    for row, (vehicle, number) in zip(rows, expected, strict=True):
        assert row.split()[1::2] == [str(vehicle), str(number)], row
