#!/usr/bin/env python3
"""Checks that a large sample isn't slowed down by moving the landmark."""
import os

from helpers.program import run, write_files
from helpers.tlog import HOUR, OCTOBER_2026, frame

RECORDS = 80_000

# With a half-life of 1s, each record is 1,800 half-lives past the one before it.
write_files("logs", {"a.tlog": b"".join(frame(OCTOBER_2026 + n * HOUR // 2, 7) for n in range(RECORDS))})


def processor_seconds(half_life):
    before = os.times().children_user
    found = run("logs", f"--size={RECORDS}", f"--half-life={half_life}")
    assert (found.code, len(found.rows)) == (0, RECORDS)
    return os.times().children_user - before


# With the longest half-life, the landmark doesn't move at all.
still, moving = processor_seconds("3650d"), processor_seconds("1s")
assert moving < 5 * still + 1, (still, moving)
