#!/usr/bin/env python3
"""Zeroes parts of sound logs, and checks that no row is made up from the bytes after the zeros.

It knows only what was logged, and nothing of how the reader decides which frames to take.
"""
import random
import re
from itertools import accumulate, combinations

from helpers.program import run, write_files
from helpers.tlog import HOUR, OCTOBER_2026, frame, zeroed


def expect_none_made_up(folder, cases):
    """Takes the frames of each log, and where its zeros start and end."""
    for number, (frames, start, end) in enumerate(cases):
        write_files(folder, {f"{number}.tlog": zeroed(b"".join(frames), start, end)})
    found = run(folder, "--size=10000000")
    assert found.code == 1, (folder, found.code)

    printed = [{} for _ in cases]
    for number, offset, payload in re.findall(r"\t(\d+)\.tlog:(\d+)\t(.*)", "\n".join(found.rows)):
        printed[int(number)][int(offset)] = len(payload.encode().decode("unicode_escape"))

    made_up = []
    for (frames, start, end), rows in zip(cases, printed):
        edges = [0, *accumulate(map(len, frames))]
        logged = list(zip(edges, edges[1:]))
        for offset, payload_size in rows.items():
            # README.md says that chance can still make up a record that ends just where the file does.
            if offset not in edges and offset + 14 + payload_size != edges[-1]:
                made_up.append((start, end, offset))

        # Refusing every frame would make up nothing. So those before the zeros have to be printed,
        # and those after them too, if the zeros are a whole number of empty frames.
        is_in_step = start in edges and end in edges and (end - start) % 2 == 0
        kept = {at for at, frame_end in logged if frame_end <= start or (is_in_step and at >= end)}
        assert kept <= rows.keys(), f"{folder}: zeros from {start} to {end} lost {kept - rows.keys()}"
    assert not made_up, f"{folder}: {len(made_up)} rows were made up, as (start, end, offset) {made_up[:3]}"


def sound_log(rng, count):
    vehicle, width = rng.randrange(1, 100), rng.randrange(30)
    times = accumulate((rng.randrange(HOUR) for _ in range(count)), initial=OCTOBER_2026)
    return [frame(time, vehicle, b"n=%0*d" % (width, number)) for number, time in enumerate(times)]


# Every span of a short log is zeroed.
short = [frame(OCTOBER_2026 + number * HOUR, 17, b"n=%d" % number) for number in range(8)]
expect_none_made_up("spans", [(short, start, end) for start, end in combinations(range(8 * 17 + 1), 2)])

# Each disk sector is zeroed in turn, in logs of different vehicles and sizes of frame.
logs = [sound_log(random.Random(seed), 500) for seed in range(40)]
sectors = [(log, at, at + 512) for log in logs for at in range(0, sum(map(len, log)) - 512, 512)]
expect_none_made_up("sectors", sectors)
