#!/usr/bin/env python3
"""Checks that one wrong time costs one frame at most, and that a sound log loses none.

It knows nothing of how the reader decides which frame to blame.
"""
import re
from itertools import combinations_with_replacement

from helpers.program import run, write_files
from helpers.tlog import MAX_TIME, MINUTE, OCTOBER_2026, frame


def lost_frames(folder, logs, payload=b""):
    """Takes each log's times, and returns the positions of its frames that weren't sampled."""
    for number, times in enumerate(logs):
        write_files(folder, {f"{number}.tlog": b"".join(frame(time, 7, payload) for time in times)})
    found = run(folder, "--size=1000000")

    lost = [set(range(len(times))) for times in logs]
    for number, offset in re.findall(r"\t(\d+)\.tlog:(\d+)\t", "\n".join(found.rows)):
        lost[int(number)].remove(int(offset) // len(frame(0, 7, payload)))
    assert found.code == any(lost), (folder, found.code)
    return lost


def expect_one_lost_at_most(folder, sound_logs, wrong_times, positions=None, payload=b""):
    """Tries each log as it is, and with each of `wrong_times(time)` in place of each of its times."""
    assert not any(lost_frames(f"{folder}-sound", sound_logs, payload)), folder

    cases = [
        ([*times[:at], wrong, *times[at + 1 :]], at, wrong > max(times) and at < len(times) - 2)
        for times in sound_logs
        for at in positions or range(len(times))
        for wrong in wrong_times(times[at])
    ]
    found = lost_frames(folder, [times for times, _, _ in cases], payload)
    for (times, at, must_go), lost in zip(cases, found):
        assert len(lost) <= 1, f"{folder}: the time {times[at]} in frame {at} cost {len(lost)} frames"

        # A time that's ahead of the whole log would crowd the sample, so it's the one to lose.
        assert lost == {at} or not must_go, f"{folder}: the time {times[at]} in frame {at} was kept"


# Every short log, with every pattern of ties. The wrong time is before, on, between or after the rest.
short_logs = [times for size in range(7) for times in combinations_with_replacement([2, 4, 6, 8], size)]
expect_one_lost_at_most("short", short_logs, lambda _: [*range(10), MAX_TIME, MAX_TIME + 1])

# Every bit of every time is flipped, in a log with a record a minute.
minutes = [OCTOBER_2026 + minute * MINUTE for minute in range(20)]
expect_one_lost_at_most("bits", [minutes], lambda time: [time ^ 1 << bit for bit in range(64)])

# The wrong time is near the end of a batch, which 4,096 records fill, as do 16 of the largest.
expect_one_lost_at_most("long", [range(1, 4200)], lambda _: [0, MAX_TIME], positions=range(4092, 4100))
largest = b"x" * (65535 - 12)
expect_one_lost_at_most("large", [range(1, 23)], lambda _: [0, MAX_TIME], positions=range(12, 20), payload=largest)
