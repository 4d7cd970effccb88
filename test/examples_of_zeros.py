#!/usr/bin/env python3
"""The owner's examples of what's taken after a frame that's too short, with the exact output."""
from helpers.examples import check, log, row, times
from helpers.tlog import zeroed

TOO_SHORT = "damaged frames, starting with one that is too short to hold a record"


def with_empty_frame(data, offset):
    return data[:offset] + bytes(2) + data[offset:]


# The zeros end inside a frame, so its vehicle is read as the length of one that was never logged.
check(
    {"a.tlog": zeroed(log(*times("01:10 01:20 02:00 02:30 06:30 06:40 10:40 12:00")), 34, 78)},
    [row("01:10", "a.tlog:0", 0), row("01:20", "a.tlog:17", 1)],
    [f"a.tlog:34: skipped 24 {TOO_SHORT}", "a.tlog:99: a frame of length 15726 runs past the 35 bytes left in the file"],
    code=1,
)

# A frame is taken if the next one has the same time, or if it ends the file.
check(
    {
        "a.tlog": zeroed(log(*times("01:10 01:20 02:00 02:30 02:30")), 17, 51),
        "b.tlog": zeroed(log(*times("01:20 02:00 02:30 06:30"), vehicle=42), 17, 51),
    },
    [
        row("01:10", "a.tlog:0", 0),
        row("01:20", "b.tlog:0", 0, vehicle=42),
        row("02:30", "a.tlog:51", 3),
        row("02:30", "a.tlog:68", 4),
        row("06:30", "b.tlog:51", 3, vehicle=42),
    ],
    [f"a.tlog:17: skipped 17 {TOO_SHORT}", f"b.tlog:17: skipped 17 {TOO_SHORT}"],
    code=1,
)

# One that isn't taken isn't the file's last record, and the rule ends at the next record.
check(
    {"a.tlog": with_empty_frame(log(*times("01:10 02:00 01:20 02:30 06:30")), 17)[:-7]},
    [row("01:10", "a.tlog:0", 0), row("01:20", "a.tlog:36", 2), row("02:30", "a.tlog:53", 3)],
    [f"a.tlog:17: skipped 2 {TOO_SHORT}", "a.tlog:70: a frame of length 15 runs past the 8 bytes left in the file"],
    code=1,
)

# The rule lasts through other damage, but not into the next file.
check(
    {
        "a.tlog": with_empty_frame(log(*times("01:20 01:10 02:00 02:30")), 17)[:-1],
        "b.tlog": log(*times("06:30 06:40"), vehicle=42)[:-1],
    },
    [row("01:20", "a.tlog:0", 0), row("06:30", "b.tlog:0", 0, vehicle=42)],
    [
        f"a.tlog:17: skipped 3 {TOO_SHORT}",
        "a.tlog:53: a frame of length 15 runs past the 14 bytes left in the file",
        "b.tlog:17: a frame of length 15 runs past the 14 bytes left in the file",
    ],
    code=1,
)
