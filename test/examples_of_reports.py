#!/usr/bin/env python3
"""The owner's examples of a damaged frame's time and vehicle in its report, with the exact output."""
from helpers.examples import FAR, at, check, log, row
from helpers.tlog import frame

# The values are the frame's own, and not those of the record before it,
check(
    {"depot.tlog": log(at("01:10"), at("02:00"), (at("01:20"), 9), at("02:30"))},
    [row("01:10", "depot.tlog:0", 0), row("02:00", "depot.tlog:17", 1), row("02:30", "depot.tlog:51", 3)],
    ["depot.tlog:34: skipped a frame that goes back in time (2022-02-16T01:20:00.000Z, vehicle 9)"],
    code=1,
)

# nor those of the two after it, which were read to judge it.
check(
    {"a.tlog": log(at("01:10"), (at("01:20") + FAR, 42), at("02:00"), (at("02:30"), 9))},
    [row("01:10", "a.tlog:0", 0), row("02:00", "a.tlog:34", 2), row("02:30", "a.tlog:51", 3, vehicle=9)],
    ["a.tlog:17: skipped a frame that jumps ahead in time (2091-10-23T17:07:35.552Z, vehicle 42)"],
    code=1,
)

# A time after 9999 is given as its number, up to the largest that can be stored.
for stored, ending in [
    ((0x7F7F_7F7F_7F7F_7F7F, 0x7F7F_7F7F), "(9187201950435737471 ms, vehicle 2139062143)"),
    ((2**64 - 1, 2**32 - 1), "(18446744073709551615 ms, vehicle 4294967295)"),
]:
    check(
        {"a.tlog": log(at("01:10"), stored, at("02:00"))},
        [row("01:10", "a.tlog:0", 0), row("02:00", "a.tlog:34", 2)],
        [f"a.tlog:17: skipped a frame that is dated after the year 9999 {ending}"],
        code=1,
    )

# A shared report has the first frame's values, even if they're zeros.
start = at("01:10"), at("02:30")
start_rows = row("01:10", "a.tlog:0", 0), row("02:30", "a.tlog:17", 1)
one_byte_short = b"\x0b\0" + frame(at("02:00"), 9)[2:-1]
check(
    {"a.tlog": log(*start, (0, 0), one_byte_short, (at("01:20"), 42), at("06:30"))},
    [*start_rows, row("06:30", "a.tlog:81", 5)],
    [
        "a.tlog:34: skipped 3 damaged frames, starting with one that goes back in time"
        " (1970-01-01T00:00:00.000Z, vehicle 0)"
    ],
    code=1,
)

# It has none if the first is too short, though that has a time and the next has both.
check(
    {"a.tlog": log(*start, one_byte_short, (at("01:20"), 42), at("06:30"))},
    [*start_rows, row("06:30", "a.tlog:64", 4)],
    ["a.tlog:34: skipped 2 damaged frames, starting with one that is too short to hold a record"],
    code=1,
)

# A vehicle that's only in a damaged frame has no chosen record.
check(
    {"a.tlog": log(*start, (at("02:00"), 9), at("06:30"))},
    [row("02:30", "a.tlog:17", 1), row("06:30", "a.tlog:51", 3)],
    [
        "a.tlog:34: skipped a frame that goes back in time (2022-02-16T02:00:00.000Z, vehicle 9)",
        "no records chosen for vehicle 9",
    ],
    code=1,
    options="--vehicle 17 --vehicle 9 --from 2022-02-16T02:00Z",
)

# The values are given for frames that wouldn't be chosen, and for one with no payload.
check(
    {
        "a.tlog": log(at("02:00"), (at("01:20"), 9)),
        "b.tlog": log(at("06:30"), frame(at("01:10") + 1, 42)),
    },
    [row("02:00", "a.tlog:0", 0), row("06:30", "b.tlog:0", 0)],
    [
        "a.tlog:17: skipped a frame that goes back in time (2022-02-16T01:20:00.000Z, vehicle 9)",
        "b.tlog:17: skipped a frame that goes back in time (2022-02-16T01:10:00.001Z, vehicle 42)",
    ],
    code=1,
    options="--per-vehicle --vehicle 17 --from 2022-02-16T02:00Z",
)

# A frame that runs past its file is never read, though its time and vehicle are there.
check(
    {"a.tlog": log(*start, (at("06:30"), 9))[:-1]},
    start_rows,
    ["a.tlog:34: a frame of length 15 runs past the 14 bytes left in the file"],
    code=1,
)

# Nor is one that's cut off in its length or just after it, and the next log is still read.
check(
    {"a.tlog": log(at("01:20"), b"\x0f"), "b.tlog": log((at("01:10"), 42), b"\x0f\0x")},
    [row("01:10", "b.tlog:0", 0, vehicle=42), row("01:20", "a.tlog:0", 0)],
    [
        "a.tlog:17: the file ends in the middle of a frame's length",
        "b.tlog:17: a frame of length 15 runs past the 1 byte left in the file",
    ],
    code=1,
)

# Each report has its own values, over many batches that are full of them.
PAIRS = 100_000
check(
    {"a.tlog": b"".join(frame(at("01:10"), 17) + frame(2**64 - 1 - pair, pair) for pair in range(PAIRS))},
    [],
    [
        f"a.tlog:{28 * pair + 14}: skipped a frame that is dated after the year 9999"
        f" ({2**64 - 1 - pair} ms, vehicle {pair})"
        for pair in range(PAIRS)
    ]
    + ["no records chosen for vehicle 9"],
    code=1,
    options="--vehicle 9",
)
