#!/usr/bin/env python3
"""The owner's examples of a damaged frame's time and vehicle in its report, with the exact output."""
import os
import subprocess
import tempfile
from datetime import datetime
from pathlib import Path

from helpers.tlog import SECOND, frame

FAR = 2**41  # This is nearly 70 years.


def at(clock):
    return int(datetime.fromisoformat(f"2022-02-16T{clock}+00:00").timestamp()) * SECOND


def log(*frames):
    """Takes the time and the vehicle of each frame, which is then 17 bytes, or else its bytes."""
    return b"".join(
        each if isinstance(each, bytes) else frame(*each, b"n=%d" % number) for number, each in enumerate(frames)
    )


def row(clock, place, number, vehicle=17):
    return f"2022-02-16T{clock}:00.000Z\t{vehicle}\t{place}\tn={number}"


def check(logs, rows, messages, options=""):
    with tempfile.TemporaryDirectory(dir=".") as folder:
        for name, data in logs.items():
            Path(folder, f"{name}.tlog").write_bytes(data)
        done = subprocess.run([os.environ["PROGRAM"], *options.split(), folder], capture_output=True, text=True)
    output = "".join(f"{each}\n" for each in rows)
    errors = "".join(f"telemetry-sample: {each}\n" for each in messages)
    assert (done.returncode, done.stdout, done.stderr) == (1, output, errors), done


# The values are the frame's own, and not those of the record before it,
check(
    {"depot": log((at("01:10"), 17), (at("02:00"), 17), (at("01:20"), 9), (at("02:30"), 17))},
    [row("01:10", "depot.tlog:0", 0), row("02:00", "depot.tlog:17", 1), row("02:30", "depot.tlog:51", 3)],
    ["depot.tlog:34: skipped a frame that goes back in time (2022-02-16T01:20:00.000Z, vehicle 9)"],
)

# nor those of the two after it, which were read to judge it.
check(
    {"a": log((at("01:10"), 17), (at("01:20") + FAR, 42), (at("02:00"), 17), (at("02:30"), 9))},
    [row("01:10", "a.tlog:0", 0), row("02:00", "a.tlog:34", 2), row("02:30", "a.tlog:51", 3, vehicle=9)],
    ["a.tlog:17: skipped a frame that jumps ahead in time (2091-10-23T17:07:35.552Z, vehicle 42)"],
)

# A time after 9999 is given as its number, up to the largest that can be stored.
for stored, ending in [
    ((0x7F7F_7F7F_7F7F_7F7F, 0x7F7F_7F7F), "(9187201950435737471 ms, vehicle 2139062143)"),
    ((2**64 - 1, 2**32 - 1), "(18446744073709551615 ms, vehicle 4294967295)"),
]:
    check(
        {"a": log((at("01:10"), 17), stored, (at("02:00"), 17))},
        [row("01:10", "a.tlog:0", 0), row("02:00", "a.tlog:34", 2)],
        [f"a.tlog:17: skipped a frame that is dated after the year 9999 {ending}"],
    )

# A shared report has the first frame's values, even if they're zeros.
start = (at("01:10"), 17), (at("02:30"), 17)
start_rows = row("01:10", "a.tlog:0", 0), row("02:30", "a.tlog:17", 1)
one_byte_short = b"\x0b\0" + frame(at("02:00"), 9)[2:-1]
check(
    {"a": log(*start, (0, 0), one_byte_short, (at("01:20"), 42), (at("06:30"), 17))},
    [*start_rows, row("06:30", "a.tlog:81", 5)],
    [
        "a.tlog:34: skipped 3 damaged frames, starting with one that goes back in time"
        " (1970-01-01T00:00:00.000Z, vehicle 0)"
    ],
)

# It has none if the first is too short, though that has a time and the next has both.
check(
    {"a": log(*start, one_byte_short, (at("01:20"), 42), (at("06:30"), 17))},
    [*start_rows, row("06:30", "a.tlog:64", 4)],
    ["a.tlog:34: skipped 2 damaged frames, starting with one that is too short to hold a record"],
)

# A vehicle that's only in a damaged frame has no chosen record.
check(
    {"a": log(*start, (at("02:00"), 9), (at("06:30"), 17))},
    [row("02:30", "a.tlog:17", 1), row("06:30", "a.tlog:51", 3)],
    [
        "a.tlog:34: skipped a frame that goes back in time (2022-02-16T02:00:00.000Z, vehicle 9)",
        "no records chosen for vehicle 9",
    ],
    options="--vehicle 17 --vehicle 9 --from 2022-02-16T02:00Z",
)

# The values are given for frames that wouldn't be chosen, and for one with no payload.
check(
    {
        "a": log((at("02:00"), 17), (at("01:20"), 9)),
        "b": log((at("06:30"), 17), frame(at("01:10") + 1, 42)),
    },
    [row("02:00", "a.tlog:0", 0), row("06:30", "b.tlog:0", 0)],
    [
        "a.tlog:17: skipped a frame that goes back in time (2022-02-16T01:20:00.000Z, vehicle 9)",
        "b.tlog:17: skipped a frame that goes back in time (2022-02-16T01:10:00.001Z, vehicle 42)",
    ],
    options="--per-vehicle --vehicle 17 --from 2022-02-16T02:00Z",
)

# A frame that runs past its file is never read, though its time and vehicle are there.
check(
    {"a": log(*start, (at("06:30"), 9))[:-1]},
    start_rows,
    ["a.tlog:34: a frame of length 15 runs past the 14 bytes left in the file"],
)

# Each report has its own values, over many batches that are full of them.
PAIRS = 100_000
check(
    {"a": b"".join(frame(at("01:10"), 17) + frame(2**64 - 1 - pair, pair) for pair in range(PAIRS))},
    [],
    [
        f"a.tlog:{28 * pair + 14}: skipped a frame that is dated after the year 9999"
        f" ({2**64 - 1 - pair} ms, vehicle {pair})"
        for pair in range(PAIRS)
    ]
    + ["no records chosen for vehicle 9"],
    options="--vehicle 9",
)
