#!/usr/bin/env python3
"""The owner's examples of what's taken after a frame that's too short, with the exact output."""
import os
import subprocess
import tempfile
from datetime import datetime
from pathlib import Path

from helpers.tlog import SECOND, frame

TOO_SHORT = "damaged frames, starting with one that is too short to hold a record"


def frames(clocks, vehicle=17):
    """Takes times on one day, with spaces between them. Each frame is 17 bytes."""
    times = [int(datetime.fromisoformat(f"2022-02-16T{clock}+00:00").timestamp()) for clock in clocks.split()]
    return [frame(time * SECOND, vehicle, b"n=%d" % number) for number, time in enumerate(times)]


def zeroed(log, start, end):
    data = b"".join(log)
    return data[:start] + bytes(end - start) + data[end:]


def row(clock, place, number, vehicle=17):
    return f"2022-02-16T{clock}:00.000Z\t{vehicle}\t{place}\tn={number}"


def check(logs, rows, reports):
    with tempfile.TemporaryDirectory(dir=".") as folder:
        for name, data in zip("ab", logs):
            Path(folder, f"{name}.tlog").write_bytes(data)
        done = subprocess.run([os.environ["PROGRAM"], folder], capture_output=True, text=True)
    output = "".join(f"{each}\n" for each in rows)
    errors = "".join(f"telemetry-sample: {each}\n" for each in reports)
    assert (done.returncode, done.stdout, done.stderr) == (1, output, errors), done


# The zeros end inside a frame, so its vehicle is read as the length of one that was never logged.
check(
    [zeroed(frames("01:10 01:20 02:00 02:30 06:30 06:40 10:40 12:00"), 34, 78)],
    [row("01:10", "a.tlog:0", 0), row("01:20", "a.tlog:17", 1)],
    [f"a.tlog:34: skipped 24 {TOO_SHORT}", "a.tlog:99: a frame of length 15726 runs past the 35 bytes left in the file"],
)

# A frame is taken if the next one has the same time, or if it ends the file.
check(
    [
        zeroed(frames("01:10 01:20 02:00 02:30 02:30"), 17, 51),
        zeroed(frames("01:20 02:00 02:30 06:30", vehicle=42), 17, 51),
    ],
    [
        row("01:10", "a.tlog:0", 0),
        row("01:20", "b.tlog:0", 0, vehicle=42),
        row("02:30", "a.tlog:51", 3),
        row("02:30", "a.tlog:68", 4),
        row("06:30", "b.tlog:51", 3, vehicle=42),
    ],
    [f"a.tlog:17: skipped 17 {TOO_SHORT}", f"b.tlog:17: skipped 17 {TOO_SHORT}"],
)

# One that isn't taken isn't the file's last record, and the rule ends at the next record.
first, *rest = frames("01:10 02:00 01:20 02:30 06:30")
check(
    [b"".join([first, bytes(2), *rest])[:-7]],
    [row("01:10", "a.tlog:0", 0), row("01:20", "a.tlog:36", 2), row("02:30", "a.tlog:53", 3)],
    [f"a.tlog:17: skipped 2 {TOO_SHORT}", "a.tlog:70: a frame of length 15 runs past the 8 bytes left in the file"],
)

# The rule lasts through other damage, but not into the next file.
first, *rest = frames("01:20 01:10 02:00 02:30")
check(
    [b"".join([first, bytes(2), *rest])[:-1], b"".join(frames("06:30 06:40", vehicle=42))[:-1]],
    [row("01:20", "a.tlog:0", 0), row("06:30", "b.tlog:0", 0, vehicle=42)],
    [
        f"a.tlog:17: skipped 3 {TOO_SHORT}",
        "a.tlog:53: a frame of length 15 runs past the 14 bytes left in the file",
        "b.tlog:17: a frame of length 15 runs past the 14 bytes left in the file",
    ],
)
