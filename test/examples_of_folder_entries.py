#!/usr/bin/env python3
"""The owner's examples of which of a folder's entries are read, named or ignored, with the exact output."""
import os
import subprocess
import tempfile
from pathlib import Path

from helpers.tlog import HOUR, OCTOBER_2026, frame


def log(vehicle, *hours):
    """Each frame is 14 bytes."""
    return b"".join(frame(OCTOBER_2026 + hour * HOUR, vehicle) for hour in hours)


def row(hour, vehicle, place):
    return f"2026-10-01T{hour:02}:00:00.000Z\t{vehicle}\t{place}\t"


def check(files, code, rows, messages):
    with tempfile.TemporaryDirectory(dir=".") as top:
        for name, data in files.items():
            path = Path(top, "logs", name)
            path.parent.mkdir(parents=True, exist_ok=True)
            path.write_bytes(data)
        done = subprocess.run([os.environ["PROGRAM"], "logs"], cwd=top, capture_output=True, text=True)
    output = "".join(f"{each}\n" for each in rows)
    errors = "".join(f"telemetry-sample: {each}\n" for each in messages)
    assert (done.returncode, done.stdout, done.stderr) == (code, output, errors), done


# Capitals don't stop a log from being read, and they come first in byte order.
check(
    {
        "a.tlog": log(17, 1, 2),
        "B.TLOG": log(42, 2, 3),
        "c.Tlog": log(9, 2),
        "a.tlog.1": log(17, 4),
        "2026-11/a.tlog": log(17, 5),
        "C.TLOG.gz": b"x",
        "Notes.txt": b"van 17 was serviced\n",
    },
    0,
    [
        row(1, 17, "a.tlog:0"),
        row(2, 42, "B.TLOG:0"),
        row(2, 17, "a.tlog:14"),
        row(2, 9, "c.Tlog:0"),
        row(3, 42, "B.TLOG:14"),
    ],
    [
        "2026-11: not read, since it's a subfolder",
        "C.TLOG.gz: not read, since its name doesn't end in .tlog",
        "a.tlog.1: not read, since its name doesn't end in .tlog",
    ],
)

# The lines come even when the folder is refused.
check(
    {"van-17/a.tlog": log(17, 1)},
    2,
    [],
    ["van-17: not read, since it's a subfolder", "logs: The folder has no .tlog files"],
)
