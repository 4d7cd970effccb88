#!/usr/bin/env python3
"""The owner's examples of choosing records and of a sample for each vehicle, with the exact output."""
import os
import subprocess
import tempfile
from datetime import datetime
from pathlib import Path

from helpers.tlog import frame

FAR = 2**41  # This is nearly 70 years.


def at(when):
    """Takes a day in February 2022 and a time, as in "16T01:10"."""
    return round(datetime.fromisoformat(f"2022-02-{when}+00:00").timestamp() * 1000)


def log(*records):
    """Takes the time and the vehicle of each frame. Each frame is 17 bytes."""
    return b"".join(frame(*record, b"n=%d" % number) for number, record in enumerate(records))


def row(when, vehicle, file, number):
    return f"2022-02-{when}:00.000Z\t{vehicle}\t{file}.tlog:{17 * number}\tn={number}"


def check(options, logs, rows, messages=(), code=0):
    with tempfile.TemporaryDirectory(dir=".") as folder:
        for name, data in logs.items():
            Path(folder, f"{name}.tlog").write_bytes(data)
        done = subprocess.run([os.environ["PROGRAM"], *options.split(), folder], capture_output=True, text=True)
    output = "".join(f"{each}\n" for each in rows)
    errors = "".join(f"telemetry-sample: {each}\n" for each in messages)
    assert (done.returncode, done.stdout, done.stderr) == (code, output, errors), done


# A record has the luck that it would have had if every record were chosen.
times = "16T01:10 16T01:20 16T02:00 16T02:30 16T06:30 16T06:40 16T10:40 16T12:00 17T00:40 17T01:50"
check(
    "--vehicle 17 -n 2 --seed 7",
    {"a": log(*zip(map(at, times.split()), [42, 17] * 5))},
    [row("16T02:30", 17, "a", 3), row("16T06:40", 17, "a", 5)],
)

# A record at the time of --from is chosen, and one at the time of --until isn't.
times = "16T01:10 16T01:20 16T06:30 16T06:30:00.001 16T06:40"
check(
    "--from 2022-02-16T01:20Z --until 2022-02-16T06:30:00.001Z",
    {"a": log(*((at(time), 17) for time in times.split())), "b": log((at("16T02:00"), 42))},
    [row("16T01:20", 17, "a", 1), row("16T02:00", 42, "b", 0), row("16T06:30", 17, "a", 2)],
)

# A vehicle's sample is from all the files, and one whose clock is ahead pushes out no other's rows.
check(
    "--per-vehicle -n 2 --half-life 1s",
    {
        "a": log((at("16T01:10"), 100), (at("16T02:00"), 17), (at("16T06:30"), 17), (at("17T00:40"), 17)),
        "b": log((at("16T01:20"), 9), (at("16T10:40"), 17)),
        "c": log((at("16T01:10") + FAR, 42), (at("16T01:20") + FAR, 42), (at("16T02:00") + FAR, 42)),
    },
    [
        row("16T01:20", 9, "b", 0),
        row("16T10:40", 17, "b", 1),
        row("17T00:40", 17, "a", 3),
        "2091-10-23T17:07:35.552Z\t42\tc.tlog:17\tn=1",
        "2091-10-23T17:47:35.552Z\t42\tc.tlog:34\tn=2",
        row("16T01:10", 100, "a", 0),
    ],
)

# A frame goes back in time, though the record that it's earlier than isn't chosen.
times = "16T01:10 16T01:20 16T10:40 16T02:00 16T12:00 17T00:40"
check(
    "--per-vehicle --vehicle 17 --until 2022-02-16T06:30:00Z",
    {"a": log(*zip(map(at, times.split()), [17, 17, 42, 17, 42, 17]))},
    [row("16T01:10", 17, "a", 0), row("16T01:20", 17, "a", 1)],
    ["a.tlog:51: skipped a frame that goes back in time (2022-02-16T02:00:00.000Z, vehicle 17)"],
    code=1,
)

# Vehicles are chosen by number and not by file name, and one with no chosen record is named.
times = "16T01:10 16T01:20 16T02:00 16T02:30 16T12:00 17T00:40"
check(
    "--vehicle 42 --vehicle 71 --vehicle 0 --vehicle 42 --until 2022-02-17 -n 3 --half-life 1s",
    {
        "van-17": log(*zip(map(at, times.split()), [42, 0, 42, 42, 17, 42])),
        "van-42": log((at("16T10:40"), 17), (at("16T01:10") + FAR, 0)),
    },
    [row("16T01:20", 0, "van-17", 1), row("16T02:00", 42, "van-17", 2), row("16T02:30", 42, "van-17", 3)],
    ["no records chosen for vehicle 71"],
)

logs = {"a": log((at("16T01:10"), 17), (at("16T01:20"), 17))}
check("--per-vehicle --from 2022-02-16T01:20:00.001Z", logs, [], ["no records chosen"])

# With no records at all, there's a line only if a time or a vehicle was given.
check("--per-vehicle", {"a": b""}, [])
check("--until 1970-01-01", {"a": b""}, [], ["no records chosen"])
