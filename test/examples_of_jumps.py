#!/usr/bin/env python3
"""The owner's examples of which frames jump ahead and which don't, with the exact output."""
import os
import subprocess
import tempfile
from datetime import datetime
from pathlib import Path

from helpers.tlog import SECOND, frame

FAR = 2**41  # One flipped bit adds this, which is nearly 70 years.


def at(clock):
    return int(datetime.fromisoformat(f"2022-02-16T{clock}+00:00").timestamp()) * SECOND


def log(*times, vehicle=17):
    """Each frame is 17 bytes."""
    return b"".join(frame(time, vehicle, b"n=%d" % number) for number, time in enumerate(times))


def row(clock, number, file="a", vehicle=17):
    return f"2022-02-16T{clock}:00.000Z\t{vehicle}\t{file}.tlog:{17 * number}\tn={number}"


def check(logs, rows, report, options=()):
    with tempfile.TemporaryDirectory(dir=".") as folder:
        for name, data in zip("ab", logs):
            Path(folder, f"{name}.tlog").write_bytes(data)
        done = subprocess.run([os.environ["PROGRAM"], *options, folder], capture_output=True, text=True)
    expected = 1, "".join(f"{each}\n" for each in rows), f"telemetry-sample: {report}\n"
    assert (done.returncode, done.stdout, done.stderr) == expected, done


# The first frame may jump, though there's no record before it.
check(
    [log(at("01:10") + FAR, at("01:20"), at("02:00"), at("02:30"))],
    [row("01:20", 1), row("02:00", 2), row("02:30", 3)],
    "a.tlog:0: skipped a frame that jumps ahead in time (2091-10-23T16:57:35.552Z, vehicle 17)",
)

# The next two may have the same time as the last record.
check(
    [log(at("01:10"), at("01:20") + FAR, at("01:10"), at("01:10"), at("02:00"))],
    [row("01:10", 0), row("01:10", 2), row("01:10", 3), row("02:00", 4)],
    "a.tlog:17: skipped a frame that jumps ahead in time (2091-10-23T17:07:35.552Z, vehicle 17)",
)

# It never reaches the sample, where it would push out the newest record.
second_is_far = log(at("01:10"), at("01:20") + FAR, at("02:00"), at("02:30"))
check(
    [second_is_far],
    [row("02:30", 3)],
    "a.tlog:17: skipped a frame that jumps ahead in time (2091-10-23T17:07:35.552Z, vehicle 17)",
    options=["-n", "1", "--half-life", "1s"],
)

# The next two are judged in their turn, so one of them may jump as well.
check(
    [log(at("01:10"), at("01:20") + 2 * FAR, at("02:00") + FAR, at("02:30"), at("06:30"))],
    [row("01:10", 0), row("02:30", 3), row("06:30", 4)],
    "a.tlog:17: skipped 2 damaged frames, starting with one that jumps ahead in time (2161-06-30T08:55:11.104Z, vehicle 17)",
)

# A frame doesn't jump if only one of the next two is earlier.
check(
    [log(at("01:10"), at("02:00"), at("01:20"), at("02:00"), at("02:30"))],
    [row("01:10", 0), row("02:00", 1), row("02:00", 3), row("02:30", 4)],
    "a.tlog:34: skipped a frame that goes back in time (2022-02-16T01:20:00.000Z, vehicle 17)",
)

# Nor does it if the clock was set back to before the last record.
check(
    [log(at("02:00"), at("02:30"), at("01:10"), at("01:20"), at("06:30"))],
    [row("02:00", 0), row("02:30", 1), row("06:30", 4)],
    "a.tlog:34: skipped 2 damaged frames, starting with one that goes back in time (2022-02-16T01:10:00.000Z, vehicle 17)",
)

# A frame in the next file doesn't count as one of the two, and nor does one that runs past the end.
far_row = "2091-10-23T17:07:35.552Z\t17\ta.tlog:17\tn=1"
check(
    [second_is_far[: 3 * 17], log(at("02:30"), at("06:30"), vehicle=42)],
    [row("01:10", 0), row("02:30", 0, "b", 42), row("06:30", 1, "b", 42), far_row],
    "a.tlog:34: skipped a frame that goes back in time (2022-02-16T02:00:00.000Z, vehicle 17)",
)
check(
    [second_is_far[:-1]],
    [row("01:10", 0), far_row],
    "a.tlog:34: skipped a frame that goes back in time (2022-02-16T02:00:00.000Z, vehicle 17)\n"
    "telemetry-sample: a.tlog:51: a frame of length 15 runs past the 14 bytes left in the file",
)
