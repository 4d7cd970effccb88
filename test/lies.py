#!/usr/bin/env python3
"""Checks that the program stops, and prints no sample, if the reader's answers break a rule."""
import subprocess
from pathlib import Path

from swap_reader import build_with
from tlog import MAX_TIME

program = build_with("lying_reader.c")
Path("logs").mkdir()


def record(offset, time=5, payload_size=0):
    """With no payload, its frame is 14 bytes."""
    return f"{offset} {time} {payload_size}"


def batch(file, records):
    return " ".join([file, str(len(records)), *records])


def run(batches):
    files = len({each.split()[0] for each in batches})
    Path("logs/answers").write_text("\n".join([str(files), *batches]))
    return subprocess.run([program, "logs"], capture_output=True, text=True, timeout=60)


def expect_taken(records, *batches):
    done = run(batches)
    assert (done.returncode, len(done.stdout.splitlines()), done.stderr) == (0, records, ""), done


def expect_stopped(*batches, saying="doesn't meet its `claim`"):
    """The message shows that it was the check that stopped it, and not a crash in the reader."""
    done = run(batches)
    assert (done.returncode, done.stdout) == (101, "") and saying in done.stderr, (batches, done)


# A time may repeat, and the next file may start earlier.
expect_taken(4, batch("a", [record(0), record(14)]), batch("a", [record(28)]), batch("b", [record(0, time=4)]))

# A time goes backward: within a batch, between two, past an empty one, and on return to a file.
expect_stopped(batch("a", [record(0), record(14, time=4)]))
expect_stopped(batch("a", [record(0, time=3), record(14)]), batch("a", [record(28, time=4)]))
expect_stopped(batch("a", [record(0)]), batch("a", []), batch("a", [record(14, time=4)]))
expect_stopped(batch("a", [record(0)]), batch("b", [record(0)]), batch("a", [record(14, time=4)]))

# The proof that priorities fit in 64 bits relies on the range of a time.
for time in [-1, MAX_TIME + 1]:
    expect_stopped(batch("a", [record(0, time)]), saying="doesn't fit this operation's result")
