#!/usr/bin/env python3
"""Checks that the program stops, and prints no sample, if the reader's answers break a rule."""
import subprocess
from pathlib import Path

from helpers.swap_reader import build_with
from helpers.tlog import MAX_TIME

program = build_with("lying_reader.c")
Path("logs").mkdir()


def record(offset, time=5, payload_size=0):
    """With no payload, its frame is 14 bytes."""
    return f"{offset} {time} {payload_size}"


def overrun(offset, length, bytes_left):
    return f"{offset} {length} {bytes_left}"


def batch(file, size, records, problems=(), end=None):
    """By default, it says that it has reached the end of the file."""
    fields = [file, size, size if end is None else end, len(records), *records, len(problems), *problems]
    return " ".join(map(str, fields))


def run_with_answers(batches, logs=None):
    logs = logs or len({each.split()[0] for each in batches})
    Path("logs/answers").write_text("\n".join([str(logs), *batches]))
    return subprocess.run([program, "logs"], capture_output=True, text=True, timeout=60)


def expect_stopped(*batches, logs=None, saying="doesn't meet its `claim`"):
    """The message shows that it was the check that stopped it, and not a crash in the reader."""
    done = run_with_answers(batches, logs)
    assert (done.returncode, done.stdout) == (101, "") and saying in done.stderr, (batches, done)


first_half = batch("a", 28, [record(0)], end=14)
no_more = batch("a", 28, [], end=14)
second_half = batch("a", 28, [record(14)])
file_a, file_b = (batch(file, 14, [record(0)]) for file in "ab")

# True answers are taken. A time may repeat, and the next file may start earlier.
earlier_file = batch("b", 20, [record(0, time=4)], [overrun(14, 5, 4)])
done = run_with_answers([first_half, no_more, second_half, earlier_file])
report = "telemetry-sample: b:14: a frame of length 5 runs past the 4 bytes left in the file\n"
assert (done.returncode, len(done.stdout.splitlines()), done.stderr) == (1, 3, report), done

# A time goes backward: within a batch, between two, past an empty one, and on return to a file.
expect_stopped(batch("a", 28, [record(0), record(14, time=4)]))
expect_stopped(batch("a", 42, [record(0, time=3), record(14)], end=28), batch("a", 42, [record(28, time=4)]))
expect_stopped(first_half, no_more, batch("a", 28, [record(14, time=4)]))
expect_stopped(file_a, file_b, batch("a", 14, [record(0, time=4)]), logs=3)

# The proof that priorities fit in 64 bits relies on the range of a time.
for time in [-1, MAX_TIME + 1]:
    expect_stopped(batch("a", 14, [record(0, time)]), saying="doesn't fit this operation's result")

# A record runs past its file, whether or not the batch admits it, or reports it as well.
expect_stopped(batch("a", 14, [record(0, payload_size=1)]))
expect_stopped(batch("a", 14, [record(0, payload_size=1)], end=15))
expect_stopped(batch("a", 14, [record(0, payload_size=1)], [overrun(0, 13, 12)]))

# A record comes twice: within a batch, in the next one, or with all of its file.
expect_stopped(batch("a", 14, [record(0), record(0)]))
expect_stopped(first_half, batch("a", 28, [record(0), record(14)]))
expect_stopped(file_a, file_a, logs=2)
expect_stopped(file_a, file_b, file_a, logs=3)

# A record is left out: at the start, in the middle or at the end of a batch, or between two.
for offsets in [(14, 28), (0, 28), (0, 14)]:
    expect_stopped(batch("a", 42, [record(offset) for offset in offsets]))
expect_stopped(batch("a", 42, [record(0)], end=14), batch("a", 42, [record(28)]))

# The rest of a file is left out, or all of one, or a frame that fits is said to run past the end.
expect_stopped(first_half, file_b)
expect_stopped(first_half)
expect_stopped(first_half, batch("a", 14, []))
expect_stopped(file_b, logs=2)
expect_stopped(logs=1)
expect_stopped(batch("a", 14, [], [overrun(0, 12, 12)]))
