"""The terms in which the owner's examples are written. They take place in February 2022."""
import tempfile
from datetime import datetime
from pathlib import Path

from helpers.program import run, write_files
from helpers.tlog import SECOND, frame

FAR = 2**41  # One flipped bit adds this to a time, and it's nearly 70 years.


def at(clock, day=16):
    """Returns the time, in milliseconds, for a `clock` such as "01:10" or "06:30:00.001"."""
    return round(datetime.fromisoformat(f"2022-02-{day}T{clock}+00:00").timestamp() * SECOND)


def times(clocks):
    """Returns `at` for each of several, which have spaces between them."""
    return [at(clock) for clock in clocks.split()]


def log(*frames, vehicle=17):
    """Takes a time, or a time and a vehicle of its own, for each frame. Bytes go in as they are.

    A frame's payload is its position, as in "n=0". That makes each of the first ten 17 bytes.
    """
    data = b""
    for number, each in enumerate(frames):
        if isinstance(each, bytes):
            data += each
        elif isinstance(each, tuple):
            data += frame(*each, b"n=%d" % number)
        else:
            data += frame(each, vehicle, b"n=%d" % number)
    return data


def row(clock, place, number, vehicle=17, day=16):
    """Returns the line that's printed for a frame that `log` wrote at position `number`."""
    return f"2022-02-{day}T{clock}:00.000Z\t{vehicle}\t{place}\tn={number}"


def check(files, rows, messages=(), code=0, options="", folder="logs"):
    """Runs the program on a folder that has these files, and expects just this outcome."""
    with tempfile.TemporaryDirectory(dir=".") as top:
        write_files(Path(top, folder), files)
        found = run(*options.split(), folder, cwd=top)
    assert found == (code, list(rows), list(messages)), found
