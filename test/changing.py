#!/usr/bin/env python3
"""Changes the logs partway through a run. That mustn't trip the checks on the reader's answers."""
import os
import subprocess
from pathlib import Path

from helpers.tlog import MAX_TIME, frame

PAIRS = 50_000
PAIR_SIZE = 28
log, other = Path("logs/a.tlog"), Path("logs/b.tlog")
log.parent.mkdir()


def run_while(change):
    """Returns the place of each record, and the reports.

    Each record in a.tlog is followed by a damaged frame. The reports of those fill the pipe, so the
    program waits early in that file until they're read.
    """
    log.write_bytes((frame(1, 7) + frame(MAX_TIME + 1, 7)) * PAIRS)
    other.write_bytes(frame(2, 7))
    with open("out", "w") as out:
        command = [os.environ["PROGRAM"], "logs", "--size", "100000"]
        with subprocess.Popen(command, stdout=out, stderr=subprocess.PIPE, text=True) as program:
            first = program.stderr.readline()
            change()
            reports = (first + program.stderr.read()).splitlines()
    assert program.returncode == 1, reports[-5:]
    places = [line.split("\t")[2] for line in Path("out").read_text().splitlines()]
    return places, [report.removeprefix("telemetry-sample: ") for report in reports]


def append():
    with log.open("ab") as file:
        file.write(frame(3, 7))


records = [f"a.tlog:{pair * PAIR_SIZE}" for pair in range(PAIRS)]
skipped = f"skipped a frame that is dated after the year 9999 ({MAX_TIME + 1} ms, vehicle 7)"
reports = [f"a.tlog:{pair * PAIR_SIZE + 14}: {skipped}" for pair in range(PAIRS)]

# What's added after the file was opened isn't read.
assert run_while(append) == (records + ["b.tlog:0"], reports)

# The file is cut between two frames, inside a length, and inside a record.
kept = PAIRS - 10
shrank = f"a.tlog:{kept * PAIR_SIZE}: the file got shorter while it was being read"
for extra in [0, 1, 13]:
    found = run_while(lambda: os.truncate(log, kept * PAIR_SIZE + extra))
    assert found == (records[:kept] + ["b.tlog:0"], reports[:kept] + [shrank]), extra


# A file is rotated while the one before it is being read.
def rotate():
    other.rename("logs/b.old")
    other.write_bytes(frame(3, 7) * 2)


replaced = "b.tlog:0: the file was replaced or cut short after the run began"
assert run_while(rotate) == (records + ["b.tlog:0", "b.tlog:14"], reports + [replaced])

# A file that was listed has gone by its turn.
gone = "b.tlog:0: can't read the file: No such file or directory"
assert run_while(other.unlink) == (records, reports + [gone])
