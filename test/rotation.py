#!/usr/bin/env python3
"""Changes logs after the folder is listed and before their turn. None may be lost in silence."""
import os
import shutil
import subprocess
from pathlib import Path

from tlog import frame

REPLACED = "the file was replaced or cut short after the run began"
FILLERS = 2000

# The lines about these fill the pipe, so the program waits before the first log until they're read.
# Unlike reports of damage, they leave the exit code alone.
os.mkdir("logs")
for number in range(FILLERS):
    Path("logs", f"filler.tlog.{number:0240}").touch()


def run_while(change, *options):
    """Returns the exit code, the place and payload of each row, and the other messages."""
    with open("out", "w") as out:
        command = [os.environ["PROGRAM"], "logs", "--size=100000", *options]
        with subprocess.Popen(command, stdout=out, stderr=subprocess.PIPE, text=True) as program:
            first = program.stderr.readline()
            change()
            messages = (first + program.stderr.read()).splitlines()[FILLERS:]
    rows = [tuple(line.split("\t")[2:]) for line in Path("out").read_text().splitlines()]
    return program.returncode, rows, [message.removeprefix("telemetry-sample: ") for message in messages]


van, old = Path("logs/van.tlog"), Path("logs/van-old.tlog")


def rename_and_create():
    van.rename(old)
    van.touch()


def copy_and_empty():
    shutil.copy(van, old)
    os.truncate(van, 0)


# These are the owner's examples.
for rotate in [rename_and_create, copy_and_empty]:
    van.write_bytes(frame(1, 17) * 1000)
    found = run_while(rotate, "--vehicle=17")
    assert found == (1, [], [f"van.tlog:0: {REPLACED}", "no records chosen for vehicle 17"]), found
    van.unlink()
    old.unlink()
