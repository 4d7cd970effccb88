#!/usr/bin/env python3
"""Changes logs after the folder is listed and before their turn. None may be lost in silence."""
import os
import shutil
import subprocess
import time
from itertools import count, product
from pathlib import Path

from helpers.tlog import frame

REPLACED = "the file was replaced or cut short after the run began"
FILLERS = 2000
TICK = 0.05  # Files that are made this many seconds apart have different times of creation.

# The lines about these fill the pipe, so the program waits before the first log until they're read.
# Unlike reports of damage, they leave the exit code alone.
os.mkdir("logs")
for number in range(FILLERS):
    Path("logs", f"filler.tlog.{number:0240}").touch()


def run_while(change, *options):
    """Returns the exit code, the place and payload of each row, and the other messages."""
    with open("out", "w") as out:
        command = [os.environ["PROGRAM"], "logs", "--size=100000", *options]
        with subprocess.Popen(command, stdout=out, stderr=subprocess.PIPE, text=True) as program:
            first = program.stderr.readline()
            change()
            messages = (first + program.stderr.read()).splitlines()[FILLERS:]
    rows = [tuple(line.split("\t")[2:]) for line in Path("out").read_text().splitlines()]
    return program.returncode, rows, [message.removeprefix("telemetry-sample: ") for message in messages]


van, old = Path("logs/van.tlog"), Path("logs/van-old.tlog")


def rename_and_create():
    van.rename(old)
    van.touch()


def copy_and_empty():
    shutil.copy(van, old)
    os.truncate(van, 0)


# These are the owner's examples.
for rotate in [rename_and_create, copy_and_empty]:
    van.write_bytes(frame(1, 17) * 1000)
    found = run_while(rotate, "--vehicle=17")
    assert found == (1, [], [f"van.tlog:0: {REPLACED}", "no records chosen for vehicle 17"]), found
    van.unlink()
    old.unlink()


def create_with_same_inode():
    """Makes files until one gets the removed log's inode, if this file system gives it out again."""
    inode = van.stat().st_ino
    van.unlink()
    for attempt in range(1000):
        new = Path(f"logs/new-{attempt}")
        new.write_bytes(frame(1, 17, b"new"))
        if new.stat().st_ino == inode:
            break
    new.rename(van)


# Only its time of creation tells this file from the one that was listed.
van.write_bytes(frame(1, 17, b"old"))
time.sleep(TICK)
found = run_while(create_with_same_inode)
assert found == (1, [("van.tlog:0", "new")], [f"van.tlog:0: {REPLACED}"]), found
van.unlink()

serials = count()


def new_frames(how_many):
    """Each is 20 bytes, and has a payload that no other has."""
    return b"".join(frame(1, 17, b"%06d" % next(serials)) for _ in range(how_many))


def rows_in(path):
    data = path.read_bytes()
    return [(f"{path.name}:{at}", data[at + 14 : at + 20].decode()) for at in range(0, len(data), 20)]


def grow(path):
    with path.open("ab") as file:
        file.write(new_frames(1))


def cut(path):
    path.write_bytes(path.read_bytes()[:-20])


def move_away_and_back(path):
    path.rename("away").rename(path)


def replace_with_longer(path):
    Path("new").write_bytes(path.read_bytes()[20:] + new_frames(2))
    Path("new").replace(path)


def remove_and_create(path):
    """The new file has the same size."""
    size = path.stat().st_size
    path.unlink()
    path.write_bytes(new_frames(size // 20))


def replace_with_link(path):
    path.unlink()
    path.symlink_to("elsewhere")


KEEPING = [grow, Path.touch, move_away_and_back]
REPLACING = [replace_with_longer, remove_and_create]
ENDINGS = {
    None: None,
    Path.unlink: "can't read the file: No such file or directory",
    replace_with_link: "not a regular file",
}

# Logs of a few sizes go through every series of up to three changes, and each ending.
series = [changes for size in range(4) for changes in product([*KEEPING, cut, *REPLACING], repeat=size)]
cases = {Path(f"logs/{number:04}.tlog"): case for number, case in enumerate(product([0, 1, 3], series, ENDINGS))}
for path, (frames, _, _) in cases.items():
    path.write_bytes(new_frames(frames))
listed = {path: rows_in(path) for path in cases}
time.sleep(TICK)


def change_all():
    for path, (_, changes, ending) in cases.items():
        for change in filter(None, [*changes, ending]):
            change(path)


code, rows, messages = run_while(change_all)

# Every record that was there at the start is printed, or else its log is reported. The exception
# is in README.md: a log that's cut short and then grows back.
printed, reported = set(rows), {message.split(":")[0] for message in messages}
lost = [path for path in cases if not printed.issuperset(listed[path]) and path.name not in reported]
lost = [path for path in lost if not {cut, grow} <= set(cases[path][1])]
assert not lost, f"{len(lost)} logs lost records in silence, such as {cases[lost[0]]}"

# No other log is reported, none is reported twice, and whatever now has its name is read.
expected_rows, expected_messages = [], []
for path, (frames, changes, ending) in cases.items():
    if ending:
        expected_messages.append(f"{path.name}:0: {ENDINGS[ending]}")
        continue
    expected_rows += rows_in(path)
    if set(changes) & set(REPLACING) or len(rows_in(path)) < frames:
        expected_messages.append(f"{path.name}:0: {REPLACED}")
assert (code, rows) == (1, expected_rows)
assert messages == expected_messages, sorted(set(messages) ^ set(expected_messages))[:5]
