#!/usr/bin/env python3
"""Changes logs during a run. None may be lost in silence, or trip the checks on the reader's answers."""
import os
import shutil
import subprocess
import time
from itertools import count, product
from pathlib import Path

from helpers.program import PROGRAM, outcome_of, write_files
from helpers.tlog import MAX_TIME, frame

REPLACED = "the file was replaced or cut short after the run began"
TICK = 0.05  # Files that are made this many seconds apart have different times of creation.
PAIRS = 50_000
PAIR_SIZE = 28

logs = Path("logs")
first_log, van, old_van = logs / "0.tlog", logs / "van.tlog", logs / "van-old.tlog"


# A test begins with one of the next two. Each starts a new folder with files that cause enough
# messages to fill a pipe, so that the program has to wait. Each returns their rows and messages.
def pause_before_any_log():
    """Unlike reports of damage, these messages leave the exit code alone."""
    names = [f"filler.tlog.{number:0240}" for number in range(2000)]
    shutil.rmtree(logs, ignore_errors=True)
    write_files(logs, dict.fromkeys(names, b""))
    return [], [f"{name}: not read, since its name doesn't end in .tlog" for name in names]


def pause_early_in_first_log():
    """Each of its records is followed by a damaged frame."""
    shutil.rmtree(logs, ignore_errors=True)
    write_files(logs, {first_log.name: (frame(1, 7) + frame(MAX_TIME + 1, 7)) * PAIRS})
    offsets = range(0, PAIRS * PAIR_SIZE, PAIR_SIZE)
    skipped = f"skipped a frame that is dated after the year 9999 ({MAX_TIME + 1} ms, vehicle 7)"
    return [(f"0.tlog:{at}", "") for at in offsets], [f"0.tlog:{at + 14}: {skipped}" for at in offsets]


def run_while(change, *options):
    """Calls `change` during the pause. Of each row in the outcome, it gives the place and the payload."""
    with open("out", "wb") as out:
        command = [PROGRAM, logs, "--size=100000", *options]
        with subprocess.Popen(command, stdout=out, stderr=subprocess.PIPE) as program:
            stderr = program.stderr.readline()
            change()
            stderr += program.stderr.read()
    found = outcome_of(program.returncode, Path("out").read_bytes(), stderr)
    return found._replace(rows=[tuple(row.split("\t")[2:]) for row in found.rows])


serials = count()


def new_frames(how_many):
    """Each is 20 bytes, and has a payload that no other has."""
    return b"".join(frame(1, 17, b"%06d" % next(serials)) for _ in range(how_many))


def rows_in(path):
    """Takes a log that `new_frames` wrote."""
    data = path.read_bytes()
    return [(f"{path.name}:{at}", data[at + 14 : at + 20].decode()) for at in range(0, len(data), 20)]


def grow(path):
    with path.open("ab") as file:
        file.write(new_frames(1))


def cut(path):
    path.write_bytes(path.read_bytes()[:-20])


def move_away_and_back(path):
    path.rename("away").rename(path)


def replace_with_longer(path):
    Path("new").write_bytes(path.read_bytes()[20:] + new_frames(2))
    Path("new").replace(path)


def remove_and_create(path):
    """The new file has the same size."""
    size = path.stat().st_size
    path.unlink()
    path.write_bytes(new_frames(size // 20))


def replace_with_link(path):
    path.unlink()
    path.symlink_to("elsewhere")


KEEPING = [grow, Path.touch, move_away_and_back]
REPLACING = [replace_with_longer, remove_and_create]
ENDINGS = {
    None: None,
    Path.unlink: "can't read the file: No such file or directory",
    replace_with_link: "not a regular file",
}


def test_what_is_added_to_an_open_log_is_not_read():
    rows, messages = pause_early_in_first_log()
    van.write_bytes(new_frames(1))
    assert run_while(lambda: grow(first_log)) == (1, rows + rows_in(van), messages)


def test_an_open_log_that_shrinks_is_reported():
    """It's cut between two frames, inside a length, and inside a record."""
    kept = PAIRS - 10
    shrank = f"0.tlog:{kept * PAIR_SIZE}: the file got shorter while it was being read"
    for extra in [0, 1, 13]:
        rows, messages = pause_early_in_first_log()
        van.write_bytes(new_frames(1))
        found = run_while(lambda: os.truncate(first_log, kept * PAIR_SIZE + extra))
        assert found == (1, rows[:kept] + rows_in(van), messages[:kept] + [shrank]), extra


def test_the_owners_examples_of_rotation():
    def rename_and_create():
        van.rename(old_van)
        van.touch()

    def copy_and_empty():
        shutil.copy(van, old_van)
        os.truncate(van, 0)

    for rotate in [rename_and_create, copy_and_empty]:
        _, messages = pause_before_any_log()
        van.write_bytes(new_frames(1000))
        messages += [f"van.tlog:0: {REPLACED}", "no records chosen for vehicle 17"]
        assert run_while(rotate, "--vehicle=17") == (1, [], messages), rotate.__name__


def test_a_new_log_with_the_old_inode_is_reported():
    """Only its time of creation tells this file from the one that was listed."""

    def create_with_same_inode():
        """Makes files until one gets the removed log's inode, if this file system gives it out again."""
        inode = van.stat().st_ino
        van.unlink()
        for attempt in range(1000):
            new = logs / f"new-{attempt}"
            new.write_bytes(frame(1, 17, b"new"))
            if new.stat().st_ino == inode:
                break
        new.rename(van)

    _, messages = pause_before_any_log()
    van.write_bytes(frame(1, 17, b"old"))
    time.sleep(TICK)
    assert run_while(create_with_same_inode) == (1, [("van.tlog:0", "new")], messages + [f"van.tlog:0: {REPLACED}"])


def test_every_series_of_changes_before_a_logs_turn(pause):
    """Logs of a few sizes go through every series of up to three changes, and each ending."""
    expected_rows, expected_messages = pause()
    series = [changes for size in range(4) for changes in product([*KEEPING, cut, *REPLACING], repeat=size)]
    cases = {logs / f"{number:04}.tlog": case for number, case in enumerate(product([0, 1, 3], series, ENDINGS))}
    for path, (frames, _, _) in cases.items():
        path.write_bytes(new_frames(frames))
    listed = {path: rows_in(path) for path in cases}
    time.sleep(TICK)

    def change_all():
        for path, (_, changes, ending) in cases.items():
            for change in filter(None, [*changes, ending]):
                change(path)

    code, rows, messages = run_while(change_all)

    # Every record that was there at the start is printed, or else its log is reported. The exception
    # is in README.md: a log that's cut short and then grows back.
    printed, reported = set(rows), {message.split(":")[0] for message in messages}
    lost = [path for path in cases if not printed.issuperset(listed[path]) and path.name not in reported]
    lost = [path for path in lost if not {cut, grow} <= set(cases[path][1])]
    assert not lost, f"{len(lost)} logs lost records in silence, such as {cases[lost[0]]}"

    # No other log is reported, none is reported twice, and whatever now has its name is read.
    for path, (frames, changes, ending) in cases.items():
        if ending:
            expected_messages.append(f"{path.name}:0: {ENDINGS[ending]}")
            continue
        expected_rows += rows_in(path)
        if set(changes) & set(REPLACING) or len(rows_in(path)) < frames:
            expected_messages.append(f"{path.name}:0: {REPLACED}")
    assert (code, rows) == (1, expected_rows)
    assert messages == expected_messages, sorted(set(messages) ^ set(expected_messages))[:5]


test_what_is_added_to_an_open_log_is_not_read()
test_an_open_log_that_shrinks_is_reported()
test_the_owners_examples_of_rotation()
test_a_new_log_with_the_old_inode_is_reported()
test_every_series_of_changes_before_a_logs_turn(pause_before_any_log)
test_every_series_of_changes_before_a_logs_turn(pause_early_in_first_log)
