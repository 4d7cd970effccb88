#!/usr/bin/env python3
"""Compares the built program with the slow parser and sampler in model/, on random and damaged logs."""
import os
import random
import re
from itertools import product

from helpers.program import run, write_files
from helpers.random_logs import random_log
from helpers.tlog import DAY, HOUR, MAX_TIME, OCTOBER_2026, SECOND, frame
from model.output import escaped, expected, record_line, time_text
from model.parser import Record, parse
from model.sampler import Choice, misses, sample

HALF_LIVES = {"1s": SECOND, "1h": HOUR, "3650d": 3650 * DAY}
ROOM_FOR_ALL = "--size=100000"


def write_and_parse(folder, logs):
    write_files(folder, logs)
    return parse(logs)


def test_random_logs():
    for case in range(150):
        rng, folder = random.Random(case), f"case-{case}"
        names = sorted(rng.sample([b"a.tlog", b"B.tlog", b"a\n.tlog", b"\xff.tlog"], rng.randint(1, 4)))
        records, problems = write_and_parse(folder, {name: random_log(rng) for name in names})
        assert run(folder, ROOM_FOR_ALL) == expected(sorted(records), problems), folder

        half_life, smaller = rng.choice(list(HALF_LIVES)), rng.randint(1, 10)
        for size in [smaller, smaller + 1]:
            found = run(folder, f"--size={size}", f"--half-life={half_life}", f"--seed={case}")
            assert found == expected(sample(records, size, HALF_LIVES[half_life], case), problems), folder


def test_every_combination_of_the_options_that_choose():
    """The logs share a few vehicles. The times that are given are those of records, or a millisecond off."""
    fleet = [0, 9, 17, 100, 2**32 - 1]
    for case in range(30):
        rng, folder = random.Random(case), f"fleet-{case}"
        logs = {name: random_log(rng, fleet) for name in [b"9.tlog", b"17.tlog"]}
        records, problems = write_and_parse(folder, logs)
        near = {record.time + step for record in records for step in [-1, 0, 1]}
        edges = sorted(near - {-1, MAX_TIME + 1} | {0, 1})
        for has_names, has_start, has_end, is_per_vehicle in product([False, True], repeat=4):
            size, half_life = rng.choice([1, 2, 5, 100_000]), rng.choice(list(HALF_LIVES))
            named = rng.choices([*fleet, 8, 71], k=rng.randint(1, 4)) if has_names else []
            start, end = sorted(rng.sample(edges, 2))
            options = [f"--vehicle={vehicle}" for vehicle in named] + ["--per-vehicle"] * is_per_vehicle
            options += [f"--from={time_text(start)}"] * has_start + [f"--until={time_text(end)}"] * has_end
            options += [f"--size={size}", f"--half-life={half_life}", f"--seed={case}"]
            choice = Choice(named, start if has_start else None, end if has_end else None, is_per_vehicle)
            rows = sample(records, size, HALF_LIVES[half_life], case, choice)
            assert run(folder, *options) == expected(rows, problems, misses(records, choice)), (folder, options)


def test_close_times_across_a_move_of_the_landmark():
    """Random logs' times are mostly far apart. Here they're close, and each van's log takes several batches.

    An earlier log fills the sample, and is dated so that with a short half-life the landmark moves five
    seconds before the first van's log ends. So the sample has records that were held through the move,
    records that came after it, and older ones that were read later.
    """
    times = range(OCTOBER_2026, OCTOBER_2026 + 2055 * SECOND, 200)
    logs = {b"van-%d.tlog" % van: b"".join(frame(time, van) for time in times) for van in range(3)}
    for options, size, half_life, seed in [
        (["--size=300", "--half-life=1s"], 300, SECOND, 1),
        (["--size=5000", "--half-life=1500.9ms"], 5000, 1500, 2**32),
        ([], 20, 7 * DAY, 2**64 - 1),
    ]:
        folder, early = f"close-{size}", max(0, OCTOBER_2026 + 2050 * SECOND - (1024 * size + 1) * half_life)
        records, _ = write_and_parse(folder, {b"early.tlog": frame(early, 9) * size, **logs})
        assert run(folder, *options, f"--seed={seed}") == expected(sample(records, size, half_life, seed), []), options


def test_every_short_log():
    """Random damage seldom comes close together, so this tries every short log of a few kinds of frame.

    Each ends cleanly, or with a frame that has its time and vehicle but runs past the file. A frame's
    vehicle is its position, so that a report can't pass with a neighbor's.
    """
    kinds = [
        [frame(time, position) for time in [0, 1, 2, MAX_TIME, MAX_TIME + 1]] + [b"\x0b\0" + bytes(11)]
        for position in range(1, 6)
    ]
    bodies = [b"".join(frames) for size in range(6) for frames in product(*kinds[:size])]
    logs = [body + ending for body in bodies for ending in [b"", frame(1, 7, b"x")[:-1]]]
    records, problems = write_and_parse("short", {b"%d.tlog" % number: log for number, log in enumerate(logs)})
    assert run("short", ROOM_FOR_ALL) == expected(sorted(records), problems)


def test_many_logs_and_odd_names():
    """Stet takes the reader's word for which logs there are."""
    names = [b".tlog", b".hidden.tlog", b"van.17.tlog", b"a.tlog.tlog", b"-a b.tlog", b"\xff" * 250 + b".tlog"]
    names += [b"%d.tlog" % number for number in range(1500)]
    records, problems = write_and_parse("many", dict.fromkeys(names, frame(1, 7) + b"\0"))
    write_files("many", dict.fromkeys(["tlog", "atlog", "a.tlogs"], frame(1, 7)))
    assert run("many", ROOM_FOR_ALL) == expected(sorted(records), problems)


def make_file(path):
    with open(path, "wb") as file:
        file.write(frame(1, 7))


def make_subfolder(path):
    os.mkdir(path)
    make_file(path + b"/a.tlog")


def make_link_to_folder(path):
    os.symlink(".", path)


def test_every_short_name_as_each_kind_of_entry():
    """Every name of up to three of these pieces is tried as each kind, and then in a mixture."""
    pieces = [b".", b"a", b"Z", b"\xff\n", b"tlog", b".tlog", b".TLOG", b".tLoG", b".tlo", b".1"]
    names = sorted({b"".join(parts) for size in [1, 2, 3] for parts in product(pieces, repeat=size)} - {b".", b".."})
    makers = [make_file, make_subfolder, make_link_to_folder, os.mkfifo]
    for case, allowed in enumerate([*([maker] for maker in makers), makers]):
        rng, folder = random.Random(case), b"names-%d" % case
        os.mkdir(folder)
        rows, reports, unread = [], [], []
        for name in names:
            make = rng.choice(allowed)
            make(os.path.join(folder, name))
            if re.search(rb"(?i)\.tlog\Z", name):
                if make is make_file:
                    rows.append(record_line(Record(time=1, file=name, offset=0, vehicle=7, payload=b"")))
                else:
                    reports.append(f"{escaped(name)}:0: not a regular file")
            elif make is make_subfolder:
                unread.append(f"{escaped(name)}: not read, since it's a subfolder")
            elif re.search(rb"(?i)\.tlog\.", name):
                unread.append(f"{escaped(name)}: not read, since its name doesn't end in .tlog")
        assert run(folder, ROOM_FOR_ALL) == (1 if reports else 0, rows, unread + reports), folder


test_random_logs()
test_every_combination_of_the_options_that_choose()
test_close_times_across_a_move_of_the_landmark()
test_every_short_log()
test_many_logs_and_odd_names()
test_every_short_name_as_each_kind_of_entry()
