#!/usr/bin/env python3
"""Compares the built program with a plain parser and a plain sampler, on random and damaged logs."""
import os
import random
import re
import struct
import subprocess
from datetime import datetime, timedelta
from itertools import product
from pathlib import Path

from helpers.decay import highest
from helpers.tlog import DAY, HOUR, MAX_TIME, OCTOBER_2026, SECOND, frame

TOO_SHORT = "is too short to hold a record"


def escaped(data):
    return "".join(
        "\\\\" if byte == 92 else chr(byte) if 32 <= byte < 127 else f"\\x{byte:02x}" for byte in data
    )


def split(data):
    """Returns the (offset, body) of each frame that fits, and the offset of whatever is left."""
    frames, at = [], 0
    while (end := at + 2 + int.from_bytes(data[at : at + 2], "little")) <= len(data):
        frames.append((at, data[at + 2 : end]))
        at = end
    return frames, at


def damage(time, last, next_two):
    """Says what's wrong with a frame, if anything is. One that's too short has None for its time."""
    if time is None:
        return TOO_SHORT
    if time > MAX_TIME:
        return "is dated after the year 9999"
    if time < last:
        return "goes back in time"
    if len(next_two) == 2 and None not in next_two and max(next_two) < time and min(next_two) >= last:
        return "jumps ahead in time"


def is_confirmed(time, ends_the_file, following):
    """Says whether a frame may be taken after one that's too short. `following` has the next frames' times."""
    return ends_the_file or (following != [] and following[0] is not None and time <= following[0] <= MAX_TIME)


def skipped(faults):
    if len(faults) == 1:
        return f"skipped a frame that {faults[0]}"
    return f"skipped {len(faults)} damaged frames, starting with one that {faults[0]}"


def time_and_vehicle(body):
    """Returns the end of a report, from the frame at its offset. That frame fits in its file."""
    if len(body) < 12:
        return ""
    time, vehicle = struct.unpack_from("<QI", body)
    return f" ({when(time) if time <= MAX_TIME else f'{time} ms'}, vehicle {vehicle})"


def cut_off(rest):
    if len(rest) == 1:
        return "the file ends in the middle of a frame's length"
    left = "1 byte" if len(rest) == 3 else f"{len(rest) - 2:,} bytes"
    return f"a frame of length {int.from_bytes(rest[:2], 'little')} runs past the {left} left in the file"


def parse(data):
    """Returns the (time, offset, vehicle, payload) of each record, and the (offset, text) of each report."""
    frames, end = split(data)
    times = [int.from_bytes(body[:8], "little") if len(body) >= 12 else None for _, body in frames]
    records, runs, was_good = [], [], True
    for number, (at, body) in enumerate(frames):
        next_two = times[number + 1 : number + 3]
        fault = damage(times[number], records[-1][0] if records else 0, next_two)
        if not fault and not was_good and TOO_SHORT in runs[-1][1]:
            if not is_confirmed(times[number], at + 2 + len(body) == len(data), next_two):
                fault = "isn't confirmed"
        if not fault:
            records.append((times[number], at, int.from_bytes(body[8:12], "little"), body[12:]))
        elif was_good:
            runs.append((at, [fault]))
        else:
            runs[-1][1].append(fault)
        was_good = not fault
    body_at = dict(frames)
    problems = [(at, skipped(faults) + time_and_vehicle(body_at[at])) for at, faults in runs]
    if end < len(data):
        problems.append((end, cut_off(data[end:])))
    return records, problems


def when(time):
    return (datetime(1970, 1, 1) + timedelta(milliseconds=time)).isoformat(timespec="milliseconds") + "Z"


def line(time, name, offset, vehicle, payload):
    return f"{when(time)}\t{vehicle}\t{escaped(name)}:{offset}\t{escaped(payload)}"


def random_log(rng, vehicles=None):
    data, time = bytearray(), rng.choice([0, 20_000 * DAY, MAX_TIME - 100 * DAY])
    for _ in range(rng.choices([0, 1, 5, 40, 9000], weights=[2, 2, 10, 10, 1])[0]):
        time += rng.choice([0, 1, 1000, DAY])
        size = 65535 - 12 if rng.random() < 0.001 else rng.randrange(20)
        data += frame(time, rng.choice(vehicles) if vehicles else rng.getrandbits(32), rng.randbytes(size))
    for _ in range(rng.choice([0, 0, 1, 3])):
        at = rng.randrange(len(data) + 1)
        removed, added = rng.choice(
            [(1, rng.randbytes(1)), (len(data), b""), (0, bytes(rng.randrange(40))), (3, b"")]
        )
        data[at : at + removed] = added
    return bytes(data)


def run(folder, *options):
    done = subprocess.run([os.environ["PROGRAM"], folder, *options], capture_output=True, text=True)
    return done.returncode, done.stdout.splitlines(), done.stderr.splitlines()


def write_logs(folder, logs):
    """Returns the records in the order that they should be read, and the reports."""
    os.mkdir(folder)
    records, reports = [], []
    for name, data in sorted(logs.items()):
        with open(os.path.join(folder.encode(), name), "wb") as file:
            file.write(data)
        found, problems = parse(data)
        records += [(time, name, *rest) for time, *rest in found]
        reports += [f"telemetry-sample: {escaped(name)}:{at}: {text}" for at, text in problems]
    return records, reports


def outcome(sample, reports):
    """Returns what `run` should. Equal times go by file and offset, which is the order read."""
    return 1 if reports else 0, [line(*record) for record in sorted(sample)], reports


def chosen_outcome(records, reports, size, half_life, seed, named, start, end, per_vehicle):
    """Returns what `run` should with the options that choose. A time that isn't given is None."""

    def is_chosen(record):
        time, vehicle = record[0], record[3]
        return (not named or vehicle in named) and (start is None or time >= start) and (end is None or time < end)

    found = sorted({record[3] for record in records if is_chosen(record)})
    rows = []
    for group in [[vehicle] for vehicle in found] if per_vehicle else [found]:
        rows += sorted(highest(records, size, half_life, seed, lambda each: is_chosen(each) and each[3] in group))
    notes = [f"no records chosen for vehicle {vehicle}" for vehicle in sorted(set(named) - set(found))]
    if not named and (start, end) != (None, None) and not found:
        notes = ["no records chosen"]
    return 1 if reports else 0, [line(*row) for row in rows], reports + [f"telemetry-sample: {note}" for note in notes]


HALF_LIVES = {"1s": SECOND, "1h": HOUR, "3650d": 3650 * DAY}

for case in range(150):
    rng, folder = random.Random(case), f"case-{case}"
    names = sorted(rng.sample([b"a.tlog", b"B.tlog", b"a\n.tlog", b"\xff.tlog"], rng.randint(1, 4)))
    records, reports = write_logs(folder, {name: random_log(rng) for name in names})
    assert run(folder, "--size", "100000") == outcome(records, reports), folder

    half_life, smaller = rng.choice(list(HALF_LIVES)), rng.randint(1, 10)
    for size in [smaller, smaller + 1]:
        expected = outcome(highest(records, size, HALF_LIVES[half_life], case), reports)
        assert run(folder, f"--size={size}", f"--half-life={half_life}", f"--seed={case}") == expected, folder

# Try every combination of the options that choose, on logs that share a few vehicles. The times
# that are given are those of records, or a millisecond from them.
FLEET = [0, 9, 17, 100, 2**32 - 1]
for case in range(30):
    rng, folder = random.Random(case), f"fleet-{case}"
    records, reports = write_logs(folder, {name: random_log(rng, FLEET) for name in [b"9.tlog", b"17.tlog"]})
    edges = sorted({record[0] + step for record in records for step in [-1, 0, 1]} - {-1, MAX_TIME + 1} | {0, 1})
    for has_names, has_start, has_end, per_vehicle in product([False, True], repeat=4):
        size, half_life = rng.choice([1, 2, 5, 100_000]), rng.choice(list(HALF_LIVES))
        named = rng.choices([*FLEET, 8, 71], k=rng.randint(1, 4)) if has_names else []
        start, end = sorted(rng.sample(edges, 2))
        options = [f"--vehicle={vehicle}" for vehicle in named] + ["--per-vehicle"] * per_vehicle
        options += [f"--from={when(start)}"] * has_start + [f"--until={when(end)}"] * has_end
        options += [f"--size={size}", f"--half-life={half_life}", f"--seed={case}"]
        period = start if has_start else None, end if has_end else None
        expected = chosen_outcome(records, reports, size, HALF_LIVES[half_life], case, named, *period, per_vehicle)
        assert run(folder, *options) == expected, (folder, options)

# Those times are mostly far apart. Here each van's log takes several batches. An earlier log fills
# the sample, and is dated so that with a short half-life the landmark moves five seconds before the
# first van's log ends. So the sample has records that were held through the move, records that came
# after it, and older ones that were read later.
times = range(OCTOBER_2026, OCTOBER_2026 + 2055 * SECOND, 200)
logs = {b"van-%d.tlog" % van: b"".join(frame(time, van) for time in times) for van in range(3)}
for options, size, half_life, seed in [
    (["--size=300", "--half-life=1s"], 300, SECOND, 1),
    (["--size=5000", "--half-life=1500.9ms"], 5000, 1500, 2**32),
    ([], 20, 7 * DAY, 2**64 - 1),
]:
    early = max(0, OCTOBER_2026 + 2050 * SECOND - (1024 * size + 1) * half_life)
    records, _ = write_logs(f"close-{size}", {b"early.tlog": frame(early, 9) * size, **logs})
    expected = outcome(highest(records, size, half_life, seed), [])
    assert run(f"close-{size}", *options, f"--seed={seed}") == expected, options

# Random damage seldom comes close together, so try every short log of these frames. Each ends
# cleanly, or with a frame that has its time and vehicle but runs past the file. A frame's
# vehicle is its position, so that a report can't pass with a neighbor's.
kinds = [
    [frame(time, position) for time in [0, 1, 2, MAX_TIME, MAX_TIME + 1]] + [b"\x0b\0" + bytes(11)]
    for position in range(1, 6)
]
bodies = [b"".join(frames) for size in range(6) for frames in product(*kinds[:size])]
logs = [body + ending for body in bodies for ending in [b"", frame(1, 7, b"x")[:-1]]]
records, reports = write_logs("short", {b"%d.tlog" % number: log for number, log in enumerate(logs)})
assert run("short", "--size", "100000") == outcome(records, reports)

# Stet takes the reader's word for which logs there are, so try many of them, and odd names.
names = [b".tlog", b".hidden.tlog", b"van.17.tlog", b"a.tlog.tlog", b"-a b.tlog", b"\xff" * 250 + b".tlog"]
names += [b"%d.tlog" % number for number in range(1500)]
records, reports = write_logs("many", {name: frame(1, 7) + b"\0" for name in names})
for ignored in ["tlog", "atlog", "a.tlogs"]:
    Path("many", ignored).write_bytes(frame(1, 7))
assert run("many", "--size", "100000") == outcome(records, reports)


def make_file(path):
    with open(path, "wb") as file:
        file.write(frame(1, 7))


def make_subfolder(path):
    os.mkdir(path)
    make_file(path + b"/a.tlog")


def make_link(path):
    os.symlink(".", path)


# Every name of up to three of these pieces is tried as each kind of entry, and then in a mixture.
pieces = [b".", b"a", b"Z", b"\xff\n", b"tlog", b".tlog", b".TLOG", b".tLoG", b".tlo", b".1"]
names = sorted({b"".join(parts) for size in [1, 2, 3] for parts in product(pieces, repeat=size)} - {b".", b".."})
makers = [make_file, make_subfolder, make_link, os.mkfifo]
for case, allowed in enumerate([*([maker] for maker in makers), makers]):
    rng, folder = random.Random(case), b"names-%d" % case
    os.mkdir(folder)
    records, reports, unread = [], [], []
    for name in names:
        make, start = rng.choice(allowed), f"telemetry-sample: {escaped(name)}"
        make(os.path.join(folder, name))
        if re.search(rb"(?i)\.tlog\Z", name):
            if make is make_file:
                records.append((1, name, 0, 7, b""))
            else:
                reports.append(f"{start}:0: not a regular file")
        elif make is make_subfolder:
            unread.append(f"{start}: not read, since it's a subfolder")
        elif re.search(rb"(?i)\.tlog\.", name):
            unread.append(f"{start}: not read, since its name doesn't end in .tlog")
    code, rows, _ = outcome(records, reports)
    assert run(folder, "--size", "100000") == (code, rows, unread + reports), folder
