#!/usr/bin/env python3
"""Compares the built program with a plain parser and a plain sampler, on random and damaged logs."""
import os
import random
import re
import subprocess
from datetime import datetime, timedelta
from pathlib import Path

from decay import highest
from tlog import DAY, HOUR, MAX_TIME, OCTOBER_2026, SECOND, frame


def escaped(data):
    return "".join(
        "\\\\" if byte == 92 else chr(byte) if 32 <= byte < 127 else f"\\x{byte:02x}" for byte in data
    )


def split(data):
    """Returns the (offset, body) of each frame that fits, and the offset of whatever is left."""
    frames, at = [], 0
    while (end := at + 2 + int.from_bytes(data[at : at + 2], "little")) <= len(data):
        frames.append((at, data[at + 2 : end]))
        at = end
    return frames, at


def parse(data):
    """Returns the (time, offset, vehicle, payload) of each record, and each problem's offset."""
    frames, rest = split(data)
    times = [int.from_bytes(body[:8], "little") if len(body) >= 12 else None for _, body in frames]
    records, problems, was_good = [], [], True
    for number, (at, body) in enumerate(frames):
        time, last = times[number], records[-1][0] if records else 0
        next_two = [each for each in times[number + 1 : number + 3] if each is not None]
        is_good = time is not None and last <= time <= MAX_TIME
        if is_good and len(next_two) == 2 and max(next_two) < time and min(next_two) >= last:
            is_good = False
        if is_good:
            records.append((time, at, int.from_bytes(body[8:12], "little"), body[12:]))
        elif was_good:
            problems.append(at)
        was_good = is_good
    return records, problems + [rest] * (rest < len(data))


def line(time, name, offset, vehicle, payload):
    when = (datetime(1970, 1, 1) + timedelta(milliseconds=time)).isoformat(timespec="milliseconds")
    return f"{when}Z\t{vehicle}\t{escaped(name)}:{offset}\t{escaped(payload)}"


def random_log(rng):
    data, time = bytearray(), rng.choice([0, 20_000 * DAY, MAX_TIME - 100 * DAY])
    for _ in range(rng.choices([0, 1, 5, 40, 9000], weights=[2, 2, 10, 10, 1])[0]):
        time += rng.choice([0, 1, 1000, DAY])
        size = 65535 - 12 if rng.random() < 0.001 else rng.randrange(20)
        data += frame(time, rng.getrandbits(32), rng.randbytes(size))
    for _ in range(rng.choice([0, 0, 1, 3])):
        at = rng.randrange(len(data) + 1)
        removed, added = rng.choice(
            [(1, rng.randbytes(1)), (len(data), b""), (0, bytes(rng.randrange(40))), (3, b"")]
        )
        data[at : at + removed] = added
    return bytes(data)


def run(folder, *options):
    done = subprocess.run([os.environ["PROGRAM"], folder, *options], capture_output=True, text=True)
    places = re.findall(r"^telemetry-sample: (.*\.tlog:\d+): ", done.stderr, re.MULTILINE)
    assert len(places) == done.stderr.count("\n"), done.stderr
    return done.returncode, done.stdout.splitlines(), places


def write_logs(folder, logs):
    """Returns the records in the order that they should be read, and the problems' places."""
    os.mkdir(folder)
    records, places = [], []
    for name, data in sorted(logs.items()):
        with open(os.path.join(folder.encode(), name), "wb") as file:
            file.write(data)
        found, problems = parse(data)
        records += [(time, name, *rest) for time, *rest in found]
        places += [f"{escaped(name)}:{at}" for at in problems]
    return records, places


def outcome(sample, places):
    """Returns what `run` should. Equal times go by file and offset, which is the order read."""
    return 1 if places else 0, [line(*record) for record in sorted(sample)], places


HALF_LIVES = {"1s": SECOND, "1h": HOUR, "3650d": 3650 * DAY}

for case in range(150):
    rng, folder = random.Random(case), f"case-{case}"
    names = sorted(rng.sample([b"a.tlog", b"B.tlog", b"a\n.tlog", b"\xff.tlog"], rng.randint(1, 4)))
    records, places = write_logs(folder, {name: random_log(rng) for name in names})
    assert run(folder, "--size", "100000") == outcome(records, places), folder

    half_life, smaller = rng.choice(list(HALF_LIVES)), rng.randint(1, 10)
    for size in [smaller, smaller + 1]:
        expected = outcome(highest(records, size, HALF_LIVES[half_life], case), places)
        assert run(folder, f"--size={size}", f"--half-life={half_life}", f"--seed={case}") == expected, folder

# Those times are mostly far apart. Here each van's log takes several batches. An earlier log fills
# the sample, and is dated so that with a short half-life the landmark moves five seconds before the
# first van's log ends. So the sample has records that were held through the move, records that came
# after it, and older ones that were read later.
times = range(OCTOBER_2026, OCTOBER_2026 + 2055 * SECOND, 200)
logs = {b"van-%d.tlog" % van: b"".join(frame(time, van) for time in times) for van in range(3)}
for options, size, half_life, seed in [
    (["--size=300", "--half-life=1s"], 300, SECOND, 1),
    (["--size=5000", "--half-life=1500.9ms"], 5000, 1500, 2**32),
    ([], 20, 7 * DAY, 2**64 - 1),
]:
    early = max(0, OCTOBER_2026 + 2050 * SECOND - (1024 * size + 1) * half_life)
    records, _ = write_logs(f"close-{size}", {b"early.tlog": frame(early, 9) * size, **logs})
    expected = outcome(highest(records, size, half_life, seed), [])
    assert run(f"close-{size}", *options, f"--seed={seed}") == expected, options

# Stet takes the reader's word for which logs there are, so try many of them, and odd names.
names = [b".tlog", b".hidden.tlog", b"van.17.tlog", b"a.tlog.tlog", b"-a b.tlog", b"\xff" * 250 + b".tlog"]
names += [b"%d.tlog" % number for number in range(1500)]
records, places = write_logs("many", {name: frame(1, 7) + b"\0" for name in names})
for ignored in ["tlog", "atlog", "a.tlog.gz", "a.tlogs", "b.TLOG", "below/a.tlog"]:
    path = Path("many", ignored)
    path.parent.mkdir(exist_ok=True)
    path.write_bytes(frame(1, 7))
assert run("many", "--size", "100000") == outcome(records, places)
