#!/usr/bin/env python3
"""Compares the built program with a plain reading of the format, on random and damaged logs."""
import os
import random
import re
import subprocess
from datetime import datetime, timedelta

from tlog import DAY, MAX_TIME, frame


def escaped(data):
    return "".join(
        "\\\\" if byte == 92 else chr(byte) if 32 <= byte < 127 else f"\\x{byte:02x}" for byte in data
    )


def parse(data):
    """Returns the (time, offset, vehicle, payload) of each record, and each problem's offset."""
    records, problems, at, was_good = [], [], 0, True
    while at < len(data):
        end = at + 2 + int.from_bytes(data[at : at + 2], "little")
        if end > len(data):
            return records, problems + [at]
        body = data[at + 2 : end]
        time = int.from_bytes(body[:8], "little")
        is_good = len(body) >= 12 and (records[-1][0] if records else 0) <= time <= MAX_TIME
        if is_good:
            records.append((time, at, int.from_bytes(body[8:12], "little"), body[12:]))
        elif was_good:
            problems.append(at)
        at, was_good = end, is_good
    return records, problems


def line(time, name, offset, vehicle, payload):
    when = (datetime(1970, 1, 1) + timedelta(milliseconds=time)).isoformat(timespec="milliseconds")
    return f"{when}Z\t{vehicle}\t{escaped(name)}:{offset}\t{escaped(payload)}"


def random_log(rng):
    data, time = bytearray(), rng.choice([0, 20_000 * DAY, MAX_TIME - 100 * DAY])
    for _ in range(rng.choices([0, 1, 5, 40, 9000], weights=[2, 2, 10, 10, 1])[0]):
        time += rng.choice([0, 1, 1000, DAY])
        size = 65535 - 12 if rng.random() < 0.001 else rng.randrange(20)
        data += frame(time, rng.getrandbits(32), rng.randbytes(size))
    for _ in range(rng.choice([0, 0, 1, 3])):
        at = rng.randrange(len(data) + 1)
        removed, added = rng.choice(
            [(1, rng.randbytes(1)), (len(data), b""), (0, bytes(rng.randrange(40))), (3, b"")]
        )
        data[at : at + removed] = added
    return bytes(data)


def run(folder, *options):
    done = subprocess.run([os.environ["PROGRAM"], folder, *options], capture_output=True, text=True)
    places = re.findall(r"^telemetry-sample: (.*\.tlog:\d+): ", done.stderr, re.MULTILINE)
    assert len(places) == done.stderr.count("\n"), done.stderr
    return done.returncode, done.stdout.splitlines(), places


for case in range(150):
    rng, folder = random.Random(case), f"case-{case}"
    os.mkdir(folder)
    records, places = [], []
    for name in sorted(rng.sample([b"a.tlog", b"B.tlog", b"a\n.tlog", b"\xff.tlog"], rng.randint(1, 4))):
        data = random_log(rng)
        with open(os.path.join(folder.encode(), name), "wb") as file:
            file.write(data)
        found, problems = parse(data)
        records += [(time, name, *rest) for time, *rest in found]
        places += [f"{escaped(name)}:{at}" for at in problems]
    lines, code = [line(*record) for record in sorted(records)], 1 if places else 0
    assert run(folder, "--size", "100000") == (code, lines, places), folder

    # A smaller sample is some of the same lines, in the same order. With the same seed the
    # priorities are the same, so it's also part of a sample that's one larger.
    options = ["--seed", str(case), "--half-life", rng.choice(["1s", "1h", "3650d"])]
    size = rng.randint(1, 10)
    small, larger = (run(folder, "--size", str(n), *options) for n in [size, size + 1])
    chosen = set(small[1])
    assert small == (code, [each for each in lines if each in chosen], places), folder
    assert len(chosen) == min(size, len(lines)) and chosen <= set(larger[1]), folder
