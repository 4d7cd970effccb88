"""Writes the logs in this folder, and so shows what's in them. Run it after a change."""
import random
import sys
from pathlib import Path

here = Path(__file__).parent
sys.path.append(str(here.parent / "test"))
from helpers.tlog import HOUR, MAX_TIME, OCTOBER_2026, frame


def van_log(vehicle):
    """Returns 90 days of readings, two a day."""
    rng, log = random.Random(vehicle), b""
    for half_day in range(180):
        speed = rng.randrange(110)
        reading = b"speed=%d rpm=%d coolant=%d" % (speed, 800 + 22 * speed, rng.randrange(80, 99))
        log += frame(OCTOBER_2026 + half_day * 12 * HOUR + rng.randrange(12 * HOUR), vehicle, reading)
    return log


def flipped(log, offset, bit):
    return log[:offset] + bytes([log[offset] ^ bit]) + log[offset + 1 :]


logs = {
    "fleet/van-17.tlog": van_log(17),
    "fleet/van-42.tlog": van_log(42),
    "flipped/van-17.tlog": flipped(van_log(17), 7, 2),  # Its first time is in 2096.
    "clean/a.tlog": frame(1000, 1, b"start") + frame(3000, 1) + frame(3000, 1, b"stop"),
    "clean/b.tlog": b"",
    "clean/c.tlog": frame(2000, 0xFFFFFFFF, b"\0\xff\x1b\\\n") + frame(MAX_TIME, 2, b"last"),
    "with_backup/a.tlog": frame(1000, 1),
    "with_backup/a.tlog.bak": frame(1, 3, b"not a log"),
    "damaged/a.tlog": frame(1000, 1) + frame(2000, 1, b"cut off")[:-1],
    "damaged/b.tlog": frame(3000, 2) + b"\x0c",
    "damaged/c.tlog": frame(MAX_TIME + 1, 3) + frame(4000, 3) + b"\x0b\0" + bytes(11 + 4) + frame(5000, 3),
    "backward/a.tlog": b"".join(frame(time, 1) for time in [50, 10, 20, 50, 60, 59, 30, 40, 60]),
    "backward/b.tlog": frame(5, 2),
    "no_logs/notes.txt": b"This isn't a log.\n",
}

for name, contents in logs.items():
    (here / name).parent.mkdir(exist_ok=True)
    (here / name).write_bytes(contents)
