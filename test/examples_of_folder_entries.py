#!/usr/bin/env python3
"""The owner's examples of which of a folder's entries are read, named or ignored, with the exact output."""
from helpers.examples import at, check, log, row

# Capitals don't stop a log from being read, and they come first in byte order.
check(
    {
        "a.tlog": log(at("01:00"), at("02:00")),
        "B.TLOG": log(at("02:00"), at("03:00"), vehicle=42),
        "c.Tlog": log(at("02:00"), vehicle=9),
        "a.tlog.1": log(at("04:00")),
        "2026-11/a.tlog": log(at("05:00")),
        "C.TLOG.gz": b"x",
        "Notes.txt": b"van 17 was serviced\n",
    },
    [
        row("01:00", "a.tlog:0", 0),
        row("02:00", "B.TLOG:0", 0, vehicle=42),
        row("02:00", "a.tlog:17", 1),
        row("02:00", "c.Tlog:0", 0, vehicle=9),
        row("03:00", "B.TLOG:17", 1, vehicle=42),
    ],
    [
        "2026-11: not read, since it's a subfolder",
        "C.TLOG.gz: not read, since its name doesn't end in .tlog",
        "a.tlog.1: not read, since its name doesn't end in .tlog",
    ],
)

# A subfolder with a log's name is reported as a log. One that only has .tlog. in its name gets one line.
check(
    {"a.tlog/x.tlog": log(at("02:00")), "b.tlog": log(at("01:10")), "c.tlog.d/x.tlog": log(at("02:30"))},
    [row("01:10", "b.tlog:0", 0)],
    ["c.tlog.d: not read, since it's a subfolder", "a.tlog:0: not a regular file"],
    code=1,
)

# The lines come even when the folder is refused.
check(
    {"van-17/a.tlog": log(at("01:00"))},
    [],
    ["van-17: not read, since it's a subfolder", "logs: The folder has no .tlog files"],
    code=2,
)
