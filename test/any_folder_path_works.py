#!/usr/bin/env python3
"""Checks that the folder that's read is the one that was named, whatever bytes its path has."""
import os

from helpers.program import run, write_files
from helpers.tlog import frame

# Stet writes the byte \xe9 in a path as U+10FEE9, and other programs write it as U+FFFD.
names = [b"caf\xe9", "café".encode(), "caf\U0010fee9".encode(), "caf\ufffd".encode(), b"\xff\xfe/logs"]
names += [b"\xff" * 255, b"a b\t\\x41"]

for vehicle, name in enumerate(names):
    write_files(os.fsdecode(name), {"a.tlog": frame(0, vehicle)})

for vehicle, name in enumerate(names):
    for path in [name, os.path.abspath(name)]:
        found = run(path)
        assert found == (0, [f"1970-01-01T00:00:00.000Z\t{vehicle}\ta.tlog:0\t"], []), (path, found)
