#!/usr/bin/env python3
"""The owner's examples of how the command line is read, with the exact output."""
from helpers.examples import at, check, log, row, times

# Only the last --size and --half-life are checked, and a size may have a sign.
check(
    {"a.tlog": log(*times("01:10 01:20 02:00 02:30"))},
    [row("02:00", "a.tlog:34", 2), row("02:30", "a.tlog:51", 3)],
    options="-n 0 --half-life 999ms --size=+2 --half-life 1s",
)

check(
    {"a.tlog": log(at("01:10"))},
    [],
    ["--half-life: has to be from 1s to 3650d (see --help)"],
    code=2,
    options="--half-life 3650d1ms",
)

# After --, a folder that's named like an option isn't a second use of it.
check(
    {"a.tlog": log(at("01:10"), at("01:20"))},
    [row("01:20", "a.tlog:17", 1)],
    options="--from 2022-02-16T01:20Z --",
    folder="--from",
)
