#!/usr/bin/env python3
"""The owner's examples of choosing records and of a sample for each vehicle, with the exact output."""
from helpers.examples import FAR, at, check, log, row, times

# A record has the luck that it would have had if every record were chosen.
ten_times = [*times("01:10 01:20 02:00 02:30 06:30 06:40 10:40 12:00"), at("00:40", day=17), at("01:50", day=17)]
check(
    {"a.tlog": log(*zip(ten_times, [42, 17] * 5))},
    [row("02:30", "a.tlog:51", 3), row("06:40", "a.tlog:85", 5)],
    options="--vehicle 17 -n 2 --seed 7",
)

# A record at the time of --from is chosen, and one at the time of --until isn't.
check(
    {"a.tlog": log(*times("01:10 01:20 06:30 06:30:00.001 06:40")), "b.tlog": log(at("02:00"), vehicle=42)},
    [row("01:20", "a.tlog:17", 1), row("02:00", "b.tlog:0", 0, vehicle=42), row("06:30", "a.tlog:34", 2)],
    options="--from 2022-02-16T01:20Z --until 2022-02-16T06:30:00.001Z",
)

# A vehicle's sample is from all the files, and one whose clock is ahead pushes out no other's rows.
check(
    {
        "a.tlog": log((at("01:10"), 100), at("02:00"), at("06:30"), at("00:40", day=17)),
        "b.tlog": log((at("01:20"), 9), at("10:40")),
        "c.tlog": log(at("01:10") + FAR, at("01:20") + FAR, at("02:00") + FAR, vehicle=42),
    },
    [
        row("01:20", "b.tlog:0", 0, vehicle=9),
        row("10:40", "b.tlog:17", 1),
        row("00:40", "a.tlog:51", 3, day=17),
        "2091-10-23T17:07:35.552Z\t42\tc.tlog:17\tn=1",
        "2091-10-23T17:47:35.552Z\t42\tc.tlog:34\tn=2",
        row("01:10", "a.tlog:0", 0, vehicle=100),
    ],
    options="--per-vehicle -n 2 --half-life 1s",
)

# A frame goes back in time, though the record that it's earlier than isn't chosen.
six_times = [*times("01:10 01:20 10:40 02:00 12:00"), at("00:40", day=17)]
check(
    {"a.tlog": log(*zip(six_times, [17, 17, 42, 17, 42, 17]))},
    [row("01:10", "a.tlog:0", 0), row("01:20", "a.tlog:17", 1)],
    ["a.tlog:51: skipped a frame that goes back in time (2022-02-16T02:00:00.000Z, vehicle 17)"],
    code=1,
    options="--per-vehicle --vehicle 17 --until 2022-02-16T06:30:00Z",
)

# Vehicles are chosen by number and not by file name, and one with no chosen record is named.
six_times = [*times("01:10 01:20 02:00 02:30 12:00"), at("00:40", day=17)]
check(
    {
        "van-17.tlog": log(*zip(six_times, [42, 0, 42, 42, 17, 42])),
        "van-42.tlog": log(at("10:40"), (at("01:10") + FAR, 0)),
    },
    [
        row("01:20", "van-17.tlog:17", 1, vehicle=0),
        row("02:00", "van-17.tlog:34", 2, vehicle=42),
        row("02:30", "van-17.tlog:51", 3, vehicle=42),
    ],
    ["no records chosen for vehicle 71"],
    options="--vehicle 42 --vehicle 71 --vehicle 0 --vehicle 42 --until 2022-02-17 -n 3 --half-life 1s",
)

check(
    {"a.tlog": log(at("01:10"), at("01:20"))},
    [],
    ["no records chosen"],
    options="--per-vehicle --from 2022-02-16T01:20:00.001Z",
)

# With no records at all, there's a line only if a time or a vehicle was given.
check({"a.tlog": b""}, [], options="--per-vehicle")
check({"a.tlog": b""}, [], ["no records chosen"], options="--until 1970-01-01")
