#!/usr/bin/env python3
"""The owner's examples of which rows are drawn and how they're written, with the exact output."""
from helpers.examples import at, check, log, row, times
from helpers.tlog import MINUTE, frame

# A payload is escaped, and may be empty. So may a log.
check(
    {"a.tlog": frame(at("01:10"), 17, b"a\tb\nc\0\x1b\x7f\\ ~") + frame(at("01:20"), 17), "b.tlog": b""},
    [
        "2022-02-16T01:10:00.000Z\t17\ta.tlog:0\t" + r"a\x09b\x0ac\x00\x1b\x7f\\ ~",
        "2022-02-16T01:20:00.000Z\t17\ta.tlog:25\t",
    ],
)

# A copy of a log counts twice.
original = log(*times("01:10 01:20 02:00"))
check(
    {"a.tlog": original, "copy.tlog": original},
    [
        row("01:20", "a.tlog:17", 1),
        row("01:20", "copy.tlog:17", 1),
        row("02:00", "a.tlog:34", 2),
        row("02:00", "copy.tlog:34", 2),
    ],
    options="-n 4 --half-life 1s",
)

# With the default size and half-life, a seed gives just this sample of 40 records over three weeks.
minutes = {
    17: [70, 1726, 3406, 5088, 6760, 8438, 10118, 11792, 13470, 15150]
    + [16830, 18504, 20182, 21862, 23542, 25214, 26894, 28574, 30248, 31926],
    42: [888, 2566, 4246, 5920, 7598, 9278, 10958, 12632, 14310, 15990]
    + [17664, 19342, 21022, 22702, 24376, 26054, 27734, 29414, 31086, 32766],
}
check(
    {
        f"van-{van}.tlog": b"".join(
            frame(at("00:00") + minute * MINUTE, van, b"n=%02d" % number) for number, minute in enumerate(minutes[van])
        )
        for van in minutes
    },
    [
        "2022-02-19T12:48:00.000Z\t17\tvan-17.tlog:54\tn=03",
        "2022-02-20T16:40:00.000Z\t17\tvan-17.tlog:72\tn=04",
        "2022-02-23T00:38:00.000Z\t17\tvan-17.tlog:108\tn=06",
        "2022-02-25T08:30:00.000Z\t17\tvan-17.tlog:144\tn=08",
        "2022-02-26T12:30:00.000Z\t17\tvan-17.tlog:162\tn=09",
        "2022-02-27T02:30:00.000Z\t42\tvan-42.tlog:162\tn=09",
        "2022-02-27T16:30:00.000Z\t17\tvan-17.tlog:180\tn=10",
        "2022-03-02T00:22:00.000Z\t17\tvan-17.tlog:216\tn=12",
        "2022-03-02T14:22:00.000Z\t42\tvan-42.tlog:216\tn=12",
        "2022-03-03T04:22:00.000Z\t17\tvan-17.tlog:234\tn=13",
        "2022-03-03T18:22:00.000Z\t42\tvan-42.tlog:234\tn=13",
        "2022-03-04T08:22:00.000Z\t17\tvan-17.tlog:252\tn=14",
        "2022-03-06T02:14:00.000Z\t42\tvan-42.tlog:270\tn=15",
        "2022-03-06T16:14:00.000Z\t17\tvan-17.tlog:288\tn=16",
        "2022-03-07T20:14:00.000Z\t17\tvan-17.tlog:306\tn=17",
        "2022-03-08T10:14:00.000Z\t42\tvan-42.tlog:306\tn=17",
        "2022-03-09T00:08:00.000Z\t17\tvan-17.tlog:324\tn=18",
        "2022-03-09T14:06:00.000Z\t42\tvan-42.tlog:324\tn=18",
        "2022-03-10T04:06:00.000Z\t17\tvan-17.tlog:342\tn=19",
        "2022-03-10T18:06:00.000Z\t42\tvan-42.tlog:342\tn=19",
    ],
    options="--seed 2",
)
