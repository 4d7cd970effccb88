#!/usr/bin/env python3
"""The owner's examples of which frames jump ahead and which don't, with the exact output."""
from helpers.examples import FAR, at, check, log, row

# The first frame may jump, though there's no record before it.
check(
    {"a.tlog": log(at("01:10") + FAR, at("01:20"), at("02:00"), at("02:30"))},
    [row("01:20", "a.tlog:17", 1), row("02:00", "a.tlog:34", 2), row("02:30", "a.tlog:51", 3)],
    ["a.tlog:0: skipped a frame that jumps ahead in time (2091-10-23T16:57:35.552Z, vehicle 17)"],
    code=1,
)

# The next two may have the same time as the last record.
check(
    {"a.tlog": log(at("01:10"), at("01:20") + FAR, at("01:10"), at("01:10"), at("02:00"))},
    [
        row("01:10", "a.tlog:0", 0),
        row("01:10", "a.tlog:34", 2),
        row("01:10", "a.tlog:51", 3),
        row("02:00", "a.tlog:68", 4),
    ],
    ["a.tlog:17: skipped a frame that jumps ahead in time (2091-10-23T17:07:35.552Z, vehicle 17)"],
    code=1,
)

# It never reaches the sample, where it would push out the newest record.
second_is_far = log(at("01:10"), at("01:20") + FAR, at("02:00"), at("02:30"))
check(
    {"a.tlog": second_is_far},
    [row("02:30", "a.tlog:51", 3)],
    ["a.tlog:17: skipped a frame that jumps ahead in time (2091-10-23T17:07:35.552Z, vehicle 17)"],
    code=1,
    options="-n 1 --half-life 1s",
)

# The next two are judged in their turn, so one of them may jump as well.
check(
    {"a.tlog": log(at("01:10"), at("01:20") + 2 * FAR, at("02:00") + FAR, at("02:30"), at("06:30"))},
    [row("01:10", "a.tlog:0", 0), row("02:30", "a.tlog:51", 3), row("06:30", "a.tlog:68", 4)],
    [
        "a.tlog:17: skipped 2 damaged frames, starting with one that jumps ahead in time"
        " (2161-06-30T08:55:11.104Z, vehicle 17)"
    ],
    code=1,
)

# A frame doesn't jump if only one of the next two is earlier.
check(
    {"a.tlog": log(at("01:10"), at("02:00"), at("01:20"), at("02:00"), at("02:30"))},
    [
        row("01:10", "a.tlog:0", 0),
        row("02:00", "a.tlog:17", 1),
        row("02:00", "a.tlog:51", 3),
        row("02:30", "a.tlog:68", 4),
    ],
    ["a.tlog:34: skipped a frame that goes back in time (2022-02-16T01:20:00.000Z, vehicle 17)"],
    code=1,
)

# Nor does it if the clock was set back to before the last record.
check(
    {"a.tlog": log(at("02:00"), at("02:30"), at("01:10"), at("01:20"), at("06:30"))},
    [row("02:00", "a.tlog:0", 0), row("02:30", "a.tlog:17", 1), row("06:30", "a.tlog:68", 4)],
    [
        "a.tlog:34: skipped 2 damaged frames, starting with one that goes back in time"
        " (2022-02-16T01:10:00.000Z, vehicle 17)"
    ],
    code=1,
)

# A frame in the next file doesn't count as one of the two, and nor does one that runs past the end.
far_row = "2091-10-23T17:07:35.552Z\t17\ta.tlog:17\tn=1"
check(
    {"a.tlog": second_is_far[: 3 * 17], "b.tlog": log(at("02:30"), at("06:30"), vehicle=42)},
    [
        row("01:10", "a.tlog:0", 0),
        row("02:30", "b.tlog:0", 0, vehicle=42),
        row("06:30", "b.tlog:17", 1, vehicle=42),
        far_row,
    ],
    ["a.tlog:34: skipped a frame that goes back in time (2022-02-16T02:00:00.000Z, vehicle 17)"],
    code=1,
)
check(
    {"a.tlog": second_is_far[:-1]},
    [row("01:10", "a.tlog:0", 0), far_row],
    [
        "a.tlog:34: skipped a frame that goes back in time (2022-02-16T02:00:00.000Z, vehicle 17)",
        "a.tlog:51: a frame of length 15 runs past the 14 bytes left in the file",
    ],
    code=1,
)
