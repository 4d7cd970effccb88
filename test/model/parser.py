"""A slow, plain parser, written from README.md. It shares no code with the reader that it checks."""
from collections import namedtuple
from enum import Enum

from helpers.tlog import MAX_TIME

Fault = Enum("Fault", "TOO_SHORT BAD_TIME BACKWARD JUMPS_AHEAD")

# A frame that fits in its file. If it's too short for a record, its time and vehicle are None.
Frame = namedtuple("Frame", "offset end time vehicle payload")

# These sort as rows are printed: by time, and then in the order that they're read.
Record = namedtuple("Record", "time file offset vehicle payload")

# The two kinds of problem: frames in a row that are skipped, and bytes that make no whole frame.
Skipped = namedtuple("Skipped", "file offset frames first_fault")
CutOff = namedtuple("CutOff", "file offset rest")


def number(data):
    return int.from_bytes(data, "little")


def split(data):
    """Returns the frames that fit, and the offset of whatever is left."""
    frames, at = [], 0
    while (end := at + 2 + number(data[at : at + 2])) <= len(data):
        body = data[at + 2 : end]
        time, vehicle = (number(body[:8]), number(body[8:12])) if len(body) >= 12 else (None, None)
        frames.append(Frame(at, end, time, vehicle, body[12:]))
        at = end
    return frames, at


def fault_of(time, last, next_two):
    """Takes the times of a frame, of the last record and of up to two frames after it."""
    if time is None:
        return Fault.TOO_SHORT
    if time > MAX_TIME:
        return Fault.BAD_TIME
    if time < last:
        return Fault.BACKWARD
    if len(next_two) == 2 and None not in next_two and max(next_two) < time and min(next_two) >= last:
        return Fault.JUMPS_AHEAD


def is_confirmed(time, ends_the_file, following):
    """Says whether a frame may be taken after one that's too short. `following` has the next frames' times."""
    return ends_the_file or (following != [] and following[0] is not None and time <= following[0] <= MAX_TIME)


def parse_log(name, data):
    """Returns the records and the problems."""
    frames, end = split(data)
    records, problems = [], []
    is_skipping = needs_confirming = False
    for position, frame in enumerate(frames):
        next_two = [each.time for each in frames[position + 1 : position + 3]]
        fault = fault_of(frame.time, records[-1].time if records else 0, next_two)
        if not fault and (not needs_confirming or is_confirmed(frame.time, frame.end == len(data), next_two)):
            records.append(Record(frame.time, name, frame.offset, frame.vehicle, frame.payload))
            is_skipping = needs_confirming = False
            continue
        if not is_skipping:
            problems.append(Skipped(name, frame.offset, [], fault))
        problems[-1].frames.append(frame)
        is_skipping = True
        needs_confirming |= fault is Fault.TOO_SHORT
    if end < len(data):
        problems.append(CutOff(name, end, data[end:]))
    return records, problems


def parse(logs):
    """Takes a dict of each log's contents, and returns all their records and problems in the order read."""
    records, problems = [], []
    for name, data in sorted(logs.items()):
        its_records, its_problems = parse_log(name, data)
        records += its_records
        problems += its_problems
    return records, problems
