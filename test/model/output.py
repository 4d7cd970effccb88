"""What the program should print, for what the slow parser and sampler find."""
from datetime import datetime, timedelta

from helpers.tlog import MAX_TIME
from model.parser import CutOff, Fault

FAULTS = {
    Fault.TOO_SHORT: "is too short to hold a record",
    Fault.BAD_TIME: "is dated after the year 9999",
    Fault.BACKWARD: "goes back in time",
    Fault.JUMPS_AHEAD: "jumps ahead in time",
}


def escaped(data):
    return "".join(
        "\\\\" if byte == 92 else chr(byte) if 32 <= byte < 127 else f"\\x{byte:02x}" for byte in data
    )


def time_text(time):
    return (datetime(1970, 1, 1) + timedelta(milliseconds=time)).isoformat(timespec="milliseconds") + "Z"


def place(record_or_problem):
    return f"{escaped(record_or_problem.file)}:{record_or_problem.offset}"


def record_line(record):
    return f"{time_text(record.time)}\t{record.vehicle}\t{place(record)}\t{escaped(record.payload)}"


def time_and_vehicle(frame):
    if frame.time is None:
        return ""
    when = time_text(frame.time) if frame.time <= MAX_TIME else f"{frame.time} ms"
    return f" ({when}, vehicle {frame.vehicle})"


def skipped_text(run):
    first = FAULTS[run.first_fault] + time_and_vehicle(run.frames[0])
    if len(run.frames) == 1:
        return f"skipped a frame that {first}"
    return f"skipped {len(run.frames)} damaged frames, starting with one that {first}"


def cut_off_text(rest):
    if len(rest) == 1:
        return "the file ends in the middle of a frame's length"
    left = "1 byte" if len(rest) == 3 else f"{len(rest) - 2:,} bytes"
    return f"a frame of length {int.from_bytes(rest[:2], 'little')} runs past the {left} left in the file"


def problem_message(problem):
    text = cut_off_text(problem.rest) if isinstance(problem, CutOff) else skipped_text(problem)
    return f"{place(problem)}: {text}"


def miss_message(vehicle):
    return "no records chosen" if vehicle is None else f"no records chosen for vehicle {vehicle}"


def expected(rows, problems, misses=()):
    """Returns the exit code, the rows and the messages, as `run` in helpers/program.py does."""
    messages = [*map(problem_message, problems), *map(miss_message, misses)]
    return 1 if problems else 0, [record_line(record) for record in rows], messages
