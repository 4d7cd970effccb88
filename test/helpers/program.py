"""Runs the built program, which `stet test --scripts` names in $PROGRAM."""
import os
import subprocess
from collections import namedtuple
from pathlib import Path

PROGRAM = os.environ["PROGRAM"]
PREFIX = "telemetry-sample: "

# `rows` are the lines of standard output, and `messages` those of standard error, less their prefix.
Outcome = namedtuple("Outcome", "code rows messages")


def write_files(folder, files):
    """Takes a dict of each file's contents. Its name may be text or bytes, and may have a subfolder."""
    for name, data in files.items():
        path = Path(folder, os.fsdecode(name))
        path.parent.mkdir(parents=True, exist_ok=True)
        path.write_bytes(data)


def lines(output):
    *ended, rest = output.decode().split("\n")
    assert rest == "", f"the last line isn't ended: {rest}"
    return ended


def message_in(line):
    """A line with no prefix, such as a development build's note in a long run, equals no message."""
    return line.removeprefix(PREFIX) if line.startswith(PREFIX) else f"(no prefix) {line}"


def outcome_of(code, stdout, stderr):
    return Outcome(code, lines(stdout), [message_in(line) for line in lines(stderr)])


def run(*arguments, cwd=None):
    done = subprocess.run([PROGRAM, *arguments], cwd=cwd, capture_output=True)
    return outcome_of(done.returncode, done.stdout, done.stderr)
