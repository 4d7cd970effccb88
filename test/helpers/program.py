"""Runs the built program, which `stet test --scripts` names in $PROGRAM."""
import os
import subprocess
from collections import namedtuple
from pathlib import Path

PROGRAM = os.environ["PROGRAM"]
PREFIX = "telemetry-sample: "

# `rows` are the lines of standard output, and `messages` those of standard error, less their prefix.
Outcome = namedtuple("Outcome", "code rows messages")


def write_files(folder, files):
    """Takes a dict of each file's contents. Its name may be text or bytes, and may have a subfolder."""
    for name, data in files.items():
        path = Path(folder, os.fsdecode(name))
        path.parent.mkdir(parents=True, exist_ok=True)
        path.write_bytes(data)


def lines(output):
    *ended, rest = output.decode().split("\n")
    assert rest == "", f"the last line isn't ended: {rest}"
    return ended


def outcome_of(code, stdout, stderr):
    messages = lines(stderr)
    for message in messages:
        assert message.startswith(PREFIX), (code, message)
    return Outcome(code, lines(stdout), [message.removeprefix(PREFIX) for message in messages])


def run(*arguments, cwd=None):
    done = subprocess.run([PROGRAM, *arguments], cwd=cwd, capture_output=True)
    return outcome_of(done.returncode, done.stdout, done.stderr)
