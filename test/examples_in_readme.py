#!/usr/bin/env python3
"""Runs the examples in README.md, and expects the output that they show."""
import os
import re
import subprocess
import textwrap
from pathlib import Path

project = Path(__file__).resolve().parent.parent
readme = (project / "README.md").read_text()
examples = re.findall(r"^    \$ out/telemetry-sample (.*)\n((?:    .*\n)+)", readme, re.MULTILINE)
assert examples, "README.md has no example"

for arguments, shown in examples:
    command = [os.environ["PROGRAM"], *arguments.split()]
    done = subprocess.run(command, cwd=project, capture_output=True, text=True)
    assert (done.returncode, done.stdout, done.stderr) == (0, textwrap.dedent(shown), ""), done
