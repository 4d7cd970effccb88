#!/usr/bin/env python3
"""Runs the examples in README.md, and expects the output that they show."""
import re
import textwrap
from pathlib import Path

from helpers.program import run

project = Path(__file__).resolve().parent.parent
readme = (project / "README.md").read_text()
examples = re.findall(r"^    \$ out/telemetry-sample (.*)\n((?:    .*\n)+)", readme, re.MULTILINE)
assert examples, "README.md has no example"

for arguments, shown in examples:
    found = run(*arguments.split(), cwd=project)
    assert found == (0, textwrap.dedent(shown).splitlines(), []), found
