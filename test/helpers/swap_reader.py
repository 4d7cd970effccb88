"""Builds the program around a reader that misbehaves, to see what the rest does about it."""
import shutil
import subprocess
from pathlib import Path

helpers = Path(__file__).resolve().parent
project = helpers.parent.parent


def build_with(reader):
    """Returns the program's path. `reader` is a C file in this folder, which may include real_tlog.c.

    The Stet code, the glue and the limits in package.stet are the project's own.
    """
    copy = Path("project").resolve()
    for folder in ["src", "reader"]:
        shutil.copytree(project / folder, copy / folder)
    shutil.copy(project / "package.stet", copy)
    (copy / "reader/tlog.c").rename(copy / "reader/real_tlog.c")
    shutil.copy(helpers / reader, copy / "reader/tlog.c")
    subprocess.run(["stet", "build", "-o", "out/main"], cwd=copy, check=True)
    return copy / "out/main"
