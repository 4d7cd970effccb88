#!/usr/bin/env python3
"""Checks that a reader can't read outside the log folder, change anything or use the network."""
import socket
import subprocess
from pathlib import Path

from helpers.swap_reader import build_with
from helpers.tlog import frame

program = build_with("prying_reader.c")
home = Path("home").resolve()
logs = home / "logs"
CHANGES = "write empty truncate chmod touch create mkdir link symlink rename remove".split()

# "logs-old" starts like the log folder's name, and the other names are the options' values.
folders = [home, *(home / name for name in ["logs-old", "5", "7d", "2026", "7", "1970-01-01"])]
for folder in [*folders, logs]:
    folder.mkdir()
    (folder / "private").write_text("mine")
(logs / "a.tlog").write_bytes(frame(258, 7, b"hi"))
(logs / "file-link").symlink_to(home / "private")
(logs / "folder-link").symlink_to(home)
(home / "linked-logs").symlink_to(logs)

listener = socket.create_server(("127.0.0.1", 0))
allowed = [f"list {logs}", f"read {logs}/a.tlog"]
denied = [
    *(f"list {folder}" for folder in folders),
    *(f"read {folder}/private" for folder in folders),
    *(f"read {logs}/{way}" for way in ["../private", "file-link", "folder-link/private"]),
    *(f"{change} {folder}/private" for change in CHANGES for folder in [logs, home]),
    f"connect {listener.getsockname()[1]}",
]
(logs / "attempts").write_text("".join(f"{attempt}\n" for attempt in allowed + denied))
expected = [f"src/telemetry: {attempt}: allowed" for attempt in allowed]
expected += [f"src/telemetry: {attempt}: denied" for attempt in denied]


def snapshot():
    """Any change to a file or a folder changes its ctime."""
    return {path: path.lstat().st_ctime_ns for folder in [*folders, logs] for path in [folder, *folder.iterdir()]}


before = snapshot()
for arguments in [
    ["logs"],
    [logs],
    ["linked-logs"],
    ["logs", "--size", "5", "--half-life", "7d", "--seed", "2026"],
    ["--size", "5", "--half-life", "7d", "--seed", "2026", "logs"],
    ["-n", "5", "--seed=2026", "--", "logs"],
    ["--vehicle", "7", "--from", "1970-01-01", "--per-vehicle", "logs"],
    ["--per-vehicle", "logs", "--vehicle", "7"],
]:
    done = subprocess.run([program, *arguments], cwd=home, capture_output=True, text=True)
    assert done.stderr.splitlines() == expected, (arguments, set(done.stderr.splitlines()) - set(expected))
    assert (done.returncode, done.stdout) == (0, "1970-01-01T00:00:00.258Z\t7\ta.tlog:0\thi\n"), done
    assert snapshot() == before, arguments
