#!/usr/bin/env python3
"""Checks, on a real disk, that a command that has nothing to change leaves everything as it was."""
import os
import subprocess
from pathlib import Path

DRY_RUN = "trim chat --keep 30d --allow-no-readers --dry-run"
COMMANDS = [
    DRY_RUN,
    "trim chat --keep 30d --allow-no-readers",
    "register chat ann",
    "save chat ann 30",
    "unregister chat ann",
    "start chat",
]


def logtrim(folder, command):
    settings = {**os.environ, "HOME": os.getcwd(), "TMPDIR": os.getcwd()}
    arguments = [os.environ["PROGRAM"], folder, *command.split()]
    return subprocess.run(arguments, capture_output=True, text=True, env=settings)


def snapshot():
    paths = [Path("."), *Path(".").rglob("*")]
    return {path: (path.lstat().st_ctime_ns, path.is_file() and path.read_bytes()) for path in paths}


def run_unchanged(folder, command):
    before = snapshot()
    outcome = logtrim(folder, command)
    assert snapshot() == before, f"`logtrim {folder} {command}` changed something"
    return outcome


os.mkdir("logs")
Path("logs/chat").write_text("2020-01-01T00:00:00Z old chat\n" * 1000)
os.symlink("nowhere", "dangling")

for folder in ["logz", "logz/a/b", "logs/old", "dangling", os.path.abspath("logz")]:
    for command in COMMANDS:
        outcome = run_unchanged(folder, command)
        assert (outcome.returncode, outcome.stdout) == (1, ""), outcome
        assert outcome.stderr == f'logtrim: "{folder}": no such file or folder\n', outcome

# A dry run changes nothing, however far the log has got.
for command in ["register chat ann", "save chat ann 9000", "trim chat --keep 30d", "start chat"]:
    assert run_unchanged("logs", DRY_RUN).returncode == 0
    assert logtrim("logs", command).returncode == 0
