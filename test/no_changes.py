#!/usr/bin/env python3
"""Checks, on a real disk, that a command that has nothing to change leaves everything as it was."""
import os
from pathlib import Path

from helpers import logtrim, make_log, records, run, run_tests

DRY_RUN = "trim chat --keep 30d --allow-no-readers --dry-run"
COMMANDS = [
    DRY_RUN,
    "trim chat --keep 30d --dry-run",
    "trim chat --keep 30d --allow-no-readers",
    "register chat ann",
    "save chat ann 30",
    "unregister chat ann",
    "start chat",
]


def snapshot():
    paths = [Path("."), *Path(".").rglob("*")]
    return {path: (path.lstat().st_ctime_ns, path.is_file() and path.read_bytes()) for path in paths}


def run_unchanged(folder, command):
    before = snapshot()
    outcome = run(command, folder, env={**os.environ, "HOME": os.getcwd(), "TMPDIR": os.getcwd()})
    assert snapshot() == before, f"`logtrim {folder} {command}` changed something"
    return outcome


def test_a_mistyped_folder_is_reported_and_is_not_created():
    make_log(records(range(1000)))
    os.symlink("nowhere", "dangling")
    for folder in ["logz", "logz/a/b", "logs/old", "dangling", os.path.abspath("logz")]:
        for command in COMMANDS:
            outcome = run_unchanged(folder, command)
            assert (outcome.returncode, outcome.stdout) == (1, ""), outcome
            assert outcome.stderr == f'logtrim: "{folder}": no such file or folder\n', outcome


def test_a_dry_run_changes_nothing_however_far_the_log_has_got():
    make_log(b"2020-01-01T00:00:00Z old chat\n" * 1000)
    for command in ["register chat ann", "save chat ann 9000", "trim chat --keep 30d", "start chat"]:
        assert run_unchanged("logs", DRY_RUN).returncode == 0
        logtrim(command)


run_tests(globals())
