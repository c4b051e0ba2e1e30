#!/usr/bin/env python3
"""Runs the built program on a real disk, against programs that hold its locks."""
import fcntl
import os
import subprocess
import threading
import time
from pathlib import Path

RECORDS = b'{"time":"2020-01-01T00:00:00Z","text":"my order"}\n' * 1000


def logtrim(command):
    arguments = [os.environ["PROGRAM"], "logs", *command.split()]
    return subprocess.run(arguments, capture_output=True, text=True, timeout=60)


def make_log(name):
    Path("logs", name).write_bytes(RECORDS)
    for command in [f"register {name} ann", f"save {name} ann 25000"]:
        assert logtrim(command).returncode == 0


def hold_lock(path):
    fcntl.flock(os.open(path, os.O_RDONLY), fcntl.LOCK_EX)


def test_no_lock_keeps_a_trim_from_the_other_logs():
    for name in ["readers", "turn", "files"]:
        make_log(name)
    for path in ["logs", "logs/.logtrim", "logs/.logtrim/readers/readers", "logs/.logtrim/turn"]:
        hold_lock(path)
    for path in [Path("logs/files"), *Path("logs/.logtrim/files").rglob("*")]:
        if path.is_file():
            hold_lock(path)

    began = time.monotonic()
    outcome = logtrim("trim readers turn files --keep 30d")
    assert 30 <= time.monotonic() - began < 45
    assert outcome.returncode == 1
    assert outcome.stderr.splitlines() == [
        "logtrim: readers: its readers are locked: gave up after waiting 30s",
        "logtrim: turn: another trim of this log is running",
    ]
    for name, start in [("readers", 0), ("turn", 0), ("files", 25000)]:
        assert logtrim(f"start {name}").stdout == f"{start}\n"
        assert Path("logs", name).read_bytes() == bytes(start) + RECORDS[start:]


def test_readers_that_keep_saving_let_a_trim_in():
    make_log("busy")
    is_done, failures = threading.Event(), []

    def keep_saving():
        while not is_done.is_set():
            outcome = logtrim("save busy ann 25000")
            if outcome.returncode != 0:
                failures.append(outcome)

    savers = [threading.Thread(target=keep_saving, daemon=True) for _ in range(16)]
    for saver in savers:
        saver.start()
    trims = [logtrim("trim busy --keep 30d") for _ in range(5)]
    is_done.set()
    for saver in savers:
        saver.join()
    assert not failures, failures
    assert all((trim.returncode, trim.stderr) == (0, "") for trim in trims), trims


os.mkdir("logs")
for name, test in list(globals().items()):
    if name.startswith("test_"):
        test()
