#!/usr/bin/env python3
"""Runs the built program on a real disk, against programs that hold its locks."""
import fcntl
import os
import threading
import time
from pathlib import Path

from helpers import TRIM, add_reader, logtrim, make_log, records, run, run_tests, write_log

RECORDS = records(range(1000))


def hold_lock(path):
    fcntl.flock(os.open(path, os.O_RDONLY), fcntl.LOCK_EX)


def test_no_lock_keeps_a_trim_from_the_other_logs():
    make_log()
    for name in ["readers", "turn", "files"]:
        write_log(RECORDS, name=name)
        add_reader(25000, name)
    for path in ["logs", "logs/.logtrim", "logs/.logtrim/readers/readers", "logs/.logtrim/turn"]:
        hold_lock(path)
    for path in [Path("logs/files"), *Path("logs/.logtrim/files").rglob("*")]:
        if path.is_file():
            hold_lock(path)

    began = time.monotonic()
    outcome = run("trim readers turn files --keep 30d", timeout=60)
    assert 30 <= time.monotonic() - began < 45
    assert outcome.returncode == 1
    assert outcome.stderr.splitlines() == [
        "logtrim: readers: its readers are locked: gave up after waiting 30s",
        "logtrim: turn: another trim of this log is running",
    ]
    for name, start in [("readers", 0), ("turn", 0), ("files", 25000)]:
        assert logtrim(f"start {name}") == f"{start}\n"
        assert Path("logs", name).read_bytes() == bytes(start) + RECORDS[start:]


def test_readers_that_keep_saving_let_a_trim_in():
    make_log(RECORDS)
    os.mkdir("logs/.logtrim")
    for path in ["logs", "logs/.logtrim"]:  # No command should wait for these.
        hold_lock(path)
    add_reader(25000)
    is_done, failures = threading.Event(), []

    def keep_saving():
        while not is_done.is_set():
            outcome = run("save chat ann 25000", timeout=60)
            if outcome.returncode != 0:
                failures.append(outcome)

    savers = [threading.Thread(target=keep_saving, daemon=True) for _ in range(16)]
    for saver in savers:
        saver.start()
    trims = [run(TRIM, timeout=60) for _ in range(5)]
    is_done.set()
    for saver in savers:
        saver.join()
    assert not failures, failures
    assert all((trim.returncode, trim.stderr) == (0, "") for trim in trims), trims


run_tests(globals())
