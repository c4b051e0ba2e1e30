#!/usr/bin/env python3
"""Checks, on a real disk, that a trim's report gives the space that the disk got back."""
import itertools
import os
import shutil
import subprocess
from pathlib import Path

TRIM = [os.environ["PROGRAM"], *"logs trim chat --keep 30d --allow-no-readers".split()]
LOG = Path("logs/chat")


def record(size):
    return b"2020-01-01T00:00:00Z ".ljust(size - 1, b"x") + b"\n"


def empty_log():
    shutil.rmtree("logs", ignore_errors=True)
    os.mkdir("logs")
    LOG.touch()


def append(contents):
    with open(LOG, "ab", buffering=0) as log:
        log.write(contents)
        os.fsync(log.fileno())


def disk_bytes():
    return LOG.stat().st_blocks * 512


def expect_true_report():
    before = disk_bytes()
    report = subprocess.run(TRIM, check=True, capture_output=True, text=True).stdout
    assert report.startswith(f"chat: freed {before - disk_bytes()} bytes"), (report, before, disk_bytes())


def test_a_log_is_wholly_erased_twice():
    empty_log()
    for count in [1000, 10]:
        append(record(50) * count)
        expect_true_report()


def test_wherever_the_start_and_the_end_fall_in_a_block():
    empty_log()
    block = os.statvfs("logs").f_frsize
    sizes = [30, block - 30, block - 1, block, block + 1, 3 * block + 30]
    for first, second, unfinished in itertools.product(sizes, sizes, [b"", b"2", b"2" * block]):
        empty_log()
        for contents in [record(first), b"", record(second) + unfinished]:
            append(contents)
            expect_true_report()


for name, test in list(globals().items()):
    if name.startswith("test_"):
        test()
