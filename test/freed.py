#!/usr/bin/env python3
"""Checks, on a real disk, that a trim's report gives the space that the disk got back."""
import itertools
import os

from helpers import (
    LOG, SAMPLE, TRIM, add_reader, disk_bytes, expect_trim_to, logtrim, make_log, run_tests, write_log,
)


def test_each_trim_frees_what_its_reader_has_finished():
    make_log(SAMPLE)
    assert logtrim("register chat ann") == "0\n"
    for position, start in [(500_025, 500_000), (len(SAMPLE), 1_000_000)]:
        logtrim(f"save chat ann {position}")
        expect_trim_to(start)


def test_a_log_gets_its_hole_back_if_a_copy_filled_it_with_zeros_or_the_old_records():
    make_log(SAMPLE)
    add_reader(len(SAMPLE))
    expect_trim_to(1_000_000)
    for contents in [LOG.read_bytes(), SAMPLE]:
        write_log(contents)
        expect_trim_to(1_000_000)


def record(size):
    return b"2020-01-01T00:00:00Z ".ljust(size - 1, b"x") + b"\n"


def expect_true_report():
    before = disk_bytes()
    report = logtrim(f"{TRIM} --allow-no-readers")
    assert report.startswith(f"chat: freed {before - disk_bytes()} bytes"), (report, before, disk_bytes())


def test_a_log_is_wholly_erased_twice():
    make_log()
    for count in [1000, 10]:
        write_log(record(50) * count, mode="ab")
        expect_true_report()


def test_wherever_the_start_and_the_end_fall_in_a_block():
    make_log()
    block = os.statvfs("logs").f_frsize
    sizes = [30, block - 30, block - 1, block, block + 1, 3 * block + 30]
    for first, second, unfinished in itertools.product(sizes, sizes, [b"", b"2", b"2" * block]):
        make_log()
        for contents in [record(first), b"", record(second) + unfinished]:
            write_log(contents, mode="ab")
            expect_true_report()


run_tests(globals())
