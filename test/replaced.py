#!/usr/bin/env python3
"""Replaces, copies and restores a log on a real disk, where inode numbers and holes are real."""
import os
import subprocess

from helpers import (
    LOG, SAMPLE, TRIM, add_reader, expect_refusal, expect_trim_to, logtrim, make_log, records,
    run_tests, write_log,
)

# It's as long as SAMPLE and has all expired, but no reader has read it.
OTHERS = records(range(900_000, 921_001))


def make_trimmed_log():
    make_log(SAMPLE)
    add_reader(25_000)
    expect_trim_to(25_000)


def expect_replacement_refused():
    write_log(OTHERS)
    expect_refusal(TRIM, "seems to have been replaced")
    assert LOG.read_bytes() == OTHERS


def test_a_new_log_is_refused_once_the_old_one_is_moved_away():
    make_trimmed_log()
    LOG.rename("moved")
    expect_replacement_refused()


def test_a_new_log_is_refused_though_it_may_get_the_removed_ones_inode_number():
    make_trimmed_log()
    LOG.unlink()
    expect_replacement_refused()


def test_a_log_that_is_rewritten_in_place_is_refused_until_its_own_records_are_back():
    make_trimmed_log()
    expect_replacement_refused()
    write_log(SAMPLE)
    expect_trim_to(25_000)


def test_a_copy_of_the_whole_folder_goes_on_from_where_the_old_one_was():
    make_trimmed_log()
    os.rename("logs", "old_logs")
    subprocess.run(["cp", "-a", "old_logs", "logs"], check=True)
    logtrim("save chat ann 500000")
    expect_trim_to(500_000)


def test_a_log_with_no_registry_begins_after_its_hole_even_if_that_is_too_long_to_read():
    hole_end = 10**12 + 25
    make_log()
    os.truncate(LOG, hole_end)
    write_log(SAMPLE, mode="ab")
    assert logtrim("start chat") == logtrim("register chat ann") == f"{hole_end}\n"

    start = hole_end + 500_000
    logtrim(f"save chat ann {start}")
    logtrim(TRIM)
    assert logtrim("start chat") == f"{start}\n"
    with open(LOG, "rb") as log:
        log.seek(start)
        assert log.read() == SAMPLE[500_000:]


run_tests(globals())
