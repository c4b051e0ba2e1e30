#!/usr/bin/env python3
"""Trims a log on a real disk, where one record has 500 MB in 50 million lines."""
from helpers import LOG, TRIM, disk_bytes, logtrim, make_log, run_tests

SHORT = b"2020-01-01 00:00:00,123 ERROR refund\n\tat refund\n"
FRAMES = b"\tat frame\n" * 100_000
PIECES = [SHORT, SHORT] + [FRAMES] * 500 + [SHORT]
SIZE = sum(map(len, PIECES))
LONG_START, LAST_START = len(SHORT), SIZE - len(SHORT)
OPTIONS = "--multiline --time-format datetime --time-zone Europe/Berlin"


def test_the_long_record_stays_whole_and_then_goes_whole():
    make_log(*PIECES)
    logtrim("register chat ann")

    for position, start in [(LAST_START - 1, LONG_START), (SIZE, LAST_START)]:
        logtrim(f"save chat ann {position}")
        report = logtrim(f"{TRIM} {OPTIONS}")
        assert f"end at {LAST_START}, before the last record, which may still grow" in report, report
        assert logtrim("start chat") == f"{start}\n"
        with open(LOG, "rb") as log:
            log.seek(start - 1)
            assert log.read(1 + len(SHORT)) == b"\0" + SHORT

    assert disk_bytes() < len(FRAMES)


run_tests(globals())
