#!/usr/bin/env python3
"""Trims a log of 1 GB on a real disk, while one program appends to it and another reads it."""
import os
import threading

from helpers import LOG, TRIM, logtrim, make_log, run_tests

OLD_BLOCK = b"".join(
    b'{"time":"2020-01-01T00:00:00Z","chat":%d,"text":"%s"}\n' % (number, b"hello " * (number % 50))
    for number in range(5000)
)
LONG_RECORD = b'{"time":"2020-01-01T00:00:00Z","text":"%s"}\n' % (b"x" * 40_000_000)
PIECES = [OLD_BLOCK] * 500 + [LONG_RECORD] + [OLD_BLOCK] * 500
EXPIRED_END = sum(map(len, PIECES))
SURVIVORS = b"2999-01-01T00:00:00Z unexpired\n" + OLD_BLOCK


def append(appended, is_done):
    with open(LOG, "ab", buffering=0) as log:
        while not is_done.wait(0.001):
            record = b"2999-01-01T00:00:00Z number %d\n" % len(appended)
            log.write(record)
            appended.append(record)


def read_and_save(damaged):
    """Reads the expired records, and saves its place by a rename, as README.md describes."""
    with open(LOG, "rb") as log:
        for piece in PIECES:
            if log.read(len(piece)) != piece:
                damaged.append(log.tell())
            with open("logs/.logtrim/chat/readers/.ann", "w") as position:
                position.write(f"{log.tell()}\n")
            os.rename("logs/.logtrim/chat/readers/.ann", "logs/.logtrim/chat/readers/ann")


def test_a_reader_and_a_writer_lose_nothing_to_trims():
    make_log(*PIECES, SURVIVORS)
    logtrim("register chat ann")

    appended, damaged, is_done = [], [], threading.Event()
    writer = threading.Thread(target=append, args=(appended, is_done), daemon=True)
    reader = threading.Thread(target=read_and_save, args=(damaged,), daemon=True)
    writer.start()
    reader.start()
    while reader.is_alive():
        logtrim(TRIM)
    logtrim(TRIM)
    is_done.set()
    writer.join()

    assert not damaged, f"the reader met erased bytes before {damaged}"
    assert logtrim("start chat") == f"{EXPIRED_END}\n"
    expected = SURVIVORS + b"".join(appended)
    with open(LOG, "rb") as log:
        log.seek(EXPIRED_END - 1)
        assert log.read() == b"\0" + expected
        assert os.lseek(log.fileno(), 0, os.SEEK_DATA) > EXPIRED_END - LOG.stat().st_blksize


run_tests(globals())
