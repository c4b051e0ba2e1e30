#!/usr/bin/env python3
"""Has readers join at the end of a log of 1 TB, while a writer appends lines a piece at a time."""
import threading
from concurrent.futures import ThreadPoolExecutor

from helpers import LOG, logtrim, make_log, run_tests

LINE = b"2020-01-01T00:00:00Z old chat\n"
TAIL_START = 10**12


def join(reader):
    """Returns the reader's position, and the log's sizes before and after it joined."""
    before = LOG.stat().st_size
    position = int(logtrim(f"register chat live{reader} --from-end", timeout=60))
    return position, before, LOG.stat().st_size


def append(is_done):
    with open(LOG, "ab", buffering=0) as log:
        while not is_done.is_set():
            for piece in [LINE[:7], LINE[7:-1], LINE[-1:]]:
                log.write(piece)
                is_done.wait(0.0002)


def test_readers_join_just_after_the_last_newline():
    # The middle takes no space, but it's above the start, and far too long to read in time.
    make_log(LINE)
    with open(LOG, "r+b") as log:
        log.seek(TAIL_START)
        log.write(LINE * 1000)

    is_done = threading.Event()
    writer = threading.Thread(target=append, args=(is_done,), daemon=True)
    writer.start()
    with ThreadPoolExecutor(4) as pool:
        joined = list(pool.map(join, range(40)))
    is_done.set()
    writer.join()

    for position, before, after in joined:
        assert (position - TAIL_START) % len(LINE) == 0, f"{position} is inside a line"
        assert before - len(LINE) < position <= after, (position, before, after)


run_tests(globals())
