#!/usr/bin/env python3
"""Has readers join at the end of a log of 1 TB, while a writer appends lines a piece at a time."""
import os
import subprocess
import threading
from concurrent.futures import ThreadPoolExecutor

LINE = b"2020-01-01T00:00:00Z old chat\n"
TAIL_START = 10**12


def join(reader):
    """Returns the reader's position, and the log's sizes before and after it joined."""
    before = os.path.getsize("logs/chat")
    command = [os.environ["PROGRAM"], "logs", "register", "chat", f"live{reader}", "--from-end"]
    outcome = subprocess.run(command, check=True, stdout=subprocess.PIPE, timeout=60)
    return int(outcome.stdout), before, os.path.getsize("logs/chat")


def append(is_done):
    with open("logs/chat", "ab", buffering=0) as log:
        while not is_done.is_set():
            for piece in [LINE[:7], LINE[7:-1], LINE[-1:]]:
                log.write(piece)
                is_done.wait(0.0002)


# The middle takes no space, but it's above the start, and far too long to read in time.
os.mkdir("logs")
with open("logs/chat", "wb") as log:
    log.write(LINE)
    log.seek(TAIL_START)
    log.write(LINE * 1000)

is_done = threading.Event()
writer = threading.Thread(target=append, args=(is_done,), daemon=True)
writer.start()
with ThreadPoolExecutor(4) as pool:
    joined = list(pool.map(join, range(40)))
is_done.set()
writer.join()

for position, before, after in joined:
    assert (position - TAIL_START) % len(LINE) == 0, f"{position} is inside a line"
    assert before - len(LINE) < position <= after, (position, before, after)
os.remove("logs/chat")
