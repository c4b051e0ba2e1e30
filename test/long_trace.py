#!/usr/bin/env python3
"""Trims a log on a real disk, where one record has 500 MB in 50 million lines."""
import os
import subprocess

SHORT = b"2020-01-01 00:00:00,123 ERROR refund\n\tat refund\n"
FRAMES = b"\tat frame\n" * 100_000
PIECES = [SHORT, SHORT] + [FRAMES] * 500 + [SHORT]
SIZE = sum(map(len, PIECES))
LONG_START, LAST_START = len(SHORT), SIZE - len(SHORT)
TRIM = "trim chat --keep 30d --multiline --time-format datetime --time-zone Europe/Berlin"


def logtrim(arguments):
    command = [os.environ["PROGRAM"], "logs", *arguments.split()]
    return subprocess.run(command, check=True, stdout=subprocess.PIPE, text=True).stdout


os.mkdir("logs")
with open("logs/chat", "wb") as log:
    log.writelines(PIECES)
logtrim("register chat ann")

for position, start in [(LAST_START - 1, LONG_START), (SIZE, LAST_START)]:
    logtrim(f"save chat ann {position}")
    report = logtrim(TRIM)
    assert f"end at {LAST_START}, before the last record, which may still grow" in report, report
    assert logtrim("start chat") == f"{start}\n"
    with open("logs/chat", "rb") as log:
        log.seek(start - 1)
        assert log.read(1 + len(SHORT)) == b"\0" + SHORT

assert os.stat("logs/chat").st_blocks * 512 < len(FRAMES)
os.remove("logs/chat")
