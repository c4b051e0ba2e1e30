#!/usr/bin/env python3
"""Stops the built program before each call of holes.c, on a real disk, and interferes with it."""
import itertools
import os
import shutil
import signal
import subprocess
from pathlib import Path

from helpers import (
    LOG, START, TRIM, add_reader, command_line, expect_trimmed, logtrim, make_log, records, run,
    run_tests,
)

DRY_RUN = f"{TRIM} --dry-run"
PAUSE = os.path.abspath("pause.so")


def paused_trims(contents, position, command=TRIM, is_trimmed=False):
    """Yields a trim of a fresh log for each call, stopped just before it."""
    for call in itertools.count(1):
        make_log(contents)
        add_reader(position)
        if is_trimmed:
            logtrim(TRIM)
        settings = {**os.environ, "LD_PRELOAD": PAUSE, "PAUSE_AT": str(call)}
        pipes = {"stdout": subprocess.PIPE, "stderr": subprocess.PIPE}
        with subprocess.Popen(command_line(command), env=settings, text=True, **pipes) as trim:
            try:
                event = os.waitid(os.P_PID, trim.pid, os.WEXITED | os.WSTOPPED | os.WNOWAIT)
                if event.si_code != os.CLD_STOPPED:
                    assert trim.wait() == 0 and call > 1, "pause.c didn't stop the program"
                    return
                yield trim
            finally:
                trim.kill()


def resume_to_failure(trim):
    trim.send_signal(signal.SIGCONT)
    report, error = trim.communicate(timeout=30)
    assert (trim.returncode, report) == (1, ""), (report, error)
    return error


def snapshot():
    paths = [*Path("outside").rglob("*"), LOG]
    return {path: path.read_bytes() for path in paths if path.is_file()}


def swap_folder():
    os.rename("logs", "outside/logs")
    os.symlink("outside", "logs")


REPLACED, LINK = "the log has been replaced by another file", "Too many levels of symbolic links"

# Each puts something under the log's name, once the log is outside/moved and another is
# outside/chat. Beside it are the words that the trim's failure may have.
SWAPS = {
    "nothing": (lambda: None, ["No such file or directory"]),
    "another file": (lambda: shutil.copy("outside/chat", LOG), [REPLACED]),
    "a copy": (lambda: shutil.copy("outside/moved", LOG), [REPLACED]),
    "a hard link to another file": (lambda: os.link("outside/chat", LOG), [REPLACED]),
    "a symbolic link to another file": (lambda: LOG.symlink_to("../outside/chat"), [LINK]),
    "a symbolic link to the log": (lambda: LOG.symlink_to("../outside/moved"), [LINK]),
    "a hard link to the log": (lambda: os.link("outside/moved", LOG), ["another hard link"]),
    "a link in place of the folder": (swap_folder, [REPLACED]),
    # Which of these it is depends on whether the call opens the pipe to read or to write.
    "a pipe": (lambda: os.mkfifo(LOG), [REPLACED, "No such device or address"]),
}


def test_only_the_file_that_was_read_is_punched():
    for name, (swap, reasons) in SWAPS.items():
        for trim in paused_trims(records(range(1000)), 25000):
            os.mkdir("outside")
            Path("outside/chat").write_bytes(records(range(1000, 2000)))
            LOG.rename("outside/moved")
            swap()
            before = snapshot()
            error = resume_to_failure(trim)
            assert any(reason in error for reason in reasons), (name, error)
            assert {path: path.read_bytes() for path in before} == before, name
            if os.path.islink("logs"):
                os.remove("logs")
            shutil.rmtree("outside")


def traces(numbers):
    """Returns expired records, each of which has 1001 bytes in 98 lines."""
    record = b"2020-01-01T00:00:00Z %09d\n" + b"\tat frame\n" * 96 + b"NoCardErr\n"
    return b"".join(record % number for number in numbers)


def kill_between_steps(contents, command):
    """The log takes four steps of 16 MiB, and neither a step nor a block ends with a record."""
    record_size, start = 1001, 1001 * 55_000
    hole_ends = set()
    for trim in paused_trims(contents, start + 500, command):
        trim.kill()
        trim.wait()
        rest = LOG.read_bytes().lstrip(b"\0")
        hole_end = len(contents) - len(rest)
        assert hole_end % record_size == 0 and rest == contents[hole_end:], hole_end
        assert START.read_text() in ["0\n", f"{start}\n"] and hole_end <= int(START.read_text())
        hole_ends.add(hole_end)

        logtrim(command)
        expect_trimmed(contents, start)
        with open(LOG, "rb") as log:
            assert os.lseek(log.fileno(), 0, os.SEEK_DATA) > start - LOG.stat().st_blksize

    assert len(hole_ends - {0, start}) == 3, hole_ends


def test_a_kill_between_steps_leaves_whole_records():
    kill_between_steps(records(range(56_000), padding=951), TRIM)
    kill_between_steps(traces(range(56_000)), f"{TRIM} --multiline")


def test_a_trim_can_run_while_a_dry_run_is_stopped():
    for dry_run in paused_trims(records(range(1000)), 25000, DRY_RUN):
        logtrim(TRIM)
        error = resume_to_failure(dry_run)
        assert error == "logtrim: chat: a trim of this log ran during the dry run\n", error


def test_a_dry_run_tells_a_running_trim_from_a_killed_one():
    published = 0
    for trim in paused_trims(records(range(1000)), 25000):
        if START.read_text() == "25000\n":
            published += 1
            error = run(DRY_RUN).stderr
            assert error == "logtrim: chat: another trim of this log is running\n", error
        trim.kill()
        trim.wait()
        logtrim(DRY_RUN)

    assert published > 0


def freed_despite_writer(trim):
    with open(LOG, "ab") as log:
        log.write(records([0]))
    trim.send_signal(signal.SIGCONT)
    report, error = trim.communicate(timeout=30)
    assert (trim.returncode, error) == (0, ""), error
    return int(report.split()[2])


def test_a_trim_of_an_erased_log_frees_nothing_whenever_a_writer_appends():
    for trim in paused_trims(records(range(68)), 3400, is_trimmed=True):
        freed = freed_despite_writer(trim)
        assert freed == 0, freed


def test_a_last_block_that_a_writer_keeps_or_takes_again_is_not_counted():
    block = os.statvfs(".").f_frsize
    for count in [1, 1000, block // 2]:
        for trim in paused_trims(records(range(count)), 50 * count):
            freed = freed_despite_writer(trim)
            assert freed == 50 * count // block * block, (count, freed)


compiler = os.environ.get("CC", "cc")
source = Path(__file__).with_name("pause.c")
subprocess.run([compiler, "-shared", "-fPIC", "-o", PAUSE, source], check=True)
run_tests(globals())
