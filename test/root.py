#!/usr/bin/env python3
"""Runs the built program as root, on a real disk, with logs that belong to another account."""
import ctypes
import itertools
import os
import sys
from pathlib import Path

from helpers import (
    LOG, START, TRIM, add_reader, expect_trimmed, logtrim, make_log, records, run, run_tests,
)

if os.geteuid() != 0:
    Path(os.environ["SKIP_FILE"]).write_text("only root can give a log to another account")
    sys.exit()

ROOT, OWNER, OTHER = (0, 0), (65534, 65534), (1234, 5678)
RECORDS = records(range(1000))
FREED = 25000 - 25000 % os.stat(".").st_blksize


def access(path):
    status = os.lstat(path)
    return (status.st_uid, status.st_gid), status.st_mode & 0o7777


def set_access(path, owner, mode):
    os.chown(path, *owner)
    os.chmod(path, mode)


def make_owned_log(folder_access, log_access):
    make_log(RECORDS)
    set_access("logs", *folder_access)
    set_access(LOG, *log_access)


def check_trim():
    """Checks a dry run and a trim of the log, once its reader is halfway."""
    before = access(LOG)
    assert logtrim(f"{TRIM} --dry-run").startswith(f"chat: would free about {FREED} bytes")
    assert logtrim(TRIM).startswith(f"chat: freed {FREED} bytes")
    expect_trimmed(RECORDS, 25000)
    assert access(LOG) == before


def test_root_trims_the_owners_log():
    for folder_mode, log_mode in [(0o755, 0o644), (0o750, 0o640), (0o700, 0o600)]:
        make_owned_log((OWNER, folder_mode), (OWNER, log_mode))
        add_reader(25000)
        check_trim()


def test_root_finishes_a_trim_that_only_published():
    make_owned_log((OWNER, 0o755), (OWNER, 0o644))
    add_reader(25000)
    START.write_text("25000\n")
    check_trim()


def test_no_owner_or_mode_changes_what_root_gets():
    folders = itertools.product([ROOT, OWNER, OTHER], [0o700, 0o711, 0o755, 0o2770, 0o777, 0o1777])
    logs = itertools.product([ROOT, OWNER], [0o600, 0o644, 0o666])
    for folder_access, log_access in itertools.product(folders, logs):
        make_owned_log(folder_access, log_access)
        add_reader(25000)
        check_trim()


def test_what_root_creates_belongs_to_the_owner():
    for command in [TRIM, "register chat ann"]:
        make_owned_log((OTHER, 0o755), (OWNER, 0o644))
        run(command)
        assert access("logs/.logtrim")[0] == OTHER
        for path in [START.parent, *START.parent.rglob("*")]:
            assert access(path)[0] == OWNER, path


def test_a_name_can_be_as_long_as_for_the_owner():
    make_owned_log((OWNER, 0o755), (OWNER, 0o644))
    longest = "x" * 255
    LOG.rename(f"logs/{longest}")
    logtrim(f"register {longest} {longest}")
    assert access(f"logs/.logtrim/{longest}/readers/{longest}")[0] == OWNER


def obey_modes():
    """Takes away root's right to write any file, from the program that's about to start."""
    pr_capbset_drop, cap_dac_override = 24, 1
    assert ctypes.CDLL(None).prctl(pr_capbset_drop, cap_dac_override, 0, 0, 0) == 0


def test_a_log_that_cant_be_written_keeps_its_start():
    make_owned_log((ROOT, 0o755), (ROOT, 0o444))
    add_reader(25000)
    outcome = run(TRIM, preexec_fn=obey_modes)
    assert outcome.returncode == 1
    assert outcome.stderr == 'logtrim: chat: "logs/chat": access is denied\n'
    assert START.read_text() == "0\n"


run_tests(globals())
