#!/usr/bin/env python3
"""Gives a trim links, a pipe, huge files in the registry and oddly spelled folders, on a real disk."""
import os

from helpers import (
    LOG, SAMPLE, TRIM, expect_refusal, expect_trimmed, logtrim, make_log, run_tests, write_log,
)


def test_another_name_for_a_log_cant_be_used_to_get_around_its_readers():
    for make_link, reason in [
        (lambda: os.symlink("chat", "logs/other"), "link"),
        (lambda: os.link(LOG, "logs/other"), "another hard link"),
    ]:
        make_log(SAMPLE)
        make_link()
        expect_refusal("trim other --keep 1s --allow-no-readers", reason)
        assert LOG.read_bytes() == SAMPLE


def test_a_pipe_is_refused():
    make_log(SAMPLE)
    os.mkfifo("logs/other")
    expect_refusal("trim other --keep 1s --allow-no-readers", "it's a pipe")
    assert LOG.read_bytes() == SAMPLE


def test_a_registry_file_too_large_for_memory_is_just_damaged_and_the_next_log_is_trimmed():
    for damaged in ["readers/ann", "start", "fingerprint"]:
        make_log(SAMPLE)
        write_log(SAMPLE, name="next")
        logtrim("register chat ann")
        os.truncate(f"logs/.logtrim/chat/{damaged}", 2**40)
        expect_refusal("trim chat next --keep 30d --allow-no-readers", f"{damaged}\" doesn't hold")
        assert LOG.read_bytes() == SAMPLE
        assert logtrim("start next") == "1000000\n"


def test_the_c_finds_the_log_however_the_folder_is_spelled():
    odd = os.fsdecode(b'not UTF-8: \xff\n"\\ ' + b"0" * 200)
    os.symlink("logs", odd)
    plain = ["logs/", "./logs/./", "logs/../logs", os.path.abspath("logs")]
    for folder in [*plain, odd, f"{odd}/../{odd}/../{odd}"]:
        make_log(SAMPLE)
        logtrim(f"{TRIM} --allow-no-readers", folder)
        expect_trimmed(SAMPLE, 1_000_000)


run_tests(globals())
