"""What the scripts share. Each of them tries the built program, $PROGRAM, on a real disk."""
import os
import shutil
import subprocess
from pathlib import Path

LOG = Path("logs/chat")
START = Path("logs/.logtrim/chat/start")
TRIM = "trim chat --keep 30d"


def command_line(arguments, folder="logs"):
    return [os.environ["PROGRAM"], folder, *arguments.split()]


def run(arguments, folder="logs", **options):
    """Runs a command that may fail. `options` are for subprocess.run."""
    return subprocess.run(command_line(arguments, folder), capture_output=True, text=True, **options)


def logtrim(arguments, folder="logs", **options):
    """Runs a command that has to succeed, and returns what it prints."""
    outcome = run(arguments, folder, **options)
    assert (outcome.returncode, outcome.stderr) == (0, ""), outcome
    return outcome.stdout


def records(numbers, padding=0):
    """Returns expired records, each of which has 50 bytes and its padding."""
    line = b'{"time":"2020-01-01T00:00:00Z","id":"%010d' + b"x" * padding + b'"}\n'
    return b"".join(line % number for number in numbers)


# Its expired records end at 1,000,000, before an unexpired one that 1,000 old ones follow.
SAMPLE = records(range(20_000)) + records([0]).replace(b"2020", b"2999") + records(range(1000))


def write_log(*pieces, name="chat", mode="wb"):
    """Writes a log in place. It's synced, so that the disk's count of its blocks is final."""
    with open(Path("logs", name), mode) as log:
        log.writelines(pieces)
        log.flush()
        os.fsync(log.fileno())


def make_log(*pieces):
    """Starts afresh, with just LOG in its folder."""
    shutil.rmtree("logs", ignore_errors=True)
    os.mkdir("logs")
    write_log(*pieces)


def add_reader(position, log="chat"):
    logtrim(f"register {log} ann")
    logtrim(f"save {log} ann {position}")


def disk_bytes():
    return LOG.stat().st_blocks * 512


def expect_trimmed(contents, start):
    """Checks the start, and that LOG is zeros below it and `contents` from there on."""
    assert START.read_text() == f"{start}\n", START.read_text()
    assert LOG.read_bytes() == bytes(start) + contents[start:]


def expect_trim_to(start):
    """Trims SAMPLE, and checks the report and a dry run's estimate against the disk's own count."""
    before = disk_bytes()
    estimate, report = logtrim(f"{TRIM} --dry-run"), logtrim(TRIM)
    expect_trimmed(SAMPLE, start)
    freed = before - disk_bytes()
    assert freed > 0
    assert report.startswith(f"chat: freed {freed} bytes"), (report, freed)
    assert estimate.startswith(f"chat: would free about {freed} bytes"), (estimate, freed)


def expect_refusal(arguments, reason):
    outcome = run(arguments)
    assert outcome.returncode == 1 and reason in outcome.stderr, outcome


def run_tests(names):
    """Runs each test_ function among a script's globals, in an empty folder of its own."""
    tests = [(name, test) for name, test in names.items() if name.startswith("test_")]
    assert tests, "the script has no tests"
    top = os.getcwd()
    for name, test in tests:
        os.mkdir(name)
        os.chdir(name)
        test()
        os.chdir(top)
        shutil.rmtree(name)
