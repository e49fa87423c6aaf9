#!/usr/bin/env python3
"""Changes a log while the built program, $PROGRAM, is partway through packing it."""
import os
import signal
import subprocess
import time
from itertools import product
from pathlib import Path

PROGRAM = os.environ["PROGRAM"]


def output_of(*args):
    return subprocess.run([PROGRAM, *args], capture_output=True, check=True).stdout


def packed_so_far():
    try:
        return sum(path.stat().st_size for path in Path("out").iterdir())
    except FileNotFoundError:  # It has just been renamed.
        return packed_size


def pack_while_writing(mode, text):
    """Writes to the log once about half of it has been packed. Returns pack's exit code."""
    for _ in range(20):
        Path("log.csv").write_bytes(log)
        Path("out/log.trk").unlink(missing_ok=True)

        # One core leaves more time to catch it at work.
        env = dict(os.environ, STET_CORES="1")
        process = subprocess.Popen([PROGRAM, "pack", "log.csv", "out/log.trk"], env=env)
        while process.poll() is None and packed_so_far() < 0.3 * packed_size:
            pass
        process.send_signal(signal.SIGSTOP)
        time.sleep(0.05)
        is_partway = 0 < packed_so_far() < 0.7 * packed_size
        if is_partway:
            with open("log.csv", mode) as file:
                file.write(text)
        process.send_signal(signal.SIGCONT)
        code = process.wait(60)
        if is_partway:
            return code
    raise AssertionError("it was never caught partway")


def pack_input_while(flags, header, change):
    """Redirects from the log, past a header. Calls `change` once pack has read some of the rest, but
    not all. Returns pack's exit code."""
    for _ in range(20):
        for name in ["in", "in.1", "out/log.trk"]:
            Path(name).unlink(missing_ok=True)
        Path("in").write_bytes(header + log)
        given = os.open("in", flags)
        os.lseek(given, len(header), os.SEEK_SET)
        env = dict(os.environ, STET_CORES="1")
        process = subprocess.Popen([PROGRAM, "pack", "-", "out/log.trk"], stdin=given, env=env)

        # It reads some inputs in order, and the others as it packs.
        def progress():
            if header or flags == os.O_RDWR:
                return os.lseek(given, 0, os.SEEK_CUR) / len(log)
            return packed_so_far() / packed_size

        while process.poll() is None and progress() < 0.05:
            pass
        process.send_signal(signal.SIGSTOP)
        time.sleep(0.05)
        is_partway = 0.05 <= progress() < 0.7
        if is_partway:
            change()
        process.send_signal(signal.SIGCONT)
        code = process.wait(60)
        os.close(given)
        if is_partway:
            return code
    raise AssertionError("it was never caught partway")


def overwrite():
    with open("in", "r+b") as file:
        file.write(other_log[: len(log)])


def empty():
    os.truncate("in", 0)


def delete_and_overwrite():
    with open("in", "r+b") as file:
        os.unlink("in")
        file.write(other_log)


def rename():
    os.rename("in", "in.1")


log = output_of("simulate", "200000") * 12
other_log = output_of("simulate", "200000", "--seed", "2") * 13
Path("log.csv").write_bytes(log)
packed_size = len(output_of("pack", "log.csv", "-"))
os.mkdir("out")

# A logger may go on adding to it.
assert pack_while_writing("ab", other_log[:1000]) == 0
assert output_of("unpack", "out/log.trk", "-") == log

# Another log is copied over it, as by cp.
assert pack_while_writing("wb", other_log) == 2
assert os.listdir("out") == []

# However standard input is redirected from the log, a change is noticed, and a new name isn't one.
for flags, header in product([os.O_RDONLY, os.O_RDWR], [b"", b"time,rpm\n"]):
    for change in [overwrite, empty, delete_and_overwrite]:
        assert pack_input_while(flags, header, change) == 2, (flags, header, change.__name__)
        assert os.listdir("out") == []

    assert pack_input_while(flags, header, rename) == 0
    assert output_of("unpack", "out/log.trk", "-") == log
