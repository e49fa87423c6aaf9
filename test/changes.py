#!/usr/bin/env python3
"""Changes a log while the built program, $PROGRAM, is partway through packing it."""
import os
import signal
import subprocess
import time
from pathlib import Path

PROGRAM = os.environ["PROGRAM"]


def output_of(*args):
    return subprocess.run([PROGRAM, *args], capture_output=True, check=True).stdout


def packed_so_far():
    try:
        return sum(path.stat().st_size for path in Path("out").iterdir())
    except FileNotFoundError:  # It has just been renamed.
        return packed_size


def pack_while_writing(mode, text):
    """Writes to the log once about half of it has been packed. Returns pack's exit code."""
    for _ in range(20):
        Path("log.csv").write_bytes(log)
        Path("out/log.trk").unlink(missing_ok=True)

        # One core leaves more time to catch it at work.
        env = dict(os.environ, STET_CORES="1")
        process = subprocess.Popen([PROGRAM, "pack", "log.csv", "out/log.trk"], env=env)
        while process.poll() is None and packed_so_far() < 0.3 * packed_size:
            pass
        process.send_signal(signal.SIGSTOP)
        time.sleep(0.05)
        is_partway = 0 < packed_so_far() < 0.7 * packed_size
        if is_partway:
            with open("log.csv", mode) as file:
                file.write(text)
        process.send_signal(signal.SIGCONT)
        code = process.wait(60)
        if is_partway:
            return code
    raise AssertionError("it was never caught partway")


log = output_of("simulate", "200000") * 12
other_log = output_of("simulate", "200000", "--seed", "2") * 13
Path("log.csv").write_bytes(log)
packed_size = len(output_of("pack", "log.csv", "-"))
os.mkdir("out")

# A logger may go on adding to it.
assert pack_while_writing("ab", other_log[:1000]) == 0
assert output_of("unpack", "out/log.trk", "-") == log

# Another log is copied over it, as by cp.
assert pack_while_writing("wb", other_log) == 2
assert os.listdir("out") == []
