#!/usr/bin/env python3
"""Measures how much memory the built program, $PROGRAM, takes to pack long logs."""
import os
import subprocess
from itertools import chain, repeat

from harness import PROGRAM

ROWS_A_DAY = 864_000


def parked(rows):
    return repeat(b"0.00,0,0.0,0.00\n", rows)


def driving(rows):
    with subprocess.Popen([PROGRAM, "simulate", str(rows)], stdout=subprocess.PIPE) as process:
        process.stdout.readline()
        yield from (line.partition(b",")[2] for line in process.stdout)


# It holds little, since a child's peak memory starts at its parent's.
def write_with_dates(name, month, rows):
    with open(name, "wb") as log:
        for n, row in enumerate(rows):
            if n % 600 == 0:
                day, minute = divmod(n // 600, 24 * 60)
                start = b"%b%02dT%02d:%02d:" % (month, 7 + day, minute // 60, minute % 60)
            log.write(b"%b%02d.%d00Z,%b" % (start, n % 600 // 10, n % 10, row))


def pack(name):
    """Returns the peak memory, and the packed file's size."""
    # Each core holds a few blocks.
    env = dict(os.environ, STET_CORES="4")
    process = subprocess.Popen([PROGRAM, "pack", name, "log.trk", "--force"], env=env)
    _, status, usage = os.wait4(process.pid, 0)
    assert status == 0
    os.remove(name)
    return usage.ru_maxrss, os.path.getsize("log.trk")


# Dates with slashes are kept as text, as all dates were when earlier releases took these sizes.
for month, late_limit, prompt_limit in [
    (b"2026/03/", 1.01 * 56_036_615, 1.01 * 55_944_815),
    (b"2026-03-", 7_000_000, 7_000_000),
]:
    write_with_dates("late.csv", month, chain(parked(2 * ROWS_A_DAY), driving(5 * ROWS_A_DAY)))
    late, late_bytes = pack("late.csv")
    write_with_dates("prompt.csv", month, chain(driving(5 * ROWS_A_DAY), parked(2 * ROWS_A_DAY)))
    prompt, prompt_bytes = pack("prompt.csv")

    assert late_bytes <= late_limit and prompt_bytes <= prompt_limit
    assert late <= 2 * prompt, f"a late start takes {late:,} KB, and a prompt one {prompt:,} KB"
