#!/usr/bin/env python3
"""Times a release, $PROGRAM, on a day's log in each form. It needs a quiet machine."""
import os
import sys
import tempfile
import time
from itertools import cycle

sys.dont_write_bytecode = True
sys.path.insert(0, os.path.join(os.path.dirname(os.path.abspath(__file__)), "..", "test"))
from forms import NIGHT, STYLES, TIMES, respelled
from harness import output_of


def seconds_for(*args):
    start = time.perf_counter()
    output_of(*args)
    return time.perf_counter() - start


def times_per_byte(log, folder):
    """Returns the best of a few tries, for pack and for unpack."""
    csv, trk = os.path.join(folder, "log.csv"), os.path.join(folder, "log.trk")
    with open(csv, "wb") as file:
        file.write(log)
    output_of("pack", csv, trk, "--force")
    commands = [("pack", csv, os.devnull), ("unpack", trk, os.devnull)]
    return [min(seconds_for(*command) for _ in range(7)) / len(log) for command in commands]


with tempfile.TemporaryDirectory() as folder:
    plain = output_of("simulate", "864000")
    rows = [line.split(",") for line in plain.decode().splitlines()]
    usual = times_per_byte(plain, folder)
    for spell, style in zip(cycle(TIMES), STYLES):
        log = respelled(rows, spell, *style, gap=NIGHT)
        packing, unpacking = (own / base for own, base in zip(times_per_byte(log, folder), usual))
        print(f"pack {packing:.2f}, unpack {unpacking:.2f}:", log.split(b"\n", 2)[1].decode())
        assert max(packing, unpacking) <= 3
