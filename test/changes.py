#!/usr/bin/env python3
"""Changes a log while the built program, $PROGRAM, is partway through packing it."""
import os
from itertools import product
from pathlib import Path

from harness import catch_partway, output_of, start_on_one_core


def packed_so_far():
    try:
        return sum(path.stat().st_size for path in Path("out").iterdir())
    except FileNotFoundError:  # It has just been renamed.
        return packed_size


def pack_while_writing(mode, text):
    """Writes to the log once about half of it has been packed. Returns pack's exit code."""
    Path("log.csv").write_bytes(log)

    def start():
        Path("out/log.trk").unlink(missing_ok=True)
        return start_on_one_core("pack", "log.csv", "out/log.trk")

    def write(_):
        with open("log.csv", mode) as file:
            file.write(text)

    return catch_partway(
        start,
        has_begun=lambda: packed_so_far() >= 0.3 * packed_size,
        is_partway=lambda: 0 < packed_so_far() < 0.7 * packed_size,
        meddle=write,
    )


def pack_input_while(flags, header, change):
    """Redirects from the log, past a header. Calls `change` once pack has read some of the rest, but
    not all. Returns pack's exit code."""
    for name in ["in", "in.1"]:
        Path(name).unlink(missing_ok=True)
    Path("in").write_bytes(header + log)
    given = os.open("in", flags)

    def start():
        Path("out/log.trk").unlink(missing_ok=True)
        os.lseek(given, len(header), os.SEEK_SET)
        return start_on_one_core("pack", "-", "out/log.trk", stdin=given)

    # It reads some inputs in order, and the others as it packs.
    def progress():
        if header or flags == os.O_RDWR:
            return os.lseek(given, 0, os.SEEK_CUR) / len(log)
        return packed_so_far() / packed_size

    code = catch_partway(
        start,
        has_begun=lambda: progress() >= 0.05,
        is_partway=lambda: 0.05 <= progress() < 0.7,
        meddle=lambda _: change(),
    )
    os.close(given)
    return code


def overwrite():
    with open("in", "r+b") as file:
        file.write(other_log[: len(log)])


def empty():
    os.truncate("in", 0)


def delete_and_overwrite():
    with open("in", "r+b") as file:
        os.unlink("in")
        file.write(other_log)


def rename():
    os.rename("in", "in.1")


log = output_of("simulate", "200000") * 12
other_log = output_of("simulate", "200000", "--seed", "2") * 13
Path("log.csv").write_bytes(log)
packed_size = len(output_of("pack", "log.csv", "-"))
os.mkdir("out")

# A logger may go on adding to it.
assert pack_while_writing("ab", other_log[:1000]) == 0
assert output_of("unpack", "out/log.trk", "-") == log

# Another log is copied over it, as by cp.
assert pack_while_writing("wb", other_log) == 2
assert os.listdir("out") == []

# However standard input is redirected from the log, a change is noticed, and a new name isn't one.
for flags, header in product([os.O_RDONLY, os.O_RDWR], [b"", b"time,rpm\n"]):
    for change in [overwrite, empty, delete_and_overwrite]:
        assert pack_input_while(flags, header, change) == 2, (flags, header, change.__name__)
        assert os.listdir("out") == []

    assert pack_input_while(flags, header, rename) == 0
    assert output_of("unpack", "out/log.trk", "-") == log
