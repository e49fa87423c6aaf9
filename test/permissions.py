#!/usr/bin/env python3
"""Looks at the permissions of the files that the built program, $PROGRAM, makes and replaces."""
import os
import shutil
import stat
import subprocess
from itertools import product
from pathlib import Path

COMMANDS = [
    ("pack", "short.csv"),
    ("pack", "long.csv"),
    ("unpack", "short.trk"),
    ("unpack", "long.trk"),
]

# Each of these reads the file `in`.
FILE_INPUTS = [
    "run in",
    "run link_to_in",
    "run - < in",
    "run - <> in",
    "run /dev/stdin < in",
    "run_after_a_line - < in",
]
PIPE_INPUTS = ["cat in | run -", "cat in | run /dev/stdin", "cat in > fifo & run fifo"]

# Each of these writes the file `out`.
OUTPUTS = ["out", "out --force", "link_to_out --force"]


def shell(line):
    subprocess.run(line, shell=True, check=True)


def check(command, source, line, umask, input_mode, expected, old_mode=None):
    for name in ["in", "out"]:
        Path(name).unlink(missing_ok=True)
    first_line = b"skipped\n" if "after_a_line" in line else b""
    Path("in").write_bytes(first_line + Path(source).read_bytes())
    os.chmod("in", input_mode)
    if old_mode is not None:
        shutil.copy(source, "out")
        os.chmod("out", old_mode)

    shell(f"""
        run() {{ "$PROGRAM" {command} "$@" 2> message || {{ cat message; false; }}; }}
        run_after_a_line() {{ read -r _; run "$@"; }}
        umask {umask:o}
        {line}
    """)
    mode = stat.S_IMODE(os.stat("out").st_mode)
    assert mode == expected, (
        f"{mode:o} and not {expected:o}, from {source} at {input_mode:o} with umask {umask:03o}: {line}"
    )


# A remark doesn't shrink, so both long files are read a piece at a time.
for name, remark in [("short", ""), ("long", "#" * 200_000)]:
    Path(f"{name}.csv").write_text(f"1,2\n3,4\n{remark}")
    shell(f'"$PROGRAM" pack {name}.csv {name}.trk')
os.symlink("in", "link_to_in")
os.symlink("out", "link_to_out")
os.mkfifo("fifo", 0o600)

for (command, source), output in product(COMMANDS, OUTPUTS):
    for way in FILE_INPUTS:
        check(command, source, f"{way} {output}", 0o022, 0o640, 0o640)
    for way in PIPE_INPUTS:
        check(command, source, f"{way} {output}", 0o022, 0o600, 0o644)

    for umask, input_mode, expected in [
        (0o022, 0o600, 0o600),
        (0o022, 0o400, 0o600),
        (0o022, 0o666, 0o644),
        (0o022, 0o755, 0o644),
        (0o022, 0o6755, 0o644),
        (0o077, 0o644, 0o600),
        (0o277, 0o644, 0o400),
    ]:
        check(command, source, f"run in {output}", umask, input_mode, expected)

    # A file that's replaced keeps its own, whether they're wider or narrower.
    if "--force" in output:
        for input_mode, old_mode in [(0o600, 0o664), (0o644, 0o600)]:
            check(command, source, f"run in {output}", 0o022, input_mode, old_mode, old_mode)

# Whatever the input gives its group and others, they get just the part of that which is usual.
for umask, given in product([0o000, 0o027], range(0o100)):
    usual = 0o666 & ~umask
    check("pack", "short.csv", "run in out", umask, 0o400 | given, usual & (0o700 | given))

for line in ["run /dev/null out", "run - out < /dev/null"]:
    check("pack", "short.csv", line, 0o002, 0o600, 0o664)
