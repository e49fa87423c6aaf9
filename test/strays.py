#!/usr/bin/env python3
"""Has the built program, $PROGRAM, pack logs of many blocks that have markers and strays."""
from harness import output_of

ROWS = 300_000
START = 1_772_431_200_000


def check(cell, is_stray, stray):
    """Expects the log back, with the strays as text and all the other cells as readings."""
    log = "".join(f"{stray if is_stray(n) else cell(n)},600,17.35\n" for n in range(ROWS)).encode()
    packed = output_of("pack", "-", "-", given=log)
    assert output_of("unpack", "-", "-", given=packed) == log
    strays = sum(map(is_stray, range(ROWS)))
    line = output_of("show", "-", "--columns", given=packed).decode().splitlines()[1]
    assert line == f"column1,number,{ROWS - strays},0,{strays}", (line, log[:200])


# The last rows, which the sample misses, come after a night and are off the step.
def millis(n):
    return START + 100 * n + 39_600_037 * (n >= ROWS - 100)


def seconds(n):
    return "%d.%03d" % divmod(millis(n), 1000)


# Most blocks start with a marker in the second of these.
for is_marked in [lambda n: n % 3000 == 0, lambda n: n % 100 < 97]:
    for marker in ["0", "946684800000"]:
        check(millis, is_marked, marker)
    for marker in ["0", "946684800.000"]:
        check(seconds, is_marked, marker)
    check(lambda n: 1000 * millis(n), is_marked, "0")

# These longitudes stay west of Greenwich, and every block has a stray.
for step in [19, -19]:
    for is_stray in [lambda n: n % 30_000 == 0, lambda n: n % 100 < 97]:
        check(lambda n: "%.7f" % (-1 + step * n / 1e7), is_stray, "219.4967295")
