#!/usr/bin/env python3
"""Respells a simulated hour in each form, and has the built program, $PROGRAM, pack it."""
import random
from datetime import datetime, timedelta
from functools import cache
from itertools import cycle, product

from harness import output_of

SECOND = 10**9
START = 1_772_431_200 * SECOND
NIGHT = 11 * 3600 * SECOND


def decimals(nanos, places, drops):
    text = ".%09d" % (nanos % SECOND)
    return text.rstrip("0").rstrip(".") if drops else text[: places + 1]


@cache
def face(seconds, middle):
    return (datetime(1970, 1, 1) + timedelta(seconds=seconds)).isoformat(middle)


# Each of these spells a time, given the hours of its offset.
def dated(middle, places, zone, drops=False):
    def spell(nanos, hours):
        ending = "+%02d:00" % hours if zone == "+" else zone
        seconds = nanos // SECOND + (0 if zone == "Z" else 3600 * hours)
        return face(seconds, middle) + decimals(nanos, places, drops) + ending

    return spell


def seconds(places, drops=False):
    return lambda nanos, _: str(nanos // SECOND) + decimals(nanos, places, drops)


def whole(unit):
    return lambda nanos, _: str(nanos // unit)


def respelled(rows, spell, separator=",", mark=".", quote="", gap=0, jitter=0, time_at=0):
    rng = random.Random(1)
    lines = []
    for n, (time, *rest) in enumerate(rows):
        if n > 0:
            nanos = START + n * SECOND // 10 + (rng.randint(-jitter, jitter) if jitter else 0)
            is_morning, is_summer = n > len(rows) * 19 // 20, gap > 0 and n > len(rows) // 3
            time = spell(nanos + gap * is_morning, 1 + is_summer)
        rest.insert(time_at, time)
        line = quote + (quote + separator + quote).join(rest) + quote
        lines.append(line.replace(".", mark) + "\n")
    return "".join(lines).encode()


def packed_size(log):
    """Also checks that the log comes back, and that only its header is text."""
    packed = output_of("pack", "-", "-", given=log)
    assert output_of("unpack", "-", "-", given=packed) == log
    for line in output_of("show", "-", "--columns", given=packed).splitlines()[1:]:
        readings, empty, text = map(int, line.split(b",")[2:])
        assert (readings + empty, text) == (log.count(b"\n") - 1, 1), (line, log[:200])
    return len(packed)


TIMES = [
    dated("T", 3, "Z"),
    dated(" ", 1, ""),
    dated(" ", 3, "+"),
    dated("T", 6, "+"),
    dated("T", 9, "Z"),
    dated("T", 9, "+", drops=True),
    *(seconds(places) for places in (1, 3, 6, 7, 9)),
    seconds(9, drops=True),
    whole(1000),
    whole(1),
]
STYLES = [
    (separator, mark, quote)
    for separator, mark, quote in product([",", ", ", ";", "; ", "\t"], ".,", ["", '"'])
    if mark not in separator
]


def main():
    plain = output_of("simulate", "36000")
    rows = [line.split(",") for line in plain.decode().splitlines()]
    limit = 1.1 * packed_size(plain)

    # The last of these gaps leaves the times off their step.
    styles, places = cycle(STYLES), cycle([0, 0, 2, 4, 0])
    for spell, gap in product(TIMES, [0, NIGHT, NIGHT + 37_000_000]):
        log = respelled(rows, spell, *next(styles), gap=gap, time_at=next(places))
        assert packed_size(log) <= limit, (packed_size(log), log[:200])

    for spell in [whole(1), seconds(9), dated("T", 9, "Z"), dated("T", 9, "+", drops=True)]:
        log = respelled(rows, spell, *next(styles), gap=NIGHT, jitter=1_000_000)
        assert packed_size(log) <= 170_000, (packed_size(log), log[:200])


if __name__ == "__main__":
    main()
