#!/usr/bin/env python3
"""Stops the built program, $PROGRAM, by a signal while it's writing, and looks at what's left."""
import os
import signal
from pathlib import Path

from harness import catch_partway, output_of, start_on_one_core

SIGNALS = [signal.SIGINT, signal.SIGTERM, signal.SIGHUP]


def start(*args, ignored=()):
    def set_signals():
        for each in SIGNALS:
            signal.signal(each, signal.SIG_IGN if each in ignored else signal.SIG_DFL)

    return start_on_one_core(*args, preexec_fn=set_signals)


def signal_while_writing(command, source, output, sent, ignored=(), is_new=False):
    """Sends the signal while the hidden file is under half written. Returns the exit code."""

    def start_writing():
        Path("out/result").write_bytes(b"old")
        if is_new:
            Path(output).unlink(missing_ok=True)
        return start(command, source, output, *([] if is_new else ["--force"]), ignored=ignored)

    def is_early():
        hidden = [path for path in Path("out").iterdir() if path.name.startswith(".")]
        return hidden and 2 * hidden[0].stat().st_size < len(whole[command])

    return catch_partway(
        start_writing,
        has_begun=lambda: os.listdir("out") != ["result"],
        is_partway=is_early,
        meddle=lambda process: process.send_signal(sent),
    )


log = output_of("simulate", "200000") * 12
Path("log.csv").write_bytes(log)
output_of("pack", "log.csv", "log.trk")
whole = {"pack": Path("log.trk").read_bytes(), "unpack": log}
os.mkdir("out")
os.symlink("out/result", "link")

for command, source in [("pack", "log.csv"), ("unpack", "log.trk")]:
    for sent in SIGNALS:
        assert signal_while_writing(command, source, "out/result", sent) == -sent
        assert os.listdir("out") == ["result"] and Path("out/result").read_bytes() == b"old"

# A new file, without --force.
code = signal_while_writing("unpack", "log.trk", "out/new", signal.SIGINT, is_new=True)
assert code == -signal.SIGINT and os.listdir("out") == ["result"]

# What kill -9 leaves is removed by the next run.
code = signal_while_writing("pack", "log.csv", "out/new", signal.SIGKILL, is_new=True)
assert code == -signal.SIGKILL and start("pack", "log.csv", "out/new").wait(60) == 0
assert sorted(os.listdir("out")) == ["new", "result"]
assert Path("out/new").read_bytes() == whole["pack"]
os.remove("out/new")

# A link's hidden file is beside the file that it leads to.
assert signal_while_writing("unpack", "log.trk", "link", signal.SIGINT) == -signal.SIGINT
assert os.listdir("out") == ["result"] and Path("out/result").read_bytes() == b"old"

# Under nohup, the work goes on.
assert signal_while_writing("pack", "log.csv", "out/result", signal.SIGHUP, [signal.SIGHUP]) == 0
assert os.listdir("out") == ["result"] and Path("out/result").read_bytes() == whole["pack"]

# A pipe that nobody empties doesn't delay a signal.
os.mkfifo("fifo")
process = start("unpack", "log.trk", "fifo")
with open("fifo", "rb") as fifo:
    fifo.read(1)
    process.send_signal(signal.SIGTERM)
    assert process.wait(30) == -signal.SIGTERM

assert Path("log.csv").read_bytes() == log
