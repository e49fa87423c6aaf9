#!/usr/bin/env python3
"""Tries --remove in the built program, $PROGRAM, on real links, pipes, devices and loggers."""
import os
import shutil
import signal
import subprocess
from pathlib import Path

from harness import catch_partway, output_of, start_on_one_core

LOG = Path("logs/log.csv")
PACKED = Path("out/log.trk")

# Without its capabilities, root is like any other user.
POWERLESS = "setpriv --bounding-set=-all --inh-caps=-all"
CAN_DROP_POWERS = (
    os.geteuid() == 0
    and shutil.which("setpriv") is not None
    and subprocess.run(f"{POWERLESS} true", shell=True).returncode == 0
)


def start_with(text):
    for path in [*Path("logs").iterdir(), *Path("out").iterdir()]:
        path.unlink()
    LOG.write_bytes(text)


def pack(line, code, message, launcher=""):
    """Runs `pack LINE` in a shell, and checks its exit code and the end of what it says."""
    command = f'{launcher} "$PROGRAM" pack {line}'
    run = subprocess.run(command, shell=True, capture_output=True, timeout=60)
    said = run.stderr.decode()
    assert run.returncode == code and said.endswith(message + "\n"), (line, run.returncode, said)
    return run.stdout


def remove_while(meddle):
    """Meddles while the packed file is under half written. Returns the exit code."""

    def start():
        start_with(long)
        return start_on_one_core("pack", LOG, PACKED, "--remove")

    def is_early():
        return any(2 * path.stat().st_size < len(long_packed) for path in Path("out").iterdir())

    return catch_partway(start, lambda: os.listdir("out"), is_early, meddle)


def append(_):
    with LOG.open("ab") as file:
        file.write(b"1,2\n")


def rotate(_):
    LOG.rename("logs/log.csv.1")
    LOG.write_bytes(long)


os.mkdir("logs")
os.mkdir("out")
os.symlink("logs", "link_to_logs")
os.symlink(LOG, "link_to_log")
os.symlink(PACKED, "link_to_packed")
os.mkfifo("fifo")
short = output_of("simulate", "100")
long = output_of("simulate", "200000") * 12

for text in [b"", short, long]:
    start_with(text)
    pack(f"{LOG} plain.trk --force", 0, "")
    packed = Path("plain.trk").read_bytes()
    for line in [
        f"{LOG} {PACKED} --remove",
        f"--remove link_to_logs/log.csv {PACKED}",
        f"--force --remove -- {LOG.absolute()} link_to_packed",
    ]:
        start_with(text)
        LOG.chmod(0o400)
        os.link(LOG, "logs/other")
        pack(line, 0, ", and removed the log")
        assert os.listdir("logs") == ["other"] and Path("logs/other").read_bytes() == text
        assert PACKED.read_bytes() == packed and PACKED.stat().st_mode & 0o777 == 0o600

long_packed = packed
start_with(short)
short_packed = output_of("pack", LOG, "-")

for name in [f"- < {LOG}", f"/dev/stdin < {LOG}", "link_to_log", "fifo", "/dev/zero", "logs"]:
    pack(f"{name} {PACKED} --remove", 2, "has to be a plain file")
    assert os.listdir("out") == [] and LOG.read_bytes() == short

# What isn't saved is still packed.
not_saved = "wasn't saved as a plain file"
assert pack(f"{LOG} - --remove", 2, not_saved) == short_packed
pack(f"{LOG} /dev/null --remove", 2, not_saved)
for name in ["-", "/dev/stdout --force"]:
    pack(f"{LOG} {name} --remove > {PACKED}", 2, not_saved)
    assert PACKED.read_bytes() == short_packed
assert LOG.read_bytes() == short

start_with(short)
with LOG.open("ab"):
    pack(f"{LOG} {PACKED} --remove", 2, "still open for writing")
assert LOG.read_bytes() == short and PACKED.read_bytes() == short_packed

# Only root can give a log away.
if CAN_DROP_POWERS:
    start_with(short)
    LOG.chmod(0o644)
    os.chown(LOG, 1001, -1)
    cant_tell = "no telling whether it's still open for writing"
    with LOG.open("ab"):
        pack(f"{LOG} {PACKED} --remove", 2, cant_tell, POWERLESS)
    pack(f"{LOG} {PACKED} --remove --force", 2, cant_tell, POWERLESS)
    assert LOG.read_bytes() == short and PACKED.read_bytes() == short_packed

# A drop folder can't be synced, except by root.
if CAN_DROP_POWERS or os.geteuid() != 0:
    launcher = POWERLESS if CAN_DROP_POWERS else ""
    for name in [PACKED, "link_to_packed --force"]:
        start_with(short)
        os.chmod("out", 0o333)
        pack(f"{LOG} {name} --remove", 2, "couldn't be synced: access is denied", launcher)
        pack(f"{LOG} out/other.trk", 0, "", launcher)
        os.chmod("out", 0o755)
        assert LOG.read_bytes() == short and PACKED.read_bytes() == short_packed

assert remove_while(append) == 2
assert LOG.read_bytes() == long + b"1,2\n" and PACKED.read_bytes() == long_packed

# Even a copy with the same bytes is another file.
assert remove_while(rotate) == 2
assert sorted(os.listdir("logs")) == ["log.csv", "log.csv.1"] and PACKED.read_bytes() == long_packed

assert remove_while(lambda process: process.send_signal(signal.SIGTERM)) == -signal.SIGTERM
assert LOG.read_bytes() == long and os.listdir("out") == []
