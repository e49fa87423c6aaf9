"""Runs the built program, $PROGRAM, for the scripts beside this file. It isn't a test itself."""
import os
import signal
import subprocess
import time

PROGRAM = os.environ["PROGRAM"]


def output_of(*args, given=None):
    """Runs the program, which has to succeed, with `given` as its standard input."""
    return subprocess.run([PROGRAM, *args], input=given, capture_output=True, check=True).stdout


def start_on_one_core(*args, **options):
    """One core leaves more time to catch it at work."""
    return subprocess.Popen([PROGRAM, *args], env=dict(os.environ, STET_CORES="1"), **options)


def catch_partway(start, has_begun, is_partway, meddle):
    """Stops the process that `start` returns once it `has_begun`. If it's still only partway, this
    passes it to `meddle`, lets it go on and returns its exit code. Otherwise it tries again."""
    for _ in range(20):
        process = start()
        while process.poll() is None and not has_begun():
            pass
        process.send_signal(signal.SIGSTOP)
        time.sleep(0.05)
        is_caught = is_partway()
        if is_caught:
            meddle(process)
        process.send_signal(signal.SIGCONT)
        code = process.wait(60)
        if is_caught:
            return code
    raise AssertionError("it was never caught partway")
