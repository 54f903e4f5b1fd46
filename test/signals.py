#!/usr/bin/env python3
"""Sends signals to the program as it works."""
import itertools
import os
import signal
import subprocess
import sys
import time
from pathlib import Path

sys.dont_write_bytecode = True
import instruments
from checksums import crc32
from program import BLOCK, run
from runner import run_tests


def signal_once_drafting(number, *arguments, **options):
    """Starts a command, and signals it as soon as it has begun a hidden file."""
    names = set(os.listdir())
    process = subprocess.Popen([os.environ["PROGRAM"], *arguments], stderr=subprocess.PIPE, **options)
    while set(os.listdir()) == names:
        assert process.poll() is None, arguments
        time.sleep(0.001)
    process.send_signal(number)
    return process


def a_signal_stops_the_work_and_leaves_nothing_behind():
    with open("vast", "wb") as file:
        file.truncate(1 << 40)  # This takes no room, but minutes to pack.
    with open("far", "wb") as file:
        header = b"RFF2" + (1 << 56).to_bytes(8, "little") + bytes(24)
        file.write(header + crc32(header))
        file.truncate(1 << 40)  # These are empty frames, which take minutes to pass on the way to a range.
    Path("raw").write_bytes(instruments.adc(BLOCK))
    start = run("pack", "raw", "-").stdout[:1000]
    Path("kept").write_bytes(b"old")
    os.symlink("kept", "to_kept")
    names = set(os.listdir())

    for number, out in itertools.product([signal.SIGINT, signal.SIGTERM, signal.SIGHUP], ["kept", "to_kept"]):
        reading, writing = os.pipe()
        os.write(writing, start)  # The rest never comes.
        for arguments in ["pack", "vast", out], ["unpack", "-", out], ["unpack", "far", out, "--from", str(1 << 56)]:
            process = signal_once_drafting(
                number, *arguments, stdin=reading, preexec_fn=lambda: signal.signal(number, signal.SIG_DFL)
            )
            assert process.wait() == -number, (arguments, process.returncode)
            assert set(os.listdir()) == names and Path("kept").read_bytes() == b"old", (number, arguments)
        os.close(reading)
        os.close(writing)


def a_signal_ends_a_long_search_or_a_blocked_write_at_once():
    Path("raw").write_bytes(instruments.adc(4 * BLOCK))
    names = set(os.listdir())
    one_core = {**os.environ, "STET_CORES": "1"}  # So the widest search takes seconds on any machine.
    for arguments in ["new", "-b", "1024"], ["new", "-p", "-b", "64"], ["-", "-r", "none"], ["/dev/stdout", "-r", "none"]:
        command = [os.environ["PROGRAM"], "pack", "raw", *arguments]
        with subprocess.Popen(command, stdout=subprocess.PIPE, stderr=subprocess.PIPE, env=one_core) as process:
            time.sleep(0.3)
            process.terminate()

            # If it had been ended by its grace period running out, it would have said so.
            assert (process.wait(), process.stderr.read()) == (-signal.SIGTERM, b""), arguments
            assert set(os.listdir()) == names, arguments


def a_hangup_is_ignored_under_nohup():
    Path("raw").write_bytes(instruments.adc(BLOCK))
    packed = run("pack", "raw", "-").stdout
    reading, writing = os.pipe()
    os.write(writing, packed[:1000])
    process = signal_once_drafting(
        signal.SIGHUP, "unpack", "-", "back", stdin=reading,
        preexec_fn=lambda: signal.signal(signal.SIGHUP, signal.SIG_IGN),
    )
    os.close(reading)
    with open(writing, "wb") as rest:
        rest.write(packed[1000:])
    assert process.wait() == 0 and Path("back").read_bytes() == Path("raw").read_bytes()


run_tests()
