#!/usr/bin/env python3
"""Gives the program streams, devices and links, some of which lead to its own input."""
import itertools
import os
import socket
import subprocess
import sys
from pathlib import Path

sys.dont_write_bytecode = True
import instruments
from program import run
from runner import run_tests


def input_of_an_unknown_size_is_refused():
    assert b"regular file" in run("pack", "/dev/stdin", "new", input=b"abc", code=2).stderr
    if os.path.exists("/proc/version"):  # Its size is 0, but it isn't empty.
        for out in "new", "-":
            run("pack", "/proc/version", out, code=2)
            run("pack", "/proc/version", out, "--parts", code=2)
        assert run("find", "/proc/version", code=2).stdout == b""
        assert run("find", "/proc/version", "--parts", code=2).stdout == b""

    assert not os.path.exists("new")


def no_command_writes_to_its_input_by_any_name():
    Path("raw").write_bytes(instruments.adc(5000))
    packed = run("pack", "raw", "-").stdout  # Every command can read this.
    Path("in").write_bytes(packed)
    os.symlink("in", "soft")
    os.link("in", "hard")

    names = ["in", "./in", "soft", "hard"]
    redirects = [">> in", "1<> in", ">> soft", ">> hard"]
    files = names + ["/dev/stdin < in"]
    streams = files + ["- < in", "- < hard", "- <> in"]
    outputs = names + [f"{out} {redirect}" for out in ("-", "/dev/stdout") for redirect in redirects]
    for command, inputs, outs in [
        ("pack", files, outputs),
        ("unpack", streams, outputs),
        ("find", files, redirects),
        ("show", streams, redirects),
    ]:
        for line in map(" ".join, itertools.product([command], inputs, outs)):
            done = subprocess.run(f'"$PROGRAM" {line}', shell=True, capture_output=True)
            assert Path("in").read_bytes() == packed, line
            assert done.returncode == 2, line
            assert done.stderr == b"refilter: the output would overwrite the input\n", line


def other_redirections_are_allowed():
    original = instruments.adc(5000)
    Path("raw").write_bytes(original)
    line = '"$PROGRAM" pack raw - > packed && "$PROGRAM" unpack - - < packed > back'
    subprocess.run(line, shell=True, capture_output=True, check=True)
    assert Path("back").read_bytes() == original

    # One socket may be both streams, since what's written to it isn't what's read.
    ours, theirs = socket.socketpair()
    ours.sendall(Path("packed").read_bytes())
    ours.shutdown(socket.SHUT_WR)
    with theirs:
        subprocess.run([os.environ["PROGRAM"], "unpack", "-", "-"], stdin=theirs, stdout=theirs, check=True)
    assert ours.makefile("rb").read() == original


run_tests()
