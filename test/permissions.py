#!/usr/bin/env python3
"""Checks an output's mode on a real disk, with its groups and ACLs."""
import itertools
import os
import random
import shutil
import struct
import subprocess
import sys
from pathlib import Path

sys.dont_write_bytecode = True
import instruments
from program import BLOCK, run
from runner import run_tests


def an_output_keeps_its_mode_and_a_link_stays_a_link():
    Path("raw").write_bytes(instruments.adc(2 * BLOCK))
    run("pack", "raw", "packed")
    target = Path("target")
    os.symlink(target, "link")
    for out in "target", "link":
        target.write_bytes(b"old")
        target.chmod(0o640)
        run("unpack", "packed", out)
        assert target.read_bytes() == Path("raw").read_bytes()
        assert target.stat().st_mode & 0o777 == 0o640 and os.path.islink("link")

    run("unpack", "packed", os.devnull)
    run("unpack", "packed", "missing/out", code=2)


def mode_of(path):
    return os.stat(path).st_mode & 0o7777


def a_new_output_lacks_what_its_input_denies_to_other_people():
    Path("raw").write_bytes(instruments.adc(5000))
    run("pack", "raw", "packed")
    os.mkdir("made")
    odd = os.fsdecode(b"made/\xff")
    os.symlink("made/new", "dangling")
    os.symlink(os.path.abspath("dangling"), "chained")
    os.symlink(odd, "to_odd")
    routes = [("made/new", "made/new"), ("dangling", "made/new"), ("chained", "made/new")]
    if sys.platform == "linux":  # Others may insist on UTF-8 names.
        routes += [(odd, odd), ("to_odd", odd)]

    def check(umask, mode, expected):
        for (command, source), (out, made) in itertools.product([("pack", "raw"), ("unpack", "packed")], routes):
            os.chmod(source, mode)
            run(command, source, out, *(["-r", "bits"] if command == "pack" else []), umask=umask)
            assert mode_of(made) == expected, (command, out, oct(umask), oct(mode), oct(mode_of(made)))
            os.remove(made)

    for umask, mode, expected in [
        (0o022, 0o600, 0o600), (0o022, 0o400, 0o600), (0o022, 0o640, 0o640), (0o022, 0o777, 0o644),
        (0o077, 0o644, 0o600), (0o000, 0o604, 0o604), (0o002, 0o6770, 0o660), (0o222, 0o640, 0o440),
    ]:
        check(umask, mode, expected)

    # A folder's default ACL takes the place of the umask. This one gives everyone everything.
    everyone = struct.pack("<I" + "HHi" * 3, 2, 0x01, 7, -1, 0x04, 7, -1, 0x20, 7, -1)
    try:
        os.setxattr("made", "system.posix_acl_default", everyone)
    except (AttributeError, OSError):
        return  # This disk has no ACLs.
    check(0o022, 0o600, 0o600)
    check(0o022, 0o660, 0o660)


def a_new_output_is_closed_to_people_that_a_group_or_an_acl_kept_out():
    Path("raw").write_bytes(instruments.adc(5000))
    run("pack", "raw", "packed")

    def check(prepare, expected):
        for source, line in [("raw", "pack raw"), *(("packed", f"unpack {how} packed") for how in ("", "- <", "- <>"))]:
            shutil.copyfile(source, "copy")
            prepare("copy")
            subprocess.run(f'"$PROGRAM" {line.replace(source, "copy")} fresh', shell=True, check=True,
                           umask=0o022, capture_output=True)
            assert mode_of("fresh") == expected, (line, oct(mode_of("copy")), oct(mode_of("fresh")))
            os.remove("copy")
            os.remove("fresh")

    for group in ({1234} if os.geteuid() == 0 else set(os.getgroups())) - {os.stat("raw").st_gid}:
        for mode, expected in (0o640, 0o600), (0o604, 0o600), (0o644, 0o644):
            check(lambda name: (os.chown(name, -1, group), os.chmod(name, mode)), expected)

    # The first admits user 1234, and neither the file's group nor others. The mode then reads 0640.
    rights = [(4, 0, 4, 0)] + [random.choices(range(8), k=4) for _ in range(20)]
    try:
        for colleague, group, mask, others in rights:
            entries = 0x01, 6, -1, 0x02, colleague, 1234, 0x04, group, -1, 0x10, mask, -1, 0x20, others, -1
            acl = struct.pack("<I" + "HHi" * 5, 2, *entries)
            check(lambda name: os.setxattr(name, "system.posix_acl_access", acl), 0o600)
        check(lambda name: (os.setxattr(name, "user.note", b"no ACL"), os.chmod(name, 0o644)), 0o644)
    except (AttributeError, OSError):
        pass  # This disk has no ACLs.


def only_a_regular_input_limits_only_a_new_output():
    Path("raw").write_bytes(instruments.adc(5000))
    run("pack", "raw", "packed")
    os.chmod("packed", 0o600)
    os.symlink("packed", "to_packed")
    os.mkfifo("fifo", 0o600)
    for name, label, mode in ("shared", b"", 0o640), ("labeled", b"run7", 0o600):
        Path(name).write_bytes(label + Path("packed").read_bytes())
        os.chmod(name, mode)

    for line, expected in [
        ('"$PROGRAM" unpack to_packed fresh', 0o600),
        ('"$PROGRAM" unpack /dev/stdin fresh < packed', 0o600),
        ('"$PROGRAM" unpack - fresh < packed', 0o600),
        ('"$PROGRAM" unpack - fresh <> packed', 0o600),
        ('"$PROGRAM" unpack - fresh < shared', 0o640),
        ('"$PROGRAM" unpack - fresh <> shared', 0o640),
        ('cp -p packed gone && { rm gone; "$PROGRAM" unpack - fresh; } <> gone', 0o600),
        ('{ dd bs=4 count=1 >/dev/null 2>&1; "$PROGRAM" unpack - fresh; } < labeled', 0o600),
        ('cat packed | "$PROGRAM" unpack - fresh', 0o644),
        ('cat packed | "$PROGRAM" unpack /dev/stdin fresh', 0o644),
        ('cat packed > fifo & "$PROGRAM" unpack fifo fresh', 0o644),
        ('touch fresh && chmod 664 fresh && "$PROGRAM" unpack packed fresh', 0o664),
    ]:
        subprocess.run(line, shell=True, check=True, umask=0o022)
        assert mode_of("fresh") == expected and Path("fresh").read_bytes() == Path("raw").read_bytes(), line
        os.remove("fresh")


run_tests()
