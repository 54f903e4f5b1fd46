#!/usr/bin/env python3
"""Packs and unpacks files of a real size."""
import itertools
import os
import random
import shutil
import signal
import socket
import struct
import subprocess
import sys
import time
from pathlib import Path

sys.dont_write_bytecode = True
import instruments
from checksums import crc32, crc64
from program import BLOCK, check_peak_memory, round_trip, run, unpack_range
from runner import run_tests


def a_large_file_takes_little_memory():
    with open("raw", "wb") as file:
        piece = instruments.adc(100_002)
        for _ in range(2500):
            file.write(piece)
        file.write(b"!")

    assert round_trip() < 100_000_000
    for start, length in (len(piece) * 1200, len(piece) * 10), (len(piece), len(piece) * 2400):
        run("unpack", "packed", "back", "--from", str(start), "--length", str(length))
        with open("back", "rb") as file:
            assert all(file.read(len(piece)) == piece for _ in range(length // len(piece)))
            assert file.read() == b""

    check_peak_memory()


def files_that_end_near_the_edge_of_a_block_or_batch():
    readings = instruments.adc(BLOCK + 6) * 17
    for size in [BLOCK - 1, BLOCK, BLOCK + 1, 16 * BLOCK, 16 * BLOCK + 7]:
        Path("raw").write_bytes(readings[:size])
        recipe = "swap:8,delta:4:3,delta:1:65535,split:255,split:3,bits"
        round_trip("-r", recipe)
        assert run("pack", "raw", "-", "-r", recipe).stdout == Path("packed").read_bytes(), size
        assert run("unpack", "packed", "-").stdout == readings[:size], size


def packed_by_hand(magic, values):
    """Follows the format's description, for a file in which each block repeats one of these bytes."""
    header = magic + (len(values) * BLOCK).to_bytes(8, "little") + bytes(24)
    packed = header + crc32(header)
    for number, value in enumerate(values):
        coded = bytes([1, value, 0, 0]) * (BLOCK // 4096)
        packed += len(coded).to_bytes(4, "little") + crc32(bytes([value]) * BLOCK, number) + coded
    return packed if magic == b"RFF1" else packed + crc64(packed)


def a_file_of_many_blocks_that_another_build_packed_unpacks():
    values = random.randbytes(258)  # That's many batches, and more blocks than a byte can count.
    original = b"".join(bytes([value]) * BLOCK for value in values)
    for magic in b"RFF1", b"RFF2":
        Path("packed").write_bytes(packed_by_hand(magic, values))
        run("unpack", "packed", "back")
        assert Path("back").read_bytes() == original, magic
        assert run("unpack", "packed", "-").stdout == original, magic
        for start, length in (0, 1), (256 * BLOCK - 1, BLOCK + 2), (BLOCK + 1, 40 * BLOCK):
            assert unpack_range(start, length) == original[start:start + length], (magic, start)


def input_of_an_unknown_size_is_refused():
    assert b"regular file" in run("pack", "/dev/stdin", "new", input=b"abc", code=2).stderr
    if os.path.exists("/proc/version"):  # Its size is 0, but it isn't empty.
        for out in "new", "-":
            run("pack", "/proc/version", out, code=2)
            run("pack", "/proc/version", out, "--parts", code=2)
        assert run("find", "/proc/version", code=2).stdout == b""
        assert run("find", "/proc/version", "--parts", code=2).stdout == b""

    assert not os.path.exists("new")


def packing_to_a_redirected_output_spares_the_input():
    original = instruments.adc(5000)
    Path("raw").write_bytes(original)
    done = subprocess.run('"$PROGRAM" pack raw - 1<> raw', shell=True, capture_output=True)
    assert done.returncode == 2 and Path("raw").read_bytes() == original, done.stderr


def no_command_writes_to_its_input_by_any_name():
    Path("raw").write_bytes(instruments.adc(5000))
    packed = run("pack", "raw", "-").stdout  # Every command can read this.
    Path("in").write_bytes(packed)
    os.symlink("in", "soft")
    os.link("in", "hard")

    names = ["in", "./in", "soft", "hard"]
    redirects = [">> in", "1<> in", ">> soft", ">> hard"]
    files = names + ["/dev/stdin < in"]
    streams = files + ["- < in", "- < hard", "- <> in"]
    outputs = names + [f"{out} {redirect}" for out in ("-", "/dev/stdout") for redirect in redirects]
    for command, inputs, outs in [
        ("pack", files, outputs),
        ("unpack", streams, outputs),
        ("find", files, redirects),
        ("show", streams, redirects),
    ]:
        for line in map(" ".join, itertools.product([command], inputs, outs)):
            done = subprocess.run(f'"$PROGRAM" {line}', shell=True, capture_output=True)
            assert Path("in").read_bytes() == packed, line
            assert done.returncode == 2, line
            assert done.stderr == b"refilter: the output would overwrite the input\n", line


def other_redirections_are_allowed():
    original = instruments.adc(5000)
    Path("raw").write_bytes(original)
    line = '"$PROGRAM" pack raw - > packed && "$PROGRAM" unpack - - < packed > back'
    subprocess.run(line, shell=True, capture_output=True, check=True)
    assert Path("back").read_bytes() == original

    # One socket may be both streams, since what's written to it isn't what's read.
    ours, theirs = socket.socketpair()
    ours.sendall(Path("packed").read_bytes())
    ours.shutdown(socket.SHUT_WR)
    with theirs:
        subprocess.run([os.environ["PROGRAM"], "unpack", "-", "-"], stdin=theirs, stdout=theirs, check=True)
    assert ours.makefile("rb").read() == original


def signal_once_drafting(number, *arguments, **options):
    """Starts a command, and signals it as soon as it has begun a hidden file."""
    names = set(os.listdir())
    process = subprocess.Popen([os.environ["PROGRAM"], *arguments], stderr=subprocess.PIPE, **options)
    while set(os.listdir()) == names:
        assert process.poll() is None, arguments
        time.sleep(0.001)
    process.send_signal(number)
    return process


def a_signal_stops_the_work_and_leaves_nothing_behind():
    with open("vast", "wb") as file:
        file.truncate(1 << 40)  # This takes no room, but minutes to pack.
    with open("far", "wb") as file:
        header = b"RFF2" + (1 << 56).to_bytes(8, "little") + bytes(24)
        file.write(header + crc32(header))
        file.truncate(1 << 40)  # These are empty frames, which take minutes to pass on the way to a range.
    Path("raw").write_bytes(instruments.adc(BLOCK))
    start = run("pack", "raw", "-").stdout[:1000]
    Path("kept").write_bytes(b"old")
    os.symlink("kept", "to_kept")
    names = set(os.listdir())

    for number, out in itertools.product([signal.SIGINT, signal.SIGTERM, signal.SIGHUP], ["kept", "to_kept"]):
        reading, writing = os.pipe()
        os.write(writing, start)  # The rest never comes.
        for arguments in ["pack", "vast", out], ["unpack", "-", out], ["unpack", "far", out, "--from", str(1 << 56)]:
            process = signal_once_drafting(
                number, *arguments, stdin=reading, preexec_fn=lambda: signal.signal(number, signal.SIG_DFL)
            )
            assert process.wait() == -number, (arguments, process.returncode)
            assert set(os.listdir()) == names and Path("kept").read_bytes() == b"old", (number, arguments)
        os.close(reading)
        os.close(writing)


def a_signal_ends_a_long_search_or_a_blocked_write_at_once():
    Path("raw").write_bytes(instruments.adc(4 * BLOCK))
    names = set(os.listdir())
    one_core = {**os.environ, "STET_CORES": "1"}  # So the widest search takes seconds on any machine.
    for arguments in ["new", "-b", "1024"], ["new", "-p", "-b", "64"], ["-", "-r", "none"], ["/dev/stdout", "-r", "none"]:
        command = [os.environ["PROGRAM"], "pack", "raw", *arguments]
        with subprocess.Popen(command, stdout=subprocess.PIPE, stderr=subprocess.PIPE, env=one_core) as process:
            time.sleep(0.3)
            process.terminate()

            # If it had been ended by its grace period running out, it would have said so.
            assert (process.wait(), process.stderr.read()) == (-signal.SIGTERM, b""), arguments
            assert set(os.listdir()) == names, arguments


def a_hangup_is_ignored_under_nohup():
    Path("raw").write_bytes(instruments.adc(BLOCK))
    packed = run("pack", "raw", "-").stdout
    reading, writing = os.pipe()
    os.write(writing, packed[:1000])
    process = signal_once_drafting(
        signal.SIGHUP, "unpack", "-", "back", stdin=reading,
        preexec_fn=lambda: signal.signal(signal.SIGHUP, signal.SIG_IGN),
    )
    os.close(reading)
    with open(writing, "wb") as rest:
        rest.write(packed[1000:])
    assert process.wait() == 0 and Path("back").read_bytes() == Path("raw").read_bytes()


def any_number_of_cores_writes_the_same():
    Path("raw").write_bytes(instruments.camera(BLOCK + 2000) * 21)
    expected = run("pack", "raw", "-").stdout, run("find", "raw").stdout
    for cores in "1", "3", "16":
        os.environ["STET_CORES"] = cores
        round_trip()
        assert (Path("packed").read_bytes(), run("find", "raw").stdout) == expected, cores
        assert run("unpack", "packed", "-").stdout == Path("raw").read_bytes(), cores


def an_output_keeps_its_mode_and_a_link_stays_a_link():
    Path("raw").write_bytes(instruments.adc(2 * BLOCK))
    run("pack", "raw", "packed")
    target = Path("target")
    os.symlink(target, "link")
    for out in "target", "link":
        target.write_bytes(b"old")
        target.chmod(0o640)
        run("unpack", "packed", out)
        assert target.read_bytes() == Path("raw").read_bytes()
        assert target.stat().st_mode & 0o777 == 0o640 and os.path.islink("link")

    run("unpack", "packed", os.devnull)
    run("unpack", "packed", "missing/out", code=2)


def mode_of(path):
    return os.stat(path).st_mode & 0o7777


def a_new_output_lacks_what_its_input_denies_to_other_people():
    Path("raw").write_bytes(instruments.adc(5000))
    run("pack", "raw", "packed")
    os.mkdir("made")
    odd = os.fsdecode(b"made/\xff")
    os.symlink("made/new", "dangling")
    os.symlink(os.path.abspath("dangling"), "chained")
    os.symlink(odd, "to_odd")
    routes = [("made/new", "made/new"), ("dangling", "made/new"), ("chained", "made/new")]
    if sys.platform == "linux":  # Others may insist on UTF-8 names.
        routes += [(odd, odd), ("to_odd", odd)]

    def check(umask, mode, expected):
        for (command, source), (out, made) in itertools.product([("pack", "raw"), ("unpack", "packed")], routes):
            os.chmod(source, mode)
            run(command, source, out, *(["-r", "bits"] if command == "pack" else []), umask=umask)
            assert mode_of(made) == expected, (command, out, oct(umask), oct(mode), oct(mode_of(made)))
            os.remove(made)

    for umask, mode, expected in [
        (0o022, 0o600, 0o600), (0o022, 0o400, 0o600), (0o022, 0o640, 0o640), (0o022, 0o777, 0o644),
        (0o077, 0o644, 0o600), (0o000, 0o604, 0o604), (0o002, 0o6770, 0o660), (0o222, 0o640, 0o440),
    ]:
        check(umask, mode, expected)

    # A folder's default ACL takes the place of the umask. This one gives everyone everything.
    everyone = struct.pack("<I" + "HHi" * 3, 2, 0x01, 7, -1, 0x04, 7, -1, 0x20, 7, -1)
    try:
        os.setxattr("made", "system.posix_acl_default", everyone)
    except (AttributeError, OSError):
        return  # This disk has no ACLs.
    check(0o022, 0o600, 0o600)
    check(0o022, 0o660, 0o660)


def a_new_output_is_closed_to_people_that_a_group_or_an_acl_kept_out():
    Path("raw").write_bytes(instruments.adc(5000))
    run("pack", "raw", "packed")

    def check(prepare, expected):
        for source, line in [("raw", "pack raw"), *(("packed", f"unpack {how} packed") for how in ("", "- <", "- <>"))]:
            shutil.copyfile(source, "copy")
            prepare("copy")
            subprocess.run(f'"$PROGRAM" {line.replace(source, "copy")} fresh', shell=True, check=True,
                           umask=0o022, capture_output=True)
            assert mode_of("fresh") == expected, (line, oct(mode_of("copy")), oct(mode_of("fresh")))
            os.remove("copy")
            os.remove("fresh")

    for group in ({1234} if os.geteuid() == 0 else set(os.getgroups())) - {os.stat("raw").st_gid}:
        for mode, expected in (0o640, 0o600), (0o604, 0o600), (0o644, 0o644):
            check(lambda name: (os.chown(name, -1, group), os.chmod(name, mode)), expected)

    # The first admits user 1234, and neither the file's group nor others. The mode then reads 0640.
    rights = [(4, 0, 4, 0)] + [random.choices(range(8), k=4) for _ in range(20)]
    try:
        for colleague, group, mask, others in rights:
            entries = 0x01, 6, -1, 0x02, colleague, 1234, 0x04, group, -1, 0x10, mask, -1, 0x20, others, -1
            acl = struct.pack("<I" + "HHi" * 5, 2, *entries)
            check(lambda name: os.setxattr(name, "system.posix_acl_access", acl), 0o600)
        check(lambda name: (os.setxattr(name, "user.note", b"no ACL"), os.chmod(name, 0o644)), 0o644)
    except (AttributeError, OSError):
        pass  # This disk has no ACLs.


def only_a_regular_input_limits_only_a_new_output():
    Path("raw").write_bytes(instruments.adc(5000))
    run("pack", "raw", "packed")
    os.chmod("packed", 0o600)
    os.symlink("packed", "to_packed")
    os.mkfifo("fifo", 0o600)
    for name, label, mode in ("shared", b"", 0o640), ("labeled", b"run7", 0o600):
        Path(name).write_bytes(label + Path("packed").read_bytes())
        os.chmod(name, mode)

    for line, expected in [
        ('"$PROGRAM" unpack to_packed fresh', 0o600),
        ('"$PROGRAM" unpack /dev/stdin fresh < packed', 0o600),
        ('"$PROGRAM" unpack - fresh < packed', 0o600),
        ('"$PROGRAM" unpack - fresh <> packed', 0o600),
        ('"$PROGRAM" unpack - fresh < shared', 0o640),
        ('"$PROGRAM" unpack - fresh <> shared', 0o640),
        ('cp -p packed gone && { rm gone; "$PROGRAM" unpack - fresh; } <> gone', 0o600),
        ('{ dd bs=4 count=1 >/dev/null 2>&1; "$PROGRAM" unpack - fresh; } < labeled', 0o600),
        ('cat packed | "$PROGRAM" unpack - fresh', 0o644),
        ('cat packed | "$PROGRAM" unpack /dev/stdin fresh', 0o644),
        ('cat packed > fifo & "$PROGRAM" unpack fifo fresh', 0o644),
        ('touch fresh && chmod 664 fresh && "$PROGRAM" unpack packed fresh', 0o664),
    ]:
        subprocess.run(line, shell=True, check=True, umask=0o022)
        assert mode_of("fresh") == expected and Path("fresh").read_bytes() == Path("raw").read_bytes(), line
        os.remove("fresh")


run_tests()
