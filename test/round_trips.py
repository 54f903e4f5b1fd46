#!/usr/bin/env python3
"""Runs the built program, $PROGRAM, on files of a real size."""
import functools
import itertools
import os
import random
import shutil
import signal
import socket
import struct
import subprocess
import sys
import time
from pathlib import Path

sys.dont_write_bytecode = True
import instruments
from checksums import crc32, crc64, record_ending_with
from program import BLOCK, check_peak_memory, round_trip, run
from runner import run_tests

HEADER = 40
FRAME_HEADER = 8
TRAILER = 8


def a_large_file_takes_little_memory():
    with open("raw", "wb") as file:
        piece = instruments.adc(100_002)
        for _ in range(2500):
            file.write(piece)
        file.write(b"!")

    assert round_trip() < 100_000_000
    for start, length in (len(piece) * 1200, len(piece) * 10), (len(piece), len(piece) * 2400):
        run("unpack", "packed", "back", "--from", str(start), "--length", str(length))
        with open("back", "rb") as file:
            assert all(file.read(len(piece)) == piece for _ in range(length // len(piece)))
            assert file.read() == b""

    check_peak_memory()


def the_winner_matches_what_an_expert_would_choose():
    for make, expert in [
        (instruments.adc, "delta:2:1,split:2"),
        (instruments.big_endian_adc, "swap:2,delta:2:1,split:2"),
        (instruments.accelerometer, "delta:2:3,split:2"),
        (instruments.track, "delta:4:5,split:4"),
        (instruments.timestamps, "swap:8,delta:8:1,split:8"),
        (instruments.camera, "delta:2:1000,split:2"),
        (instruments.photons, "split:4,bits"),
        (instruments.doubles, "delta:8:1,delta:8:1,split:8"),
        (instruments.noise, "none"),
    ]:
        # The sample is all of this file, so the sizes that `find` prints have to be exact.
        Path("raw").write_bytes(make(3 * BLOCK + 5000) + b"\1\2\3")
        overhead = HEADER + 4 * FRAME_HEADER + TRAILER
        lines = run("find", "raw").stdout.decode().splitlines()
        sizes = {name: int(size.replace(",", "")) for size, name in map(str.split, lines[1:-1])}
        winner = lines[-1].split()[1]

        size = round_trip()
        assert run("show", "packed").stdout.decode().splitlines()[0] == lines[-1]
        assert size == sizes[winner] + overhead, make
        assert size <= round_trip("-r", "none") == sizes["none"] + overhead, make
        assert size <= round_trip("-r", expert), (make, winner)


def no_part_of_the_winner_can_be_done_by_fewer_filters():
    size = 30 * 4096
    Path("noise").write_bytes(instruments.noise(size))

    # Noise is stored as it is, so its frame shows just what the filters did.
    @functools.cache
    def effect(recipe):
        return run("pack", "noise", "-", "-r", recipe).stdout[HEADER:-TRAILER]

    singles = ["none", "bits"] + [f"{kind}:{w}" for kind in ("split", "swap") for w in range(2, 256)]
    for make in [instruments.adc, instruments.big_endian_adc] + [instruments.telemetry] * 100:
        Path("raw").write_bytes(make(size)[:size])
        winner = run("find", "raw", "-b", random.choice("128")).stdout.split()[-1].decode()
        filters = winner.split(",")
        for first, last in itertools.combinations(range(len(filters)), 2):
            part = ",".join(filters[first:last + 1])
            for single in singles + filters:
                assert effect(part) != effect(single), f"in {winner}, {part} is {single}"


def a_large_file_is_sampled_in_the_middle_of_each_quarter():
    blocks = [bytes(BLOCK) if number % 3 == 1 else instruments.noise(BLOCK) for number in range(12)]
    Path("raw").write_bytes(b"".join(blocks))

    # Each 4 KB of zeros takes four bytes.
    assert run("find", "raw").stdout.splitlines()[1].split() == [b"1,024", b"none"]


def pack_uses_the_beam_that_it_is_given():
    Path("raw").write_bytes(instruments.doubles(BLOCK))
    found = [run("find", "raw", "-b", beam).stdout.splitlines()[-1] for beam in ("1", "8")]
    assert found[0] != found[1], found
    assert [run("pack", "raw", "-", "-b", beam).stderr.splitlines()[0] for beam in ("1", "8")] == found


def the_widest_beam_works():
    Path("raw").write_bytes(b"0010 0020 0030 0040 0050 0060 0070\n")
    run("find", "raw", "--beam", "1024")
    round_trip("--beam", "1024")


def files_that_end_near_the_edge_of_a_block_or_batch():
    readings = instruments.adc(BLOCK + 6) * 17
    for size in [BLOCK - 1, BLOCK, BLOCK + 1, 16 * BLOCK, 16 * BLOCK + 7]:
        Path("raw").write_bytes(readings[:size])
        recipe = "swap:8,delta:4:3,delta:1:65535,split:255,split:3,bits"
        round_trip("-r", recipe)
        assert run("pack", "raw", "-", "-r", recipe).stdout == Path("packed").read_bytes(), size
        assert run("unpack", "packed", "-").stdout == readings[:size], size


def unpack_range(start, length):
    """Takes a range of `packed` as a file and as a stream, which have to agree."""
    options = "--from", str(start), "--length", str(length)
    run("unpack", "packed", "back", *options)
    streamed = run("unpack", "-", "-", *options, input=Path("packed").read_bytes()).stdout
    assert streamed == Path("back").read_bytes(), options
    return streamed


def ranges_begin_and_end_anywhere():
    original = (instruments.adc(BLOCK + 6) * 20)[:19 * BLOCK + 11]
    Path("raw").write_bytes(original)
    second, third = 6, 18 * BLOCK + 1  # The second part has more blocks than a stream's batch.
    run("pack", "raw", "packed", "-r", f"bits/{second}=delta:2:1,split:2/{third}=swap:8,delta:4:3")
    edges = [second, second + BLOCK, second + 16 * BLOCK, third, third + BLOCK]
    places = [0] + [edge + step for edge in edges for step in (-1, 0, 1)] + [len(original)]
    for start, end in itertools.combinations_with_replacement(places, 2):
        assert unpack_range(start, end - start) == original[start:end], (start, end)

    for length in BLOCK, 1_000_003:
        assert b"".join(unpack_range(start, length) for start in range(0, len(original), length)) == original


def a_range_can_start_past_4_gb():
    with open("vast", "wb") as file:
        file.seek(5_000_000_000)
        file.write(b"the end")

    run("pack", "vast", "packed", "-r", "none")
    assert unpack_range(4_999_999_998, 5) == b"\0\0the"
    assert b" 5,000,000,007 bytes" in run("unpack", "packed", "-", "--from", "5000000008", code=2).stderr


def check_damage(recipe):
    original = instruments.adc(2 * BLOCK) + instruments.photons(BLOCK) + instruments.noise(5000)
    Path("raw").write_bytes(original)
    good = run("pack", "raw", "-", "-r", recipe).stdout
    assert run("unpack", "-", "-", input=good).stdout == original

    for _ in range(200):
        bad = bytearray(good)
        bad[random.randrange(len(bad))] ^= random.randrange(1, 256)
        done = subprocess.run([os.environ["PROGRAM"], "unpack", "-", "-"], input=bad, capture_output=True)

        # Only blocks that are undamaged may get out.
        assert done.returncode == 1, done.stderr
        assert original.startswith(done.stdout)

        start = random.randrange(len(original))
        done = run("unpack", "-", "-", "--from", str(start), "--length", "9000", input=bad, code=1)
        assert original[start:start + 9000].startswith(done.stdout)


def damage_is_refused():
    check_damage("delta:2:1,split:2")
    check_damage(f"none/6=delta:2:1,split:2/{2 * BLOCK}=split:4,bits/{3 * BLOCK}=none")


def parts_of(packed):
    """Returns each entry of the header, each frame, and whatever comes after the last."""
    entries = [packed[:HEADER]]
    while entries[-1].startswith(b"RFFP"):
        entries.append(packed[len(entries) * HEADER:][:HEADER])

    ends = [int.from_bytes(entry[4:12], "little") for entry in entries]
    frames, at = [], len(entries) * HEADER
    for _ in itertools.chain(*map(range, [0] + ends, ends, itertools.repeat(BLOCK))):
        end = at + FRAME_HEADER + int.from_bytes(packed[at:at + 4], "little")
        frames.append(packed[at:end])
        at = end
    return entries + frames + [packed[at:]]


def mixes_of(files):
    """Cuts and joins packed files in many ways, both between their parts and inside them."""
    for first, second in itertools.permutations(files, 2):
        at = random.randrange(len(first))
        yield first[:at] + second[at:]

        ours, theirs = parts_of(first), parts_of(second)
        for i in range(1, len(ours)):
            yield b"".join(ours[:i] + theirs[i:])
            yield b"".join(ours[:i] + theirs[i:i + 1] + ours[i + 1:])
            yield b"".join(ours[:i] + theirs[-1:])

    for _ in range(30):
        yield b"".join(map(random.choice, zip(*map(parts_of, files))))


def check_mixes(cases):
    for check in lambda body: b"", crc32, crc64:
        originals, files = [], []
        for size, recipe in cases:
            originals.append(record_ending_with(check) * (size // 64))
            Path("raw").write_bytes(originals[-1])
            files.append(run("pack", "raw", "-", "-r", recipe).stdout)

        for mix in dict.fromkeys(mixes_of(files)):
            for out in "back", "-":
                Path("back").write_bytes(b"old")
                done = subprocess.run([os.environ["PROGRAM"], "unpack", "-", out], input=mix, capture_output=True)
                back = Path("back").read_bytes()
                if done.returncode == 0:
                    assert (done.stdout if out == "-" else back) in originals, "a mix was unpacked"
                else:
                    assert done.returncode == 1 and back == b"old" and mix not in files, done.stderr
                    assert done.stderr.startswith(b"refilter: can't read the input: "), done.stderr

            run("unpack", "-", "-", "--from", "60", "--length", "9", input=mix, code=done.returncode)


def a_mix_of_packed_files_is_refused_or_gives_one_of_them():
    check_mixes([(2 * BLOCK + 64, "none")] * 2 + [(2 * BLOCK, "none"), (2 * BLOCK, "bits")])
    check_mixes([(4096, "none/64=bits/128=none")] * 2 + [(4096, "bits/64=bits/128=none"), (4096, "none")])


def a_file_and_a_stream_refuse_the_same_damage():
    readings = instruments.adc(BLOCK + 6) * 18
    for blocks in 0, 1, 15, 16, 17:  # A stream is unpacked 16 blocks at a time.
        original = readings[:blocks * BLOCK]
        Path("raw").write_bytes(original)
        good = run("pack", "raw", "-", "-r", "delta:2:1,split:2").stdout
        header, *frames, trailer = parts_of(good)
        cases = [
            (frames + [trailer, b"\0"], "there's more data after its last block"),
            (frames + [bytes(TRAILER)], "it's damaged, or is a mix of packed files"),
            (frames + [trailer[:-1]], "it's cut short"),
            (frames, "it's cut short"),
        ]
        if blocks > 0:
            *rest, last = frames
            flipped = last[:4] + bytes([last[4] ^ 1]) + last[5:]
            cases += [
                (frames + [trailer, last], "there's more data after its last block"),
                (frames + [last, trailer], "it's damaged, or is a mix of packed files"),
                (rest, "it's cut short"),
                (rest + [last[:-1]], "it's cut short"),
                (rest + [flipped, trailer], f"block {blocks - 1} is damaged"),
            ]
        if blocks > 1:
            cases.append((rest + [rest[-1], trailer], f"block {blocks - 1} is damaged"))

        for parts, reason in cases:
            Path("packed").write_bytes(header + b"".join(parts))
            Path("back").write_bytes(b"old")
            for out in "back", "-":
                done = run("unpack", "packed", out, code=1)
                assert done.stderr.decode() == f"refilter: can't read the input: {reason}\n", done.stderr
                assert original.startswith(done.stdout) and Path("back").read_bytes() == b"old"


def packed_by_hand(magic, values):
    """Follows the format's description, for a file in which each block repeats one of these bytes."""
    header = magic + (len(values) * BLOCK).to_bytes(8, "little") + bytes(24)
    packed = header + crc32(header)
    for number, value in enumerate(values):
        coded = bytes([1, value, 0, 0]) * (BLOCK // 4096)
        packed += len(coded).to_bytes(4, "little") + crc32(bytes([value]) * BLOCK, number) + coded
    return packed if magic == b"RFF1" else packed + crc64(packed)


def a_file_of_many_blocks_that_another_build_packed_unpacks():
    values = random.randbytes(258)  # That's many batches, and more blocks than a byte can count.
    original = b"".join(bytes([value]) * BLOCK for value in values)
    for magic in b"RFF1", b"RFF2":
        Path("packed").write_bytes(packed_by_hand(magic, values))
        run("unpack", "packed", "back")
        assert Path("back").read_bytes() == original, magic
        assert run("unpack", "packed", "-").stdout == original, magic
        for start, length in (0, 1), (256 * BLOCK - 1, BLOCK + 2), (BLOCK + 1, 40 * BLOCK):
            assert unpack_range(start, length) == original[start:start + length], (magic, start)


def input_of_an_unknown_size_is_refused():
    assert b"regular file" in run("pack", "/dev/stdin", "new", input=b"abc", code=2).stderr
    if os.path.exists("/proc/version"):  # Its size is 0, but it isn't empty.
        for out in "new", "-":
            run("pack", "/proc/version", out, code=2)
            run("pack", "/proc/version", out, "--parts", code=2)
        assert run("find", "/proc/version", code=2).stdout == b""
        assert run("find", "/proc/version", "--parts", code=2).stdout == b""

    assert not os.path.exists("new")


def packing_to_a_redirected_output_spares_the_input():
    original = instruments.adc(5000)
    Path("raw").write_bytes(original)
    done = subprocess.run('"$PROGRAM" pack raw - 1<> raw', shell=True, capture_output=True)
    assert done.returncode == 2 and Path("raw").read_bytes() == original, done.stderr


def no_command_writes_to_its_input_by_any_name():
    Path("raw").write_bytes(instruments.adc(5000))
    packed = run("pack", "raw", "-").stdout  # Every command can read this.
    Path("in").write_bytes(packed)
    os.symlink("in", "soft")
    os.link("in", "hard")

    names = ["in", "./in", "soft", "hard"]
    redirects = [">> in", "1<> in", ">> soft", ">> hard"]
    files = names + ["/dev/stdin < in"]
    streams = files + ["- < in", "- < hard", "- <> in"]
    outputs = names + [f"{out} {redirect}" for out in ("-", "/dev/stdout") for redirect in redirects]
    for command, inputs, outs in [
        ("pack", files, outputs),
        ("unpack", streams, outputs),
        ("find", files, redirects),
        ("show", streams, redirects),
    ]:
        for line in map(" ".join, itertools.product([command], inputs, outs)):
            done = subprocess.run(f'"$PROGRAM" {line}', shell=True, capture_output=True)
            assert Path("in").read_bytes() == packed, line
            assert done.returncode == 2, line
            assert done.stderr == b"refilter: the output would overwrite the input\n", line


def other_redirections_are_allowed():
    original = instruments.adc(5000)
    Path("raw").write_bytes(original)
    line = '"$PROGRAM" pack raw - > packed && "$PROGRAM" unpack - - < packed > back'
    subprocess.run(line, shell=True, capture_output=True, check=True)
    assert Path("back").read_bytes() == original

    # One socket may be both streams, since what's written to it isn't what's read.
    ours, theirs = socket.socketpair()
    ours.sendall(Path("packed").read_bytes())
    ours.shutdown(socket.SHUT_WR)
    with theirs:
        subprocess.run([os.environ["PROGRAM"], "unpack", "-", "-"], stdin=theirs, stdout=theirs, check=True)
    assert ours.makefile("rb").read() == original


def signal_once_drafting(number, *arguments, **options):
    """Starts a command, and signals it as soon as it has begun a hidden file."""
    names = set(os.listdir())
    process = subprocess.Popen([os.environ["PROGRAM"], *arguments], stderr=subprocess.PIPE, **options)
    while set(os.listdir()) == names:
        assert process.poll() is None, arguments
        time.sleep(0.001)
    process.send_signal(number)
    return process


def a_signal_stops_the_work_and_leaves_nothing_behind():
    with open("vast", "wb") as file:
        file.truncate(1 << 40)  # This takes no room, but minutes to pack.
    with open("far", "wb") as file:
        header = b"RFF2" + (1 << 56).to_bytes(8, "little") + bytes(24)
        file.write(header + crc32(header))
        file.truncate(1 << 40)  # These are empty frames, which take minutes to pass on the way to a range.
    Path("raw").write_bytes(instruments.adc(BLOCK))
    start = run("pack", "raw", "-").stdout[:1000]
    Path("kept").write_bytes(b"old")
    os.symlink("kept", "to_kept")
    names = set(os.listdir())

    for number, out in itertools.product([signal.SIGINT, signal.SIGTERM, signal.SIGHUP], ["kept", "to_kept"]):
        reading, writing = os.pipe()
        os.write(writing, start)  # The rest never comes.
        for arguments in ["pack", "vast", out], ["unpack", "-", out], ["unpack", "far", out, "--from", str(1 << 56)]:
            process = signal_once_drafting(
                number, *arguments, stdin=reading, preexec_fn=lambda: signal.signal(number, signal.SIG_DFL)
            )
            assert process.wait() == -number, (arguments, process.returncode)
            assert set(os.listdir()) == names and Path("kept").read_bytes() == b"old", (number, arguments)
        os.close(reading)
        os.close(writing)


def a_signal_ends_a_long_search_or_a_blocked_write_at_once():
    Path("raw").write_bytes(instruments.adc(4 * BLOCK))
    names = set(os.listdir())
    one_core = {**os.environ, "STET_CORES": "1"}  # So the widest search takes seconds on any machine.
    for arguments in ["new", "-b", "1024"], ["new", "-p", "-b", "64"], ["-", "-r", "none"], ["/dev/stdout", "-r", "none"]:
        command = [os.environ["PROGRAM"], "pack", "raw", *arguments]
        with subprocess.Popen(command, stdout=subprocess.PIPE, stderr=subprocess.PIPE, env=one_core) as process:
            time.sleep(0.3)
            process.terminate()

            # If it had been ended by its grace period running out, it would have said so.
            assert (process.wait(), process.stderr.read()) == (-signal.SIGTERM, b""), arguments
            assert set(os.listdir()) == names, arguments


def a_hangup_is_ignored_under_nohup():
    Path("raw").write_bytes(instruments.adc(BLOCK))
    packed = run("pack", "raw", "-").stdout
    reading, writing = os.pipe()
    os.write(writing, packed[:1000])
    process = signal_once_drafting(
        signal.SIGHUP, "unpack", "-", "back", stdin=reading,
        preexec_fn=lambda: signal.signal(signal.SIGHUP, signal.SIG_IGN),
    )
    os.close(reading)
    with open(writing, "wb") as rest:
        rest.write(packed[1000:])
    assert process.wait() == 0 and Path("back").read_bytes() == Path("raw").read_bytes()


def any_number_of_cores_writes_the_same():
    Path("raw").write_bytes(instruments.camera(BLOCK + 2000) * 21)
    expected = run("pack", "raw", "-").stdout, run("find", "raw").stdout
    for cores in "1", "3", "16":
        os.environ["STET_CORES"] = cores
        round_trip()
        assert (Path("packed").read_bytes(), run("find", "raw").stdout) == expected, cores
        assert run("unpack", "packed", "-").stdout == Path("raw").read_bytes(), cores


def an_output_keeps_its_mode_and_a_link_stays_a_link():
    Path("raw").write_bytes(instruments.adc(2 * BLOCK))
    run("pack", "raw", "packed")
    target = Path("target")
    os.symlink(target, "link")
    for out in "target", "link":
        target.write_bytes(b"old")
        target.chmod(0o640)
        run("unpack", "packed", out)
        assert target.read_bytes() == Path("raw").read_bytes()
        assert target.stat().st_mode & 0o777 == 0o640 and os.path.islink("link")

    run("unpack", "packed", os.devnull)
    run("unpack", "packed", "missing/out", code=2)


def mode_of(path):
    return os.stat(path).st_mode & 0o7777


def a_new_output_lacks_what_its_input_denies_to_other_people():
    Path("raw").write_bytes(instruments.adc(5000))
    run("pack", "raw", "packed")
    os.mkdir("made")
    odd = os.fsdecode(b"made/\xff")
    os.symlink("made/new", "dangling")
    os.symlink(os.path.abspath("dangling"), "chained")
    os.symlink(odd, "to_odd")
    routes = [("made/new", "made/new"), ("dangling", "made/new"), ("chained", "made/new")]
    if sys.platform == "linux":  # Others may insist on UTF-8 names.
        routes += [(odd, odd), ("to_odd", odd)]

    def check(umask, mode, expected):
        for (command, source), (out, made) in itertools.product([("pack", "raw"), ("unpack", "packed")], routes):
            os.chmod(source, mode)
            run(command, source, out, *(["-r", "bits"] if command == "pack" else []), umask=umask)
            assert mode_of(made) == expected, (command, out, oct(umask), oct(mode), oct(mode_of(made)))
            os.remove(made)

    for umask, mode, expected in [
        (0o022, 0o600, 0o600), (0o022, 0o400, 0o600), (0o022, 0o640, 0o640), (0o022, 0o777, 0o644),
        (0o077, 0o644, 0o600), (0o000, 0o604, 0o604), (0o002, 0o6770, 0o660), (0o222, 0o640, 0o440),
    ]:
        check(umask, mode, expected)

    # A folder's default ACL takes the place of the umask. This one gives everyone everything.
    everyone = struct.pack("<I" + "HHi" * 3, 2, 0x01, 7, -1, 0x04, 7, -1, 0x20, 7, -1)
    try:
        os.setxattr("made", "system.posix_acl_default", everyone)
    except (AttributeError, OSError):
        return  # This disk has no ACLs.
    check(0o022, 0o600, 0o600)
    check(0o022, 0o660, 0o660)


def a_new_output_is_closed_to_people_that_a_group_or_an_acl_kept_out():
    Path("raw").write_bytes(instruments.adc(5000))
    run("pack", "raw", "packed")

    def check(prepare, expected):
        for source, line in [("raw", "pack raw"), *(("packed", f"unpack {how} packed") for how in ("", "- <", "- <>"))]:
            shutil.copyfile(source, "copy")
            prepare("copy")
            subprocess.run(f'"$PROGRAM" {line.replace(source, "copy")} fresh', shell=True, check=True,
                           umask=0o022, capture_output=True)
            assert mode_of("fresh") == expected, (line, oct(mode_of("copy")), oct(mode_of("fresh")))
            os.remove("copy")
            os.remove("fresh")

    for group in ({1234} if os.geteuid() == 0 else set(os.getgroups())) - {os.stat("raw").st_gid}:
        for mode, expected in (0o640, 0o600), (0o604, 0o600), (0o644, 0o644):
            check(lambda name: (os.chown(name, -1, group), os.chmod(name, mode)), expected)

    # The first admits user 1234, and neither the file's group nor others. The mode then reads 0640.
    rights = [(4, 0, 4, 0)] + [random.choices(range(8), k=4) for _ in range(20)]
    try:
        for colleague, group, mask, others in rights:
            entries = 0x01, 6, -1, 0x02, colleague, 1234, 0x04, group, -1, 0x10, mask, -1, 0x20, others, -1
            acl = struct.pack("<I" + "HHi" * 5, 2, *entries)
            check(lambda name: os.setxattr(name, "system.posix_acl_access", acl), 0o600)
        check(lambda name: (os.setxattr(name, "user.note", b"no ACL"), os.chmod(name, 0o644)), 0o644)
    except (AttributeError, OSError):
        pass  # This disk has no ACLs.


def only_a_regular_input_limits_only_a_new_output():
    Path("raw").write_bytes(instruments.adc(5000))
    run("pack", "raw", "packed")
    os.chmod("packed", 0o600)
    os.symlink("packed", "to_packed")
    os.mkfifo("fifo", 0o600)
    for name, label, mode in ("shared", b"", 0o640), ("labeled", b"run7", 0o600):
        Path(name).write_bytes(label + Path("packed").read_bytes())
        os.chmod(name, mode)

    for line, expected in [
        ('"$PROGRAM" unpack to_packed fresh', 0o600),
        ('"$PROGRAM" unpack /dev/stdin fresh < packed', 0o600),
        ('"$PROGRAM" unpack - fresh < packed', 0o600),
        ('"$PROGRAM" unpack - fresh <> packed', 0o600),
        ('"$PROGRAM" unpack - fresh < shared', 0o640),
        ('"$PROGRAM" unpack - fresh <> shared', 0o640),
        ('cp -p packed gone && { rm gone; "$PROGRAM" unpack - fresh; } <> gone', 0o600),
        ('{ dd bs=4 count=1 >/dev/null 2>&1; "$PROGRAM" unpack - fresh; } < labeled', 0o600),
        ('cat packed | "$PROGRAM" unpack - fresh', 0o644),
        ('cat packed | "$PROGRAM" unpack /dev/stdin fresh', 0o644),
        ('cat packed > fifo & "$PROGRAM" unpack fifo fresh', 0o644),
        ('touch fresh && chmod 664 fresh && "$PROGRAM" unpack packed fresh', 0o664),
    ]:
        subprocess.run(line, shell=True, check=True, umask=0o022)
        assert mode_of("fresh") == expected and Path("fresh").read_bytes() == Path("raw").read_bytes(), line
        os.remove("fresh")


run_tests()
