#!/usr/bin/env python3
"""Unpacks files that are damaged, cut short or mixed."""
import itertools
import os
import random
import subprocess
import sys
from pathlib import Path

sys.dont_write_bytecode = True
import instruments
from checksums import crc32, crc64, record_ending_with
from program import BLOCK, FRAME_HEADER, HEADER, TRAILER, run
from runner import run_tests


def check_damage(recipe):
    original = instruments.adc(2 * BLOCK) + instruments.photons(BLOCK) + instruments.noise(5000)
    Path("raw").write_bytes(original)
    good = run("pack", "raw", "-", "-r", recipe).stdout
    assert run("unpack", "-", "-", input=good).stdout == original

    for _ in range(200):
        bad = bytearray(good)
        bad[random.randrange(len(bad))] ^= random.randrange(1, 256)
        done = subprocess.run([os.environ["PROGRAM"], "unpack", "-", "-"], input=bad, capture_output=True)

        # Only blocks that are undamaged may get out.
        assert done.returncode == 1, done.stderr
        assert original.startswith(done.stdout)

        start = random.randrange(len(original))
        done = run("unpack", "-", "-", "--from", str(start), "--length", "9000", input=bad, code=1)
        assert original[start:start + 9000].startswith(done.stdout)


def damage_is_refused():
    check_damage("delta:2:1,split:2")
    check_damage(f"none/6=delta:2:1,split:2/{2 * BLOCK}=split:4,bits/{3 * BLOCK}=none")


def parts_of(packed):
    """Returns each entry of the header, each frame, and whatever comes after the last."""
    entries = [packed[:HEADER]]
    while entries[-1].startswith(b"RFFP"):
        entries.append(packed[len(entries) * HEADER:][:HEADER])

    ends = [int.from_bytes(entry[4:12], "little") for entry in entries]
    frames, at = [], len(entries) * HEADER
    for _ in itertools.chain(*map(range, [0] + ends, ends, itertools.repeat(BLOCK))):
        end = at + FRAME_HEADER + int.from_bytes(packed[at:at + 4], "little")
        frames.append(packed[at:end])
        at = end
    return entries + frames + [packed[at:]]


def mixes_of(files):
    """Cuts and joins packed files in many ways, both between their parts and inside them."""
    for first, second in itertools.permutations(files, 2):
        at = random.randrange(len(first))
        yield first[:at] + second[at:]

        ours, theirs = parts_of(first), parts_of(second)
        for i in range(1, len(ours)):
            yield b"".join(ours[:i] + theirs[i:])
            yield b"".join(ours[:i] + theirs[i:i + 1] + ours[i + 1:])
            yield b"".join(ours[:i] + theirs[-1:])

    for _ in range(30):
        yield b"".join(map(random.choice, zip(*map(parts_of, files))))


def check_mixes(cases):
    for check in lambda body: b"", crc32, crc64:
        originals, files = [], []
        for size, recipe in cases:
            originals.append(record_ending_with(check) * (size // 64))
            Path("raw").write_bytes(originals[-1])
            files.append(run("pack", "raw", "-", "-r", recipe).stdout)

        for mix in dict.fromkeys(mixes_of(files)):
            for out in "back", "-":
                Path("back").write_bytes(b"old")
                done = subprocess.run([os.environ["PROGRAM"], "unpack", "-", out], input=mix, capture_output=True)
                back = Path("back").read_bytes()
                if done.returncode == 0:
                    assert (done.stdout if out == "-" else back) in originals, "a mix was unpacked"
                else:
                    assert done.returncode == 1 and back == b"old" and mix not in files, done.stderr
                    assert done.stderr.startswith(b"refilter: can't read the input: "), done.stderr

            run("unpack", "-", "-", "--from", "60", "--length", "9", input=mix, code=done.returncode)


def a_mix_of_packed_files_is_refused_or_gives_one_of_them():
    check_mixes([(2 * BLOCK + 64, "none")] * 2 + [(2 * BLOCK, "none"), (2 * BLOCK, "bits")])
    check_mixes([(4096, "none/64=bits/128=none")] * 2 + [(4096, "bits/64=bits/128=none"), (4096, "none")])


def a_file_and_a_stream_refuse_the_same_damage():
    readings = instruments.adc(BLOCK + 6) * 18
    for blocks in 0, 1, 15, 16, 17:  # A stream is unpacked 16 blocks at a time.
        original = readings[:blocks * BLOCK]
        Path("raw").write_bytes(original)
        good = run("pack", "raw", "-", "-r", "delta:2:1,split:2").stdout
        header, *frames, trailer = parts_of(good)
        cases = [
            (frames + [trailer, b"\0"], "there's more data after its last block"),
            (frames + [bytes(TRAILER)], "it's damaged, or is a mix of packed files"),
            (frames + [trailer[:-1]], "it's cut short"),
            (frames, "it's cut short"),
        ]
        if blocks > 0:
            *rest, last = frames
            flipped = last[:4] + bytes([last[4] ^ 1]) + last[5:]
            cases += [
                (frames + [trailer, last], "there's more data after its last block"),
                (frames + [last, trailer], "it's damaged, or is a mix of packed files"),
                (rest, "it's cut short"),
                (rest + [last[:-1]], "it's cut short"),
                (rest + [flipped, trailer], f"block {blocks - 1} is damaged"),
            ]
        if blocks > 1:
            cases.append((rest + [rest[-1], trailer], f"block {blocks - 1} is damaged"))

        for parts, reason in cases:
            Path("packed").write_bytes(header + b"".join(parts))
            Path("back").write_bytes(b"old")
            for out in "back", "-":
                done = run("unpack", "packed", out, code=1)
                assert done.stderr.decode() == f"refilter: can't read the input: {reason}\n", done.stderr
                assert original.startswith(done.stdout) and Path("back").read_bytes() == b"old"


run_tests()
