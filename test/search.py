#!/usr/bin/env python3
"""Checks what the search finds in files of a real size."""
import functools
import itertools
import random
import sys
from pathlib import Path

sys.dont_write_bytecode = True
import instruments
from program import BLOCK, FRAME_HEADER, HEADER, TRAILER, round_trip, run
from runner import run_tests


def the_winner_matches_what_an_expert_would_choose():
    for make, expert in [
        (instruments.adc, "delta:2:1,split:2"),
        (instruments.big_endian_adc, "swap:2,delta:2:1,split:2"),
        (instruments.accelerometer, "delta:2:3,split:2"),
        (instruments.track, "delta:4:5,split:4"),
        (instruments.timestamps, "swap:8,delta:8:1,split:8"),
        (instruments.camera, "delta:2:1000,split:2"),
        (instruments.photons, "split:4,bits"),
        (instruments.doubles, "delta:8:1,delta:8:1,split:8"),
        (instruments.noise, "none"),
    ]:
        # The sample is all of this file, so the sizes that `find` prints have to be exact.
        Path("raw").write_bytes(make(3 * BLOCK + 5000) + b"\1\2\3")
        overhead = HEADER + 4 * FRAME_HEADER + TRAILER
        lines = run("find", "raw").stdout.decode().splitlines()
        sizes = {name: int(size.replace(",", "")) for size, name in map(str.split, lines[1:-1])}
        winner = lines[-1].split()[1]

        size = round_trip()
        assert run("show", "packed").stdout.decode().splitlines()[0] == lines[-1]
        assert size == sizes[winner] + overhead, make
        assert size <= round_trip("-r", "none") == sizes["none"] + overhead, make
        assert size <= round_trip("-r", expert), (make, winner)


def no_part_of_the_winner_can_be_done_by_fewer_filters():
    size = 30 * 4096
    Path("noise").write_bytes(instruments.noise(size))

    # Noise is stored as it is, so its frame shows just what the filters did.
    @functools.cache
    def effect(recipe):
        return run("pack", "noise", "-", "-r", recipe).stdout[HEADER:-TRAILER]

    singles = ["none", "bits"] + [f"{kind}:{w}" for kind in ("split", "swap") for w in range(2, 256)]
    for make in [instruments.adc, instruments.big_endian_adc] + [instruments.telemetry] * 100:
        Path("raw").write_bytes(make(size)[:size])
        winner = run("find", "raw", "-b", random.choice("128")).stdout.split()[-1].decode()
        filters = winner.split(",")
        for first, last in itertools.combinations(range(len(filters)), 2):
            part = ",".join(filters[first:last + 1])
            for single in singles + filters:
                assert effect(part) != effect(single), f"in {winner}, {part} is {single}"


def a_large_file_is_sampled_in_the_middle_of_each_quarter():
    blocks = [bytes(BLOCK) if number % 3 == 1 else instruments.noise(BLOCK) for number in range(12)]
    Path("raw").write_bytes(b"".join(blocks))

    # Each 4 KB of zeros takes four bytes.
    assert run("find", "raw").stdout.splitlines()[1].split() == [b"1,024", b"none"]


def pack_uses_the_beam_that_it_is_given():
    Path("raw").write_bytes(instruments.doubles(BLOCK))
    found = [run("find", "raw", "-b", beam).stdout.splitlines()[-1] for beam in ("1", "8")]
    assert found[0] != found[1], found
    assert [run("pack", "raw", "-", "-b", beam).stderr.splitlines()[0] for beam in ("1", "8")] == found


def the_widest_beam_works():
    Path("raw").write_bytes(b"0010 0020 0030 0040 0050 0060 0070\n")
    run("find", "raw", "--beam", "1024")
    round_trip("--beam", "1024")


run_tests()
