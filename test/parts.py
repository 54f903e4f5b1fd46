#!/usr/bin/env python3
"""Tries recipes with parts, and --parts, on files of a real size."""
import itertools
import os
import random
import sys
from pathlib import Path

sys.dont_write_bytecode = True
import instruments
from program import BLOCK, check_peak_memory, round_trip, run
from runner import run_tests


def recipe_of(packed):
    return run("show", packed).stdout.split()[1].decode()


def pack_in_parts(original, *options):
    """Checks all that --parts promises for any file, and returns the size and the recipe's parts."""
    Path("raw").write_bytes(original)
    baseline = min(run("pack", "raw", "-", "-r", "none").stdout, run("pack", "raw", "-", *options).stdout, key=len)
    size = round_trip("--parts", *options)
    packed, recipe = Path("packed").read_bytes(), recipe_of("packed")
    assert packed == baseline or 100 * size <= 99 * len(baseline), recipe

    streamed = run("pack", "raw", "-", "-p", *options)
    assert streamed.stdout == packed == run("pack", "raw", "-", "-r", recipe).stdout, recipe
    assert run("find", "raw", "-p", *options).stdout == streamed.stderr, recipe
    return size, recipe.split("/")


def kinds_that_take_turns_too_often_get_1000_parts_in_little_memory():
    turn = instruments.camera(BLOCK) + instruments.doubles(BLOCK)
    with open("raw", "wb") as file:
        for _ in range(550):
            file.write(turn)

    usual = round_trip()
    assert round_trip("--parts") < 0.8 * usual
    assert 990 <= len(recipe_of("packed").split("/")) <= 1000
    check_peak_memory()


def auto_is_what_find_gives_on_that_part_alone():
    # The last piece is too large to be sampled whole, and only its sampled blocks are noise.
    patchy = [instruments.noise(BLOCK) if number % 3 == 1 else bytes(range(256)) * 1024 for number in range(12)]
    pieces = [b"HEAD", instruments.doubles(BLOCK), instruments.camera(BLOCK + 2001), b"".join(patchy)]
    starts = [0, *itertools.accumulate(map(len, pieces[:-1]))]
    for beam in "1", "8":
        chains, separate = [], 0
        for piece in pieces:
            Path("raw").write_bytes(piece)
            chains.append(run("find", "raw", "-b", beam).stdout.split()[-1].decode())
            separate += round_trip("-r", chains[-1])

        Path("raw").write_bytes(b"".join(pieces))
        assert round_trip("-b", beam, "-r", "auto" + "".join(f"/{start}=auto" for start in starts[1:])) <= separate
        assert recipe_of("packed") == chains[0] + "".join(map("/{}={}".format, starts[1:], chains[1:]))


def the_longest_recipe_works_as_a_file_and_as_a_stream():
    original = instruments.adc(BLOCK + 6) * 20
    Path("raw").write_bytes(original)
    chain = ",".join(["delta:1:65535"] * 6)
    starts = sorted(random.sample(range(1, 2 * BLOCK), 998)) + [19 * BLOCK]
    recipe = chain + "".join(f"/{start}={chain}" for start in starts)
    round_trip("-r", recipe)
    streamed = run("pack", "raw", "-", "-r", recipe)
    assert streamed.stdout == Path("packed").read_bytes()
    assert streamed.stderr.split()[1].decode() == recipe_of("packed") == recipe
    assert run("unpack", "-", "-", input=streamed.stdout).stdout == original
    assert b"recipe" in run("pack", "raw", "new", "-r", f"{recipe}/{20 * BLOCK}=none", code=2).stderr


def parts_take_account_of_blocks_that_the_sample_misses():
    # Only the sampled blocks are silent.
    loud = instruments.adc(BLOCK)
    size, _ = pack_in_parts(b"".join(bytes(BLOCK) if number % 3 == 1 else loud for number in range(12)))
    assert size <= round_trip("-r", "delta:2:1,split:2") < 0.6 * round_trip()

    # Only the sampled blocks gain by a filter, and the others lose by it.
    ramp = bytes(i // 256 % 256 for i in range(BLOCK))
    few = bytes(random.choices(b"\x00\x11\x57\xc9", k=BLOCK))
    size, _ = pack_in_parts(b"".join(ramp if number % 3 == 1 else few for number in range(12)))
    assert size <= round_trip("-r", "none") < round_trip()


def parts_come_close_to_the_pieces_packed_separately():
    makers = [
        instruments.camera, instruments.grid, instruments.stereo,
        instruments.timestamps, instruments.doubles, instruments.big_endian_adc,
    ]
    kinds = [make(16 * BLOCK) for make in makers]
    for size in 16 * BLOCK, 4_000_000:  # The second ends partway through a block.
        pieces, separate = [kind[:size] for kind in kinds], []
        for piece in pieces:
            Path("raw").write_bytes(piece)
            separate.append(round_trip())

        for count in 3, 6:
            packed, parts = pack_in_parts(b"".join(pieces[:count]))
            assert packed <= 1.1 * sum(separate[:count]) and len(parts) <= 3 * count, parts

    for make, kind in zip(makers, kinds):
        assert len(pack_in_parts(kind)[1]) == 1, make


def parts_find_a_kind_that_looks_like_noise():
    rows = (instruments.noise(3001) * 300)[:3 * BLOCK]
    size, _ = pack_in_parts(instruments.noise(20 * BLOCK) + rows + instruments.noise(BLOCK))
    assert size < 22 * BLOCK


def parts_that_would_save_less_than_a_hundredth_are_not_made():
    for readings, count in (3000, 1), (60_000, 2):
        original = instruments.noise(8 * BLOCK) + instruments.adc(readings)
        size, parts = pack_in_parts(original + instruments.noise(BLOCK - readings), "-b", "2")
        assert len(parts) <= count and (size < round_trip("-r", "none")) == (count > 1), parts


def parts_are_searched_with_the_beam_that_is_given():
    original = instruments.noise(6 * BLOCK) + instruments.doubles(BLOCK) + instruments.noise(BLOCK)
    assert pack_in_parts(original, "-b", "8")[0] < pack_in_parts(original, "-b", "1")[0]


def any_number_of_cores_finds_the_same_parts():
    Path("raw").write_bytes((instruments.camera(700_000) + instruments.track(900_000)) * 3)
    expected = run("pack", "raw", "-", "-p").stdout
    assert expected.startswith(b"RFFP")
    for cores in "1", "3", "16":
        assert run("pack", "raw", "-", "-p", env={**os.environ, "STET_CORES": cores}).stdout == expected, cores


run_tests()
