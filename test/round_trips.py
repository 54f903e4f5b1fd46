#!/usr/bin/env python3
"""Packs and unpacks files of a real size."""
import os
import random
import sys
from pathlib import Path

sys.dont_write_bytecode = True
import instruments
from checksums import crc32, crc64
from program import BLOCK, check_peak_memory, round_trip, run, unpack_range
from runner import run_tests


def a_large_file_takes_little_memory():
    with open("raw", "wb") as file:
        piece = instruments.adc(100_002)
        for _ in range(2500):
            file.write(piece)
        file.write(b"!")

    assert round_trip() < 100_000_000
    for start, length in (len(piece) * 1200, len(piece) * 10), (len(piece), len(piece) * 2400):
        run("unpack", "packed", "back", "--from", str(start), "--length", str(length))
        with open("back", "rb") as file:
            assert all(file.read(len(piece)) == piece for _ in range(length // len(piece)))
            assert file.read() == b""

    check_peak_memory()


def files_that_end_near_the_edge_of_a_block_or_batch():
    readings = instruments.adc(BLOCK + 6) * 17
    for size in [BLOCK - 1, BLOCK, BLOCK + 1, 16 * BLOCK, 16 * BLOCK + 7]:
        Path("raw").write_bytes(readings[:size])
        recipe = "swap:8,delta:4:3,delta:1:65535,split:255,split:3,bits"
        round_trip("-r", recipe)
        assert run("pack", "raw", "-", "-r", recipe).stdout == Path("packed").read_bytes(), size
        assert run("unpack", "packed", "-").stdout == readings[:size], size


def packed_by_hand(magic, values):
    """Follows the format's description, for a file in which each block repeats one of these bytes."""
    header = magic + (len(values) * BLOCK).to_bytes(8, "little") + bytes(24)
    packed = header + crc32(header)
    for number, value in enumerate(values):
        coded = bytes([1, value, 0, 0]) * (BLOCK // 4096)
        packed += len(coded).to_bytes(4, "little") + crc32(bytes([value]) * BLOCK, number) + coded
    return packed if magic == b"RFF1" else packed + crc64(packed)


def a_file_of_many_blocks_that_another_build_packed_unpacks():
    values = random.randbytes(258)  # That's many batches, and more blocks than a byte can count.
    original = b"".join(bytes([value]) * BLOCK for value in values)
    for magic in b"RFF1", b"RFF2":
        Path("packed").write_bytes(packed_by_hand(magic, values))
        run("unpack", "packed", "back")
        assert Path("back").read_bytes() == original, magic
        assert run("unpack", "packed", "-").stdout == original, magic
        for start, length in (0, 1), (256 * BLOCK - 1, BLOCK + 2), (BLOCK + 1, 40 * BLOCK):
            assert unpack_range(start, length) == original[start:start + length], (magic, start)


def any_number_of_cores_writes_the_same():
    Path("raw").write_bytes(instruments.camera(BLOCK + 2000) * 21)
    expected = run("pack", "raw", "-").stdout, run("find", "raw").stdout
    for cores in "1", "3", "16":
        os.environ["STET_CORES"] = cores
        round_trip()
        assert (Path("packed").read_bytes(), run("find", "raw").stdout) == expected, cores
        assert run("unpack", "packed", "-").stdout == Path("raw").read_bytes(), cores


run_tests()
