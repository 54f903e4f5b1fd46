#!/usr/bin/env python3
"""Unpacks ranges that cross blocks, batches and parts."""
import itertools
import sys
from pathlib import Path

sys.dont_write_bytecode = True
import instruments
from program import BLOCK, run, unpack_range
from runner import run_tests


def ranges_begin_and_end_anywhere():
    original = (instruments.adc(BLOCK + 6) * 20)[:19 * BLOCK + 11]
    Path("raw").write_bytes(original)
    second, third = 6, 18 * BLOCK + 1  # The second part has more blocks than a stream's batch.
    run("pack", "raw", "packed", "-r", f"bits/{second}=delta:2:1,split:2/{third}=swap:8,delta:4:3")
    edges = [second, second + BLOCK, second + 16 * BLOCK, third, third + BLOCK]
    places = [0] + [edge + step for edge in edges for step in (-1, 0, 1)] + [len(original)]
    for start, end in itertools.combinations_with_replacement(places, 2):
        assert unpack_range(start, end - start) == original[start:end], (start, end)

    for length in BLOCK, 1_000_003:
        assert b"".join(unpack_range(start, length) for start in range(0, len(original), length)) == original


def a_range_can_start_past_4_gb():
    with open("vast", "wb") as file:
        file.seek(5_000_000_000)
        file.write(b"the end")

    run("pack", "vast", "packed", "-r", "none")
    assert unpack_range(4_999_999_998, 5) == b"\0\0the"
    assert b" 5,000,000,007 bytes" in run("unpack", "packed", "-", "--from", "5000000008", code=2).stderr


run_tests()
