#!/usr/bin/env python3
"""Checks that the search finds the rows of wide images."""
import math
import random
import sys
from pathlib import Path

sys.dont_write_bytecode = True
import instruments
from program import round_trip
from runner import run_tests


def image(size, width, row, order="little"):
    """Rows of `row` bytes. Each pixel is its column's offset, plus two bits of noise."""
    columns = [random.randrange(min(4096, 256**width - 3)) for _ in range(row // width)]
    choices = [[(offset + noise).to_bytes(width, order) for noise in range(4)] for offset in columns]
    return b"".join(choices[i % len(choices)][noise & 3] for i, noise in enumerate(random.randbytes(size // width)))


def rows_of_64_kb_are_found():
    for width, expert in (2, "delta:2:32768,split:2"), (8, "delta:8:8192,split:8"):
        Path("raw").write_bytes(image(4_000_000, width, 65_536))
        for options in [], ["--parts"]:
            assert round_trip(*options) <= 1.1 * round_trip("-r", expert), (expert, options)


def any_row_that_a_delta_can_reach_is_found():
    for width in 1, 2, 3, 4, 8:
        edges = [65_535, 65_536 + width, 131_070, 131_072]
        for limit in edges + [random.randrange(256, 65_536), random.randrange(65_536, 131_072)]:
            row, order = limit // width * width, random.choice(["little", "big"])
            Path("raw").write_bytes(image(random.randrange(1_000_000, 1_400_000), width, row, order))
            split = f",split:{width}" if width > 1 else ""
            experts = [
                f"{swap}delta:{step}:{row // step}{split}"
                for step in (1, 2, 4, 8) if row % step == 0 and row // step <= 65_535
                for swap in ([""] if step == 1 else ["", f"swap:{step},"])
            ]

            # No delta reaches a long row of an odd size, but that still has to pack.
            best = min(round_trip("-r", expert) for expert in experts + ["none"])
            assert round_trip() <= 1.1 * best, (width, row, order)


def a_wave_that_also_repeats_far_apart_packs_no_worse_for_it():
    Path("raw").write_bytes(instruments.pack(">h", [int(20000 * math.sin(i / 90)) for i in range(1_000_000)]))
    assert round_trip() <= round_trip("-r", "swap:2,delta:2:1,swap:2,delta:2:20923,delta:1:4,split:2")
    Path("raw").write_bytes(instruments.pack("<h", [int(20000 * math.sin(i / 411)) for i in range(2_000_000)]))
    assert round_trip() <= round_trip("-r", "delta:2:1,swap:2,delta:2:2,split:2")


run_tests()
