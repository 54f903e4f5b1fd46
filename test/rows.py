#!/usr/bin/env python3
"""Checks that the search finds the rows of wide images. It starts in an empty folder."""
import random
import sys
from pathlib import Path

sys.dont_write_bytecode = True
from program import round_trip


def image(size, width, row, order="little"):
    """Rows of `row` bytes. Each pixel is its column's offset, plus two bits of noise."""
    columns = [random.randrange(min(4096, 256**width - 3)) for _ in range(row // width)]
    choices = [[(offset + noise).to_bytes(width, order) for noise in range(4)] for offset in columns]
    return b"".join(choices[i % len(choices)][noise & 3] for i, noise in enumerate(random.randbytes(size // width)))


def rows_of_64_kb_are_found():
    for width, expert in (2, "delta:2:32768,split:2"), (8, "delta:8:8192,split:8"):
        Path("raw").write_bytes(image(4_000_000, width, 65_536))
        for options in [], ["--parts"]:
            assert round_trip(*options) <= 1.1 * round_trip("-r", expert), (expert, options)


random.seed(1)
rows_of_64_kb_are_found()
