"""Runs the built program, $PROGRAM, for the scripts beside this."""
import filecmp
import os
import resource
import subprocess
import sys
from pathlib import Path

# The sizes in bytes that the format at the top of src/packed.stet gives.
BLOCK = 1 << 18
HEADER = 40
FRAME_HEADER = 8
TRAILER = 8


def run(*arguments, code=0, **options):
    done = subprocess.run([os.environ["PROGRAM"], *arguments], capture_output=True, **options)
    assert done.returncode == code, (arguments, done.returncode, done.stderr)
    return done


def round_trip(*options):
    """Packs and unpacks the file `raw`, and returns the packed size."""
    run("pack", "raw", "packed", *options)
    run("unpack", "packed", "back")
    filecmp.clear_cache()
    assert filecmp.cmp("raw", "back", shallow=False), options
    return os.path.getsize("packed")


def unpack_range(start, length):
    """Takes a range of `packed` as a file and as a stream, which have to agree."""
    options = "--from", str(start), "--length", str(length)
    run("unpack", "packed", "back", *options)
    streamed = run("unpack", "-", "-", *options, input=Path("packed").read_bytes()).stdout
    assert streamed == Path("back").read_bytes(), options
    return streamed


def check_peak_memory():
    """Covers every run of the program by this test. A run also counts what the test held as it began."""
    peak = resource.getrusage(resource.RUSAGE_CHILDREN).ru_maxrss
    assert peak < 64 * (1 << 20 if sys.platform == "darwin" else 1 << 10), peak
