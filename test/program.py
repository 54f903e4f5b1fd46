"""Runs the built program, $PROGRAM, for the scripts beside this."""
import filecmp
import os
import subprocess

BLOCK = 1 << 18


def run(*arguments, code=0, **options):
    done = subprocess.run([os.environ["PROGRAM"], *arguments], capture_output=True, **options)
    assert done.returncode == code, (arguments, done.returncode, done.stderr)
    return done


def round_trip(*options):
    """Packs and unpacks the file `raw`, and returns the packed size."""
    run("pack", "raw", "packed", *options)
    run("unpack", "packed", "back")
    filecmp.clear_cache()
    assert filecmp.cmp("raw", "back", shallow=False), options
    return os.path.getsize("packed")


def crc64(data):
    """xz's, a bit at a time."""
    register = ones = (1 << 64) - 1
    for byte in data:
        register ^= byte
        for _ in range(8):
            register = register >> 1 ^ (0xC96C5795D7870F42 if register & 1 else 0)
    return register ^ ones
