#!/usr/bin/env python3
"""Packs files that are being written in ways that leave their size and time alone."""
import mmap
import os
import random
import subprocess
import sys
import threading
import time
from pathlib import Path

sys.dont_write_bytecode = True
import instruments
from checksums import crc32, crc64, record_ending_with
from program import BLOCK, round_trip, run
from runner import run_tests


def pack_around(meanwhile, head, *options):
    """Packs `raw` to a pipe, and calls `meanwhile` once `head` bytes have come out of it.

    The result has to be the file as it is afterward, or else a refusal. Returns whether it's refused.
    """
    command = [os.environ["PROGRAM"], "pack", "raw", "-", *options]
    with subprocess.Popen(command, stdout=subprocess.PIPE, stderr=subprocess.PIPE) as process:
        packed = process.stdout.read(head)
        meanwhile()
        packed += process.stdout.read()
        message = process.stderr.read()

    if process.returncode == 0:
        assert run("unpack", "-", "-", input=packed).stdout == Path("raw").read_bytes(), options
        return False

    assert (process.returncode, message) == (2, b'refilter: "raw": it has changed since it was read\n'), message
    run("unpack", "-", os.devnull, input=packed, code=1)
    return True


def mapped(contents):
    """Makes `raw` through a map. Its pages are then dirty, so later writes don't change its time."""
    with open("raw", "w+b") as file:
        file.truncate(len(contents))
        memory = mmap.mmap(file.fileno(), 0)
    memory[:] = contents
    return memory


def a_file_that_one_long_write_is_filling_is_not_packed_half_written():
    blocks = 1024
    with open("raw", "wb", buffering=0) as file:
        file.seek(blocks * BLOCK)
        file.write(instruments.noise(4 * BLOCK))  # The pipe stalls here until the write is over.
        writer = threading.Thread(target=os.pwrite, args=(file.fileno(), b"B" * (blocks * BLOCK), 0))
        writer.start()
        time.sleep(0.005)
        pack_around(writer.join, 264 * blocks, "-r", "none")  # A block of one byte packs to 264.


def a_file_that_is_written_through_a_map_is_refused():
    with mapped(instruments.noise(64 << 20)) as memory:
        def change():
            memory[0] = 2
            memory[-1] = 2

        for options in [], ["--parts"], ["-r", "bits/5=auto"]:
            memory[0] = memory[-1] = 1
            assert pack_around(change, 100_000, *options)


def any_change_to_bytes_that_are_already_packed_is_refused():
    size = 20 * BLOCK + 64
    read = 15 * BLOCK  # A stream's first 16 blocks are read before any of them is written.

    def flip_a_bit(memory):
        memory[random.randrange(read)] ^= 1 << random.randrange(8)

    def flip_the_same_bit_in_two_blocks(memory):
        at, shift = random.randrange(8, read - 2 * BLOCK), random.choice([-8, 0, 8])
        memory[at] ^= 1
        memory[at + BLOCK + shift] ^= 1

    def swap_two_blocks(memory):
        a, b = (slice(number * BLOCK, (number + 1) * BLOCK) for number in random.sample(range(15), 2))
        memory[a], memory[b] = memory[b], memory[a]

    def replace_a_record(memory):
        at = 64 * random.randrange(read // 64)
        memory[at:at + 64] = record_ending_with(check)

    for check in crc32, crc64:
        contents = b"".join(random.choices([record_ending_with(check) for _ in range(1000)], k=size // 64))
        for change in [replace_a_record, flip_a_bit, flip_the_same_bit_in_two_blocks, swap_two_blocks] * 6:
            options = random.choice([["-r", "none"], ["-r", "bits/7=split:4"], ["-p", "-b", "1"]])
            with mapped(contents) as memory:
                assert pack_around(lambda: change(memory), 1000, *options), (change, options)


def a_file_that_changes_once_it_is_measured_is_refused_even_if_it_keeps_its_time():
    Path("raw").write_bytes(instruments.noise(20 * BLOCK) + bytes(BLOCK))
    before = os.stat("raw")
    command = [os.environ["PROGRAM"], "pack", "raw", "-", "-p"]
    with subprocess.Popen(command, stdout=subprocess.PIPE, stderr=subprocess.PIPE, bufsize=0) as process:
        process.stdout.read(1)  # It has its plan, and stalls on the pipe before it reads the last block.
        with open("raw", "r+b") as file:
            file.seek(20 * BLOCK)
            file.write(instruments.noise(BLOCK))
        os.utime("raw", ns=(before.st_atime_ns, before.st_mtime_ns))
        assert b"changed" in process.communicate()[1] and process.returncode == 2


def a_stream_of_a_file_that_was_seen_to_change_does_not_unpack():
    Path("raw").write_bytes(instruments.noise(20 * BLOCK))
    with open("raw", "r+b", buffering=0) as file:
        assert pack_around(lambda: file.write(b"changed"), 100_000)


def a_file_that_is_open_and_mapped_but_unchanged_packs():
    with mapped(instruments.adc(3 * BLOCK)), open("raw", "ab"):
        round_trip()
        assert not pack_around(lambda: None, 1000, "--parts")


run_tests()
