"""The two standard CRCs that a packed file uses, and records that are made to fool them."""
import random
import zlib


def crc32(data, start=0):
    return zlib.crc32(data, start).to_bytes(4, "little")


def crc64(data):
    """xz's, a bit at a time."""
    register = ones = (1 << 64) - 1
    for byte in data:
        register ^= byte
        for _ in range(8):
            register = register >> 1 ^ (0xC96C5795D7870F42 if register & 1 else 0)
    return (register ^ ones).to_bytes(8, "little")


def record_ending_with(check):
    """64 random bytes that end with their own check.

    If that's a CRC, then one such record can replace another and leave that CRC of the file as it was.
    """
    body = random.randbytes(64 - len(check(b"")))
    return body + check(body)
