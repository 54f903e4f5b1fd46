"""Makes raw files like those that instruments write. Each function takes a rough size in bytes."""
import math
import random
import struct


def pack(form, values):
    return struct.pack(f"{form[0]}{len(values)}{form[1]}", *values)


def wave(i, phase=0):
    return math.sin(i / 90 + phase) * 0.7 + math.sin(i / 1370 + 2 * phase) * 0.3


def adc(size, order="<"):
    """One noisy 16-bit channel."""
    return pack(order + "h", [int(20000 * wave(i) + random.gauss(0, 3)) for i in range(size // 2)])


def big_endian_adc(size):
    return adc(size, ">")


def accelerometer(size):
    """Three interleaved 16-bit channels."""
    readings = [9000 * wave(i // 3, 2 * (i % 3)) + random.gauss(0, 4) for i in range(size // 2)]
    return pack("<h", [int(reading) for reading in readings])


def track(size):
    """Records of five 32-bit floats."""
    return pack("<f", [40 * (1 + i % 5) + wave(i // 5, i % 5) for i in range(size // 4)])


def timestamps(size):
    """Big-endian 64-bit nanoseconds, with some jitter."""
    start = 1_700_000_000 * 10**9
    return pack(">q", [start + i * 10**6 + random.randrange(100) for i in range(size // 8)])


def camera(size):
    """Rows of 1,000 16-bit pixels, from a sensor whose columns each have their own offset."""
    columns = [random.randrange(3000) for _ in range(1000)]
    light = [9000 + 5000 * wave(i // 1000) + random.gauss(0, 2) for i in range(size // 2)]
    return pack("<H", [int(level) + columns[i % 1000] for i, level in enumerate(light)])


def grid(size):
    """Rows of 1,024 32-bit floats, from a smooth field."""
    return pack("<f", [280 + 10 * math.sin(i % 1024 / 70) * math.cos(i // 1024 / 50) for i in range(size // 4)])


def stereo(size):
    return pack("<h", [int(9000 * wave(i // 2 * 3, i % 2 * 2) + random.gauss(0, 8)) for i in range(size // 2)])


def photons(size):
    """32-bit counts that are mostly 0."""
    return pack("<I", [int(random.expovariate(3)) for _ in range(size // 4)])


def doubles(size):
    return pack("<d", [100 + wave(i / 10) for i in range(size // 8)])


def telemetry(size):
    """Records of a few counters, in a layout that's different each time."""
    fields = [
        (random.choice([1, 2, 3, 4, 8]), random.choice(["little", "big"]), random.getrandbits(64),
         random.choice([0, 1, 259]), random.choice([1, 16, 300, 1 << 20]))
        for _ in range(random.choice([1, 2, 4, 8, 16]))
    ]
    return b"".join(
        ((start + step * i + random.randrange(jitter)) % 256**width).to_bytes(width, order)
        for i in range(size // sum(field[0] for field in fields) + 1)
        for width, order, start, step, jitter in fields
    )


def noise(size):
    return random.randbytes(size)
