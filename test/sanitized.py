#!/usr/bin/env python3
"""Runs legacy/fcap.c under AddressSanitizer and UBSan, on sound and damaged tables.

It also compares what the C code reads with `unpack`, since a sanitizer doesn't see a read that's
in the wrong place but stays inside the loaded file.
"""

import os
import random
import struct
import subprocess
import sys
from pathlib import Path

sys.dont_write_bytecode = True
from tables import SAMPLE, Damaged, Record, pack, unpack

PROJECT = Path(__file__).resolve().parent.parent
PATHS = [b"", b"\0", b"/a", b"/b", b"/a\0", b"/a\0b", b"/a\0c", b"/\xff", b"/a/long/path"]


def build():
    # Some compilers' sanitizers crash at random in a position-independent program.
    flags = ["-g", "-O1", "-no-pie", "-fsanitize=address,undefined", "-fno-sanitize-recover=all"]
    sources = [PROJECT / "legacy/fcap.c", PROJECT / "test/dump_tables.c"]
    compiler = os.environ.get("CC", "cc").split()
    subprocess.run([*compiler, *flags, "-I", PROJECT / "legacy", *sources, "-o", "dump"], check=True)


def random_table(rng):
    def record():
        owner = rng.choice([None, None, 0, rng.getrandbits(32)])
        return Record(rng.choice(PATHS), rng.choice([0, 1, 2, 255]), owner, rng.getrandbits(64))

    return pack([record() for _ in range(rng.choice([0, 1, 2, 3, 8, 20]))])


def damage(rng, data):
    """Cuts the table short, or overwrites, removes or inserts a few bytes."""
    at = rng.randint(0, len(data))
    noise = bytes(rng.choices([0, 1, 2, 12, 0x80, 0xFF, rng.getrandbits(8)], k=rng.randint(1, 4)))
    rest = data[at + len(noise) :]
    return data[:at] + rng.choice([b"", noise + rest, noise + rest, rest, noise + data[at:]])


def tables(rng):
    sample = pack(SAMPLE)
    yield from (sample[:size] for size in range(len(sample) + 1))
    for at in range(len(sample)):
        yield from (sample[:at] + bytes([byte]) + sample[at + 1 :] for byte in range(256))

    for count in 2**31 - 1, 2**31, 2**32 - 1, 2**32 // 12 + 1:
        yield b"FCAP" + struct.pack("<I", count) + sample[8:]

    longest = pack([Record(b"/" * 65535, 2, 0, 1)] * 2)
    yield from (longest, longest[:-1], longest + b"/")

    for _ in range(20_000):
        data = random_table(rng)
        for _ in range(rng.choice([0, 1, 1, 2, 3])):
            data = damage(rng, data)
        yield data


def expected_line(data):
    try:
        records = unpack(data)
    except Damaged as reason:
        return f"refused: {reason}"

    def found(path):
        return " found" + "".join(f" {n}" for n, other in enumerate(records, 1) if other.path == path)

    line = found(b"/a")
    for number, (path, version, owner, mask) in enumerate(records, 1):
        line += f"; {number} {version} {mask}" + ("" if owner is None else f" owner {owner}")
        line += f" path {path.hex()}{found(path)}"
    return line


build()
cases = list(tables(random.Random(1)))

# The limit catches memory that's allocated for a damaged count.
options = {"ASAN_OPTIONS": "max_allocation_size_mb=1:detect_leaks=1"}
sized = b"".join(struct.pack("=I", len(data)) + data for data in cases)
dump = subprocess.run("./dump", input=sized, stdout=subprocess.PIPE, env=os.environ | options)
lines = dump.stdout.decode().split("\n")[:-1]
for data, line in zip(cases, lines):
    due = expected_line(data)
    assert line == due, f"table {data.hex():.2000}\n got {line:.2000}\n not {due:.2000}"

assert len(lines) == len(cases), f"stopped at table {cases[len(lines)].hex():.2000}"
assert dump.returncode == 0, f"exit code {dump.returncode}"
