#!/usr/bin/env python3
"""Changes a table's file while legacy/fcap.c is loading it."""

import os
import random
import subprocess
import sys
from ctypes import CDLL, CFUNCTYPE, POINTER, Structure, create_string_buffer, string_at
from ctypes import c_bool, c_size_t, c_uint8, c_uint32, c_uint64, c_void_p, cast
from functools import partial
from pathlib import Path

sys.dont_write_bytecode = True
from tables import NET_RAW, SYS_ADMIN, Record, pack

PROJECT = Path(__file__).resolve().parent.parent
TABLE = Path("table")
CHANGED = "it changed while it was being read"


class StoredRecord(Structure):
    _fields_ = [
        ("number", c_uint32),
        ("version", c_uint8),
        ("has_owner", c_bool),
        ("owner", c_uint32),
        ("mask", c_uint64),
        ("path", c_void_p),
        ("path_size", c_size_t),
    ]

    def record(self):
        path = string_at(self.path, self.path_size)
        return Record(path, self.version, self.owner if self.has_owner else None, self.mask)


def build():
    flags = ["-shared", "-fPIC", "-U_FORTIFY_SOURCE", "-Wl,--wrap=read"]
    sources = [PROJECT / "legacy/fcap.c", PROJECT / "test/paced_read.c"]
    subprocess.run([*os.environ.get("CC", "cc").split(), *flags, *sources, "-o", "fcap.so"], check=True)
    library = CDLL("./fcap.so")
    library.fcap_open.restype = c_void_p
    library.fcap_get.restype = POINTER(StoredRecord)
    return library


def load(piece_size, before_read):
    """Returns the records, or the reason for a refusal. No read gets more than `piece_size` bytes,
    and `before_read` is called ahead of each, with the number of reads so far."""
    reads = 0

    @CFUNCTYPE(c_size_t)
    def hook():
        nonlocal reads
        before_read(reads)
        reads += 1
        return piece_size

    c_void_p.in_dll(fcap, "before_read").value = cast(hook, c_void_p).value
    error = create_string_buffer(128)
    table = c_void_p(fcap.fcap_open(b".", bytes(TABLE), error))
    assert reads > 0, "the C module no longer loads by `read`, so this test can't pace it"
    if not table:
        return error.value.decode()

    records = [fcap.fcap_get(table, n + 1).contents.record() for n in range(fcap.fcap_count(table))]
    fcap.fcap_close(table)
    return records


def write_at(at, data):
    with TABLE.open("r+b") as file:
        file.seek(at)
        file.write(data)


def check_moved_grant():
    """One path has cap_sys_admin in each table, but the old start and the new end give it to none."""
    old = pack([Record(b"/a", 1, None, NET_RAW), Record(b"/b", 1, None, SYS_ADMIN)])
    new = pack([Record(b"/a", 1, None, SYS_ADMIN), Record(b"/b", 1, None, NET_RAW)])
    TABLE.write_bytes(old)

    def overwrite(reads):
        if reads == 1:
            write_at(0, new)

    loaded = load(old.index(b"/a") + 2, overwrite)
    assert loaded == CHANGED, loaded


def writer_steps(rng, new):
    """Returns the steps by which some other program might put `new` in the table's place."""
    size = len(new) // rng.choice([1, 2, 5, 8])
    writes = [partial(write_at, at, new[at : at + size]) for at in range(0, len(new), size)]
    resize, empty = (partial(os.truncate, TABLE, to) for to in (len(new), 0))

    def replace():
        Path("other").write_bytes(new)
        Path("other").replace(TABLE)

    shuffled = rng.sample(writes, len(writes))
    return rng.choice([writes + [resize], [resize] + shuffled, [empty] + writes, [replace]])


def check_race(rng, old, new):
    """Whatever is loaded is what the file held at one moment, and only a change gets it refused."""
    TABLE.write_bytes(old)
    steps = writer_steps(rng, new)
    piece_size = rng.choice([1, 13, 50, 4096, 1 << 20] if len(old) < 4096 else [4096, 1 << 20])
    turns = 2 * len(old) // piece_size + 4
    start = rng.randrange(turns)
    end = rng.choice([start, rng.randrange(start, turns)])
    due = sorted(rng.randint(start, end) for _ in steps)

    held = {old}
    with TABLE.open("rb", buffering=0) as opened:

        def advance(reads):
            while due and due[0] <= reads:
                due.pop(0)
                steps.pop(0)()
                opened.seek(0)
                held.add(opened.read())

        loaded = load(piece_size, advance)

    if isinstance(loaded, str):
        assert held != {old}, f"a file that didn't change was refused: {loaded}"
    else:
        assert pack(loaded) in held, f"the file never held {loaded!r:.500}"


def check_races(rng):
    def table(count, path_size):
        def record():
            return Record(rng.randbytes(path_size), 2, rng.getrandbits(32), rng.getrandbits(64))

        return pack([record() for _ in range(count)])

    for _ in range(2000):
        count = rng.randint(0, 4)
        old = table(count, 3)
        check_race(rng, old, rng.choice([old, table(count, 3), table(count, 3), table(count + 1, 2)]))

    # These are larger than any buffer, and differ only in two bytes that may be far apart.
    for _ in range(200):
        old = table(3, 60_000)
        new = bytearray(old)
        for at in rng.sample(range(len(old)), 2):
            new[at] ^= 1
        check_race(rng, old, bytes(new))


fcap = build()
check_races(random.Random(1))
check_moved_grant()
