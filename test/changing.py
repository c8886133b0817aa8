#!/usr/bin/env python3
"""Changes a table's file while legacy/fcap.c is loading it."""

import os
import subprocess
import sys
from ctypes import CDLL, CFUNCTYPE, POINTER, Structure, create_string_buffer, string_at
from ctypes import c_bool, c_size_t, c_uint8, c_uint32, c_uint64, c_void_p, cast
from pathlib import Path

sys.dont_write_bytecode = True
from tables import NET_RAW, SYS_ADMIN, Record, pack

PROJECT = Path(__file__).resolve().parent.parent
TABLE = Path("table")
CHANGED = "it changed while it was being read"


class StoredRecord(Structure):
    _fields_ = [
        ("number", c_uint32),
        ("version", c_uint8),
        ("has_owner", c_bool),
        ("owner", c_uint32),
        ("mask", c_uint64),
        ("path", c_void_p),
        ("path_size", c_size_t),
    ]

    def record(self):
        path = string_at(self.path, self.path_size)
        return Record(path, self.version, self.owner if self.has_owner else None, self.mask)


def build():
    flags = ["-shared", "-fPIC", "-U_FORTIFY_SOURCE", "-Wl,--wrap=read"]
    sources = [PROJECT / "legacy/fcap.c", PROJECT / "test/paced_read.c"]
    subprocess.run([*os.environ.get("CC", "cc").split(), *flags, *sources, "-o", "fcap.so"], check=True)
    library = CDLL("./fcap.so")
    library.fcap_open.restype = c_void_p
    library.fcap_get.restype = POINTER(StoredRecord)
    return library


def load(piece_size, before_read):
    """Returns the records, or the reason for a refusal. No read gets more than `piece_size` bytes,
    and `before_read` is called ahead of each, with the number of reads so far."""
    reads = 0

    @CFUNCTYPE(c_size_t)
    def hook():
        nonlocal reads
        before_read(reads)
        reads += 1
        return piece_size

    c_void_p.in_dll(fcap, "before_read").value = cast(hook, c_void_p).value
    error = create_string_buffer(128)
    table = c_void_p(fcap.fcap_open(b".", bytes(TABLE), error))
    assert reads > 0, "the C module no longer loads by `read`, so this test can't pace it"
    if not table:
        return error.value.decode()

    records = [fcap.fcap_get(table, n + 1).contents.record() for n in range(fcap.fcap_count(table))]
    fcap.fcap_close(table)
    return records


def write_at(at, data):
    with TABLE.open("r+b") as file:
        file.seek(at)
        file.write(data)


def check_moved_grant():
    """One path has cap_sys_admin in each table, but the old start and the new end give it to none."""
    old = pack([Record(b"/a", 1, None, NET_RAW), Record(b"/b", 1, None, SYS_ADMIN)])
    new = pack([Record(b"/a", 1, None, SYS_ADMIN), Record(b"/b", 1, None, NET_RAW)])
    TABLE.write_bytes(old)

    def overwrite(reads):
        if reads == 1:
            write_at(0, new)

    loaded = load(old.index(b"/a") + 2, overwrite)
    assert loaded == CHANGED, loaded


fcap = build()
check_moved_grant()
