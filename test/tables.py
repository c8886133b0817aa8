"""Packs and unpacks tables for the tests. Run it to rewrite those in testdata/tables."""

import struct
from collections import namedtuple
from pathlib import Path

Record = namedtuple("Record", "path version owner mask")

CHOWN = 1 << 0
DAC_READ_SEARCH = 1 << 2
KILL = 1 << 5
SETGID = 1 << 6
NET_BIND_SERVICE = 1 << 10
NET_ADMIN = 1 << 12
NET_RAW = 1 << 13
IPC_LOCK = 1 << 14
SYS_ADMIN = 1 << 21
CHECKPOINT_RESTORE = 1 << 40

SAMPLE = [
    Record(b"/usr/bin/ping", 1, None, NET_RAW),
    Record(b"/usr/bin/dumpcap", 2, 0, NET_ADMIN | NET_RAW),
    Record(b"/opt/backup", 1, 1000, SYS_ADMIN | NET_RAW),
    Record(b"/opt/relay", 2, None, SYS_ADMIN),
    Record(b"/opt/relay", 2, 100000, NET_BIND_SERVICE | 1 << 47),
    Record(b"/opt/next", 3, 0, NET_RAW),
]

# For README.md's examples of renames.
TWO_BINS = [
    Record(b"/bin/ping", 1, None, NET_RAW),
    Record(b"/bin/kill", 1, None, KILL),
    Record(b"/usr/bin/ping", 1, None, NET_ADMIN | NET_RAW),
    Record(b"/usr/bin/kill", 1, None, KILL),
    Record(b"/opt/mail/send", 2, 1000, SETGID),
    Record(b"/opt/mail/queue", 1, None, 0),
]


def pack_record(record):
    has_owner = record.owner is not None
    fields = struct.pack("<BBHQ", record.version, has_owner, len(record.path), record.mask)
    return fields + (struct.pack("<I", record.owner) if has_owner else b"") + record.path


def pack(records):
    return b"FCAP" + struct.pack("<I", len(records)) + b"".join(map(pack_record, records))


class Damaged(Exception):
    """Holds the reason that the C module has to give for refusing a table."""


def unpack(data):
    if len(data) < 8 or data[:4] != b"FCAP":
        raise Damaged("it isn't a capability table")

    (count,) = struct.unpack_from("<I", data, 4)
    if len(data) < 8 + 12 * count:
        raise Damaged(f"it's too short for its entry count of {count}")

    records, at = [], 8
    for number in range(1, count + 1):
        if at + 1 < len(data) and data[at + 1] > 1:
            raise Damaged(f"entry {number} has unknown flags 0x{data[at + 1]:02x}")
        try:
            version, flags, size, mask = struct.unpack_from("<BBHQ", data, at)
            layout = f"<12xI{size}s" if flags else f"<12x{size}s"
            *owner, path = struct.unpack_from(layout, data, at)
        except struct.error:
            raise Damaged(f"entry {number} is cut short") from None
        records.append(Record(path, version, owner[0] if owner else None, mask))
        at += struct.calcsize(layout)

    if pack(records) != data:
        raise Damaged("it has data after its last entry")
    return records


if __name__ == "__main__":
    folder = Path(__file__).parent.parent / "testdata" / "tables"
    (folder / "capabilities.fcap").write_bytes(pack(SAMPLE))
    (folder / "cut_short.fcap").write_bytes(pack(SAMPLE)[:-1])
    (folder / "empty.fcap").write_bytes(pack([]))
    (folder / "two_bins.fcap").write_bytes(pack(TWO_BINS))
