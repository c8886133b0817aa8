#!/usr/bin/env python3
"""Runs `show`, `granting` and `audit` on small tables whose answers are written out by hand."""

import sys
from pathlib import Path

sys.dont_write_bytecode = True
from program import expect
from tables import CHOWN, KILL, NET_ADMIN, NET_RAW, SYS_ADMIN, Record, pack

MIXED = [
    Record(b"/a", 1, None, NET_RAW),
    Record(b"/b", 2, 0, NET_ADMIN | NET_RAW),
    Record(b"/c", 1, 9, NET_ADMIN | NET_RAW | SYS_ADMIN),
    Record(b"/d", 2, 100, NET_ADMIN | NET_RAW | 1 << 62),
    Record(b"/b", 1, None, 0),
    Record(b"/e\t\\f\n", 1, None, KILL),
    Record(b"/c", 4, None, SYS_ADMIN),
]


def check_granting():
    skipped = ["skipped 2 rejected entries, which the audit lists"]
    expect(MIXED, ["granting", "cap_net_raw", "cap_net_admin", "cap_net_raw"], 0, [
        "/b\tentry 2\tversion 2, root owner 0\tcap_net_admin,cap_net_raw",
        "/d\tentry 4\tversion 2, root owner 100\tcap_net_admin,cap_net_raw,unknown_bit_62",
    ], skipped)
    expect(MIXED, ["granting", "cap_sys_admin"], 1, [], skipped)


def check_show():
    expect(MIXED, ["show", "/e\t\\f\n", "/c", "/b"], 1, [
        "/e\\x09\\x5cf\\x0a\tentry 6\tversion 1\tcap_kill",
        "/b\tentry 2\tversion 2, root owner 0\tcap_net_admin,cap_net_raw",
        "/b\tentry 5\tversion 1\tnone",
    ], [
        "/c: skipped entry 3: version 1 must carry no root owner, but it has 9",
        "/c: skipped entry 7: version 4 is unknown",
        "/c: no accepted entry",
    ])


def check_damaged_table():
    """Neither its own sound entries nor the sound table beside it are answered from."""
    Path("old").write_bytes(pack(MIXED)[:-1])
    expect(MIXED, ["--table", "old", "show", "/a"], 2, [], ["can't load ./old: entry 7 is cut short"])


def check_audit_of_accepted_entries():
    records = [
        Record(b"/bin/ping", 1, None, NET_RAW),
        Record(b"/bin//ping", 1, None, SYS_ADMIN),
        Record(b"/opt/two", 1, None, KILL),
        Record(b"/bin/ping\0", 1, None, SYS_ADMIN),
        Record(b"/opt/two", 1, None, KILL),
        Record(b"/opt/two", 2, 0, KILL),
        Record(b"d/../e", 1, None, 1 << 41),
        Record(b"d/../e", 1, None, 0),
    ]
    expect(records, ["audit"], 1, [
        "/bin//ping\tentry 2\tpath isn't plain",
        "/opt/two\tentry 3\tentries disagree",
        "/bin/ping\\x00\tentry 4\tpath isn't plain",
        "/opt/two\tentry 5\tentries disagree",
        "/opt/two\tentry 6\tentries disagree",
        "d/../e\tentry 7\tentries disagree",
        "d/../e\tentry 7\thas unknown bits: unknown_bit_41",
        "d/../e\tentry 7\tpath isn't plain",
        "d/../e\tentry 8\tentries disagree",
        "d/../e\tentry 8\tpath isn't plain",
        "8 entries: 8 accepted, 0 rejected",
    ])

    records = [
        Record(b"/a", 2, 4294967295, 0),
        Record(b"/b", 2, 4294967294, KILL),
        Record(b"c", 2, 4294967295, 1 << 41),
        Record(b"c", 2, 7, KILL),
    ]
    expect(records, ["audit"], 1, [
        "/a\tentry 1\troot owner is invalid",
        "c\tentry 3\tentries disagree",
        "c\tentry 3\thas unknown bits: unknown_bit_41",
        "c\tentry 3\tpath isn't plain",
        "c\tentry 3\troot owner is invalid",
        "c\tentry 4\tentries disagree",
        "c\tentry 4\tpath isn't plain",
        "4 entries: 4 accepted, 0 rejected",
    ])


def check_audit_of_rejected_entries():
    records = [
        Record(b"/a", 1, None, KILL),
        Record(b"/a", 2, None, CHOWN),
        Record(b"/a", 1, None, KILL),
        Record(b"/b//c", 1, 7, 1 << 41),
        Record(b"rel", 3, None, KILL),
    ]
    expect(records, ["audit"], 1, [
        "/a\tentry 2\trejected: version 2 must carry a root owner, but it has none",
        "/b//c\tentry 4\trejected: version 1 must carry no root owner, but it has 7",
        "/b//c\tentry 4\thas unknown bits: unknown_bit_41",
        "rel\tentry 5\trejected: version 3 is unknown",
        "5 entries: 2 accepted, 3 rejected",
    ])
    expect([Record(b"x//y", 0, 7, 1 << 41)], ["audit"], 1, [
        "x//y\tentry 1\trejected: version 0 is unknown",
        "1 entry: 0 accepted, 1 rejected",
    ])


def check_clean_audit():
    records = [
        Record(b"/a", 2, 100, KILL),
        Record(b"/g/...", 1, None, 0),
        Record(b"/a", 2, 100, KILL),
        Record(b"/A", 1, None, CHOWN),
    ]
    expect(records, ["audit"], 0, ["4 entries: 4 accepted, 0 rejected"])


def check_invisible_characters():
    paths = ["/bin/ping\u200b", "/bin/pi\u00adng", "/\ufeffbin/ping", "/bin/ping\U000e0041"]
    paths += ["/opt/my\u00a0app", "/opt/my app", "/opt/café/日本"]
    records = [Record(b"/bin/ping", 1, None, NET_RAW)]
    records += [Record(path.encode(), 1, None, SYS_ADMIN) for path in paths]
    expect(records, ["granting", "cap_sys_admin"], 0, [
        "/bin/ping\\xe2\\x80\\x8b\tentry 2\tversion 1\tcap_sys_admin",
        "/bin/pi\\xc2\\xadng\tentry 3\tversion 1\tcap_sys_admin",
        "/\\xef\\xbb\\xbfbin/ping\tentry 4\tversion 1\tcap_sys_admin",
        "/bin/ping\\xf3\\xa0\\x81\\x81\tentry 5\tversion 1\tcap_sys_admin",
        "/opt/my\\xc2\\xa0app\tentry 6\tversion 1\tcap_sys_admin",
        "/opt/my app\tentry 7\tversion 1\tcap_sys_admin",
        "/opt/café/日本\tentry 8\tversion 1\tcap_sys_admin",
    ])

    ping = "/bin/ping\u200b".encode()
    expect(records[:2] + [Record(ping, 2, None, KILL)], ["show", ping], 0, [
        "/bin/ping\\xe2\\x80\\x8b\tentry 2\tversion 1\tcap_sys_admin",
    ], [
        r"/bin/ping\xe2\x80\x8b: skipped entry 3: version 2 must carry a root owner, but it has none",
    ])

    # Errors print paths too: the table's, and one that's typed where the command belongs.
    expect([], ["--table", "capabilities.fcap\u200b".encode(), "audit"], 2, [], [
        r"can't load ./capabilities.fcap\xe2\x80\x8b: No such file or directory",
    ])
    expect([], [ping], 2, [], [r'unknown command "/bin/ping\xe2\x80\x8b" (see --help)'])


check_granting()
check_show()
check_damaged_table()
check_audit_of_accepted_entries()
check_audit_of_rejected_entries()
check_clean_audit()
check_invisible_characters()
