#!/usr/bin/env python3
"""Runs a plan of hostile paths in real bash, and checks all that it ran."""

import os
import random
import re
import sys

sys.dont_write_bytecode = True
from bash import run_script
from program import run
from tables import NET_RAW, Record

# This setcap only prints its arguments. `set -x` reports whatever else runs, even a builtin.
PRELUDE = r"""
setcap() { { printf '%s\0' "$#" "$@"; } 2> /dev/null; }
PS4='<ran> '
set -x
"""

PIECES = [b"'", b'"', b"\\", b"\\x", b"\\c", b"$'", b"$(id)", b"`id`", b"${x}", b"$x", b"!", b"#"]
PIECES += [b" ", b"\n", b"\r", b";id", b"&", b"|", b">out", b"*", b"{a,b}", b"~", b"27", b"f"]
PIECES += [b"\x01", b"\x7f", b"\x81", b"\xc3", "é".encode(), b"\xff"]


def hostile_paths(rng):
    """Every byte that a plain path can hold is here, alone and on each side of each piece."""
    singles = [bytes([byte]) for byte in range(1, 256) if byte != ord("/")]
    names = singles + [one + piece + one for one in singles for piece in PIECES]
    names += [b"".join(rng.choices(PIECES, k=rng.randint(1, 8))) for _ in range(3000)]
    names += [b"'" * 65532, b"$" * 65532]
    return list(dict.fromkeys(b"/a" + name for name in names))


def check(locale, paths):
    records, calls = [], []
    for index, path in enumerate(paths):
        owner = index % 3
        records.append(Record(path, 2, owner, NET_RAW))
        calls.append(([b"-n", b"%d" % owner] if owner else []) + [b"cap_net_raw=ep", path])

        # These two are in comments, and have to stay there.
        records.append(Record(b"/" + path, 1, None, NET_RAW))
        records.append(Record(b"/b" + path[2:], 1, None, 0))

    calls += [[b"-v", *call] for call in calls]
    records.append(Record(b"/a\0\nid", 1, None, NET_RAW))
    planned = run(records, ["plan"])
    assert (planned.code, planned.errors) == (1, ""), planned.errors

    ran = run_script(planned.output, PRELUDE, LC_ALL=locale)
    assert ran.returncode == 0, ran.stderr[-2000:]
    assert ran.stdout == b"".join(b"\0".join([b"%d" % len(call), *call, b""]) for call in calls)

    commands = re.findall(rb"<ran> (\S*)", ran.stderr)
    assert commands == [b"set"] + [b"setcap"] * len(calls), set(commands)
    assert sorted(os.listdir()) == ["capabilities.fcap", "prelude", "script"], os.listdir()


for locale in "C", "C.UTF-8":
    check(locale, hostile_paths(random.Random(1)))
