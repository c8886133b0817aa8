#!/usr/bin/env python3
"""Plans tables of 500,000 entries, each of which should take seconds."""

import sys

sys.dont_write_bytecode = True
from program import TIME_LIMIT, expect, script
from tables import NET_RAW, Record

COUNT = 500_000


def expect_plan(records, arguments, code, lines):
    expect(records, ["plan", *arguments], code, script(lines), timeout=TIME_LIMIT)


def check_one_path():
    numbers = ",".join(map(str, range(1, COUNT + 1)))
    expect_plan([Record(b"/a", 1, None, NET_RAW)] * COUNT, [], 0, [
        f"setcap cap_net_raw=ep '/a' # entries {numbers}",
        "setcap -v cap_net_raw=ep '/a'",
        "# 1 set, 0 empty, 0 held, 0 skipped",
    ])
    expect_plan([Record(b"/a", 2, n, n) for n in range(COUNT)], [], 1, [
        f"# held '/a' (entries {numbers}): entries disagree",
        "# 0 set, 0 empty, 1 held, 0 skipped",
    ])


def check_many_stages():
    paths = [f"/opt/{n % 10_000}/bin/{n}" for n in range(COUNT)]
    records = [Record(path.encode(), 1, None, NET_RAW) for path in paths]
    lines = [f"setcap cap_net_raw=ep '{path}' # entry {n}" for n, path in enumerate(paths, 1)]
    lines += [f"setcap -v cap_net_raw=ep '{path}'" for path in paths]
    stages = [f"/opt/{n}/" for n in range(10_000)]
    expect_plan(records, stages, 0, lines + [f"# {COUNT} set, 0 empty, 0 held, 0 skipped"])


def check_many_renames():
    records = [Record(b"/opt/%d/bin/%d" % (n % 10_000, n), 1, None, NET_RAW) for n in range(COUNT)]
    renames = [f"--rename=/opt/{n}=/srv/{n}/app" for n in range(10_000)]
    expect_plan(records, renames, 0, [
        *(f"setcap cap_net_raw=ep '/srv/{n % 10_000}/app/bin/{n}' # entry {n + 1}" for n in range(COUNT)),
        *(f"setcap -v cap_net_raw=ep '/srv/{n % 10_000}/app/bin/{n}'" for n in range(COUNT)),
        f"# {COUNT} set, 0 empty, 0 held, 0 skipped",
    ])


def check_one_joined_path():
    half = COUNT // 2
    records = [Record(b"/a", 1, None, NET_RAW)] * half + [Record(b"/b", 2, 0, NET_RAW)] * half
    inside, outside = (",".join(map(str, range(first, first + half))) for first in (1, half + 1))
    expect_plan(records, ["--rename", "/a=/b", "/a"], 1, [
        f"# held '/b' (entries {inside}): disagrees with entries {outside}, outside this plan",
        "# 0 set, 0 empty, 1 held, 0 skipped",
    ])


check_one_path()
check_many_stages()
check_many_renames()
check_one_joined_path()
