#!/usr/bin/env python3
"""Audits tables of 500,000 entries, each of which should take seconds."""

import sys

sys.dont_write_bytecode = True
from program import TIME_LIMIT, expect
from tables import NET_RAW, Record

COUNT = 500_000
SAME = Record(b"/a", 1, None, NET_RAW)


def expect_audit(records, code, lines):
    totals = f"{COUNT} entries: {COUNT} accepted, 0 rejected"
    expect(records, ["audit"], code, [*lines, totals], timeout=TIME_LIMIT)


def check_clean_tables():
    expect_audit([SAME] * COUNT, 0, [])
    expect_audit([SAME._replace(path=b"/%d" % n) for n in range(COUNT)], 0, [])


def check_entries_that_disagree():
    lines = [f"/a\tentry {n}\tentries disagree" for n in range(1, COUNT + 1)]
    expect_audit([SAME] * (COUNT - 1) + [SAME._replace(mask=0)], 1, lines)
    expect_audit([Record(b"/a", 2, n, n) for n in range(COUNT)], 1, lines)


check_clean_tables()
check_entries_that_disagree()
