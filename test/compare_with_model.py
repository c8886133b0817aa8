#!/usr/bin/env python3
"""Compares the built program with model.py, on generated, damaged and large tables."""

import random
import sys

sys.dont_write_bytecode = True
import model
from program import expect, plan_arguments
from tables import SAMPLE, Damaged, Record, pack, unpack

PATHS = [b"", b"/a", b"/b", b"/a/", b"/a b", b"/a\0", b"/a\n/b\t", b"/\xff", b"/\\xff", b"-x"]
PARTS = [b"a", b"a", b"a", b"ab", b"b", b"b", b"", b".", b"..", b"...", b"'", b"\\", b"\xff", b"\0"]


def check_commands(records, paths, bits):
    expect(records, ["audit"], *model.audit(records))

    wanted = sum(1 << bit for bit in set(bits))
    names = [model.NAMES[bit] for bit in bits]
    expect(records, ["granting", *names], *model.granting(records, wanted))
    expect(records, ["show", "--", *paths], *model.show(records, paths))
    expect(records, ["plan"], *model.plan(records, []))


def check_generated_tables(rng):
    def record():
        version = rng.choice([1, 1, 1, 2, 2, 2, 0, 3, 255])
        owner = rng.choice([None, None, None, 0, 1000, 2**32 - 1])
        mask = rng.choice([0, 2**64 - 1, rng.getrandbits(41), rng.getrandbits(64)])
        return Record(rng.choice(PATHS), version, owner, mask)

    arguments = [path for path in PATHS if 0 not in path]
    for turn in range(192):
        records = [record() for _ in range(rng.choice([0, 1, 2, 5, 40]))]
        paths = rng.choices(arguments, k=rng.randint(1, 3))
        check_commands(records, paths, [turn % 64] + rng.choices(range(64), k=rng.randint(0, 1)))


def check_generated_plans(rng):
    """These tables have nested paths, and many entries that repeat or nearly repeat another."""

    def path():
        return b"/" + b"/".join(rng.choices(PARTS, k=rng.randint(1, 3)))

    def record(earlier):
        masks = [0, 1, 1 << 40, rng.getrandbits(41), rng.getrandbits(41), 1 << rng.randrange(64)]
        owner = rng.choice([None, None, None, 0, 1, 2**32 - 2, 2**32 - 1])
        fresh = Record(path(), 1 if owner is None else 2, owner, rng.choice(masks))
        other = rng.choice(earlier or [fresh])
        remasked, reowned = other._replace(mask=fresh.mask), other._replace(owner=owner)
        return rng.choice([fresh, fresh, fresh, other, remasked, reowned, other._replace(version=3)])

    def stage(records):
        parts = rng.choice([path(), *(record.path for record in records)]).split(b"/")
        top = b"/".join(parts[: rng.randint(2, 4)]).replace(b"\0", b"a")
        return top + rng.choice([b"", b"", b"/"])

    for _ in range(400):
        records = []
        for _ in range(rng.choice([1, 2, 5, 40])):
            records.append(record(records))
        stages = [stage(records) for _ in range(rng.randint(0, 3))]
        expect(records, ["plan", *stages], *model.plan(records, stages))
        expect(records, ["audit"], *model.audit(records))


def check_generated_renames(rng):
    """These have few names and few grants, so that renames often give two paths one name."""

    def path(depth):
        parts = rng.choice([[b"a", b"b"]] * 8 + [PARTS, [b"a", b"a=b"]])
        return b"/" + b"/".join(rng.choices(parts, k=rng.randint(1, depth)))

    def typed():
        return path(2).replace(b"\0", b"a") + rng.choice([b"", b"", b"/"])

    def record():
        version, owner = rng.choice([(1, None)] * 6 + [(2, 0), (2, 7), (2, None)])
        return Record(path(3), version, owner, rng.choice([1, 1, 1, 1, 2, 0, 1 << 41]))

    for _ in range(600):
        records = [record() for _ in range(rng.choice([2, 5, 10, 20]))]
        renames = [typed() + b"=" + typed() for _ in range(rng.randint(1, 3))]
        stages = rng.sample([b"/a", b"/b/", b"/a/a", b"/a/b", b"/b/a"], rng.randint(0, 2))
        expect(records, plan_arguments(stages, renames), *model.plan(records, stages, renames))


def check_every_character():
    """Each goes through every kind of line and warning that has a path."""
    text = "".join(chr(code) for code in range(1, 0x110000) if not 0xD800 <= code <= 0xDFFF)
    for start in range(0, len(text), 100_000):
        part = text[start : start + 100_000]
        paths = [b"/a" + part[at : at + 5000].encode() for at in range(0, len(part), 5000)]
        records = [Record(path, version, None, 1 << 41) for path in paths for version in (1, 2)]
        check_commands(records, paths, [41])

        expect([], ["show", *paths], *model.show([], paths))
        expect([], ["plan", *paths], *model.plan([], paths))


def check_paths_in_errors():
    for character in sorted(model.INVISIBLE):
        # One of each 256 tag characters is enough here, since each takes three runs.
        if ord(character) >= 0xE0000 and ord(character) % 256 != 255:
            continue
        name, shown = f"é{character}".encode(), f"é{model.as_hex(character)}"
        missing = f"can't load ./{shown}: No such file or directory"
        expect([], ["--table", name, "audit"], 2, [], [missing])
        expect([], [b"/" + name], 2, [], [f'unknown command "/{shown}" (see --help)'])
        expect([], [b"--/" + name], 2, [], [f'unknown option "--/{shown}" (see --help)'])


def check_damaged_tables():
    whole = pack(SAMPLE)
    copies = [whole[:size] for size in range(len(whole))] + [whole + b"\0"]
    for at in range(len(whole)):
        copies += [whole[:at] + bytes([whole[at] ^ flip]) + whole[at + 1 :] for flip in (1, 2, 255)]

    for data in copies:
        try:
            expect(data, ["audit"], *model.audit(unpack(data)))
        except Damaged as damage:
            refusal = f"can't load ./capabilities.fcap: {damage}"
            for command in ["audit"], ["granting", "cap_net_raw"], ["show", "/usr/bin/ping"], ["plan"]:
                expect(data, command, 2, [], [refusal])


def check_large_table(rng, count):
    longest = b"/" * 65535
    records = [
        Record(b"/bin/%d" % rng.randrange(count), rng.randint(1, 3), rng.choice([None, n]), 1 << n % 64)
        for n in range(count)
    ]
    records.append(Record(longest, 2, 2**32 - 1, 2**64 - 1))
    records.append(Record(longest, 2, None, 1))
    check_commands(records, [longest, records[0].path, records[count - 1].path], [13])


check_generated_tables(random.Random(1))
check_generated_plans(random.Random(3))
check_generated_renames(random.Random(4))
check_every_character()
check_paths_in_errors()
check_damaged_tables()
check_large_table(random.Random(2), 200_000)
