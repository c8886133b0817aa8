#!/usr/bin/env python3
"""Compares the built program with a plain model, on generated, damaged and large tables."""

import os
import random
import re
import subprocess
import sys
from pathlib import Path

sys.dont_write_bytecode = True
from tables import SAMPLE, Damaged, Record, pack, unpack

KNOWN = """chown dac_override dac_read_search fowner fsetid kill setgid setuid setpcap
linux_immutable net_bind_service net_broadcast net_admin net_raw ipc_lock ipc_owner sys_module
sys_rawio sys_chroot sys_ptrace sys_pacct sys_admin sys_boot sys_nice sys_resource sys_time
sys_tty_config mknod lease audit_write audit_control setfcap mac_override mac_admin syslog
wake_alarm block_suspend audit_read perfmon bpf checkpoint_restore""".split()
NAMES = [f"cap_{name}" for name in KNOWN] + [f"unknown_bit_{bit}" for bit in range(41, 64)]

PATHS = [b"", b"/a", b"/b", b"/a/", b"/a b", b"/a\0", b"/a\n/b\t", b"/\xff", b"/\\xff", b"-x"]
PARTS = [b"a", b"a", b"a", b"ab", b"b", b"b", b"", b".", b"..", b"...", b"'", b"\\", b"\xff", b"\0"]


def characters(ranges):
    ends = [[int(end, 16) for end in part.split("-")] for part in ranges.split()]
    return {chr(code) for part in ends for code in range(part[0], part[-1] + 1)}


INVISIBLE = characters("""00A0 00AD 034F 061C 115F-1160 1680 17B4-17B5 180B-180F 2000-200F 202A-202F
205F-206F 3000 3164 FE00-FE0F FEFF FFA0 FFF0-FFF8 1BCA0-1BCA3 1D173-1D17A E0000-E0FFF""")

# The others are controls, the backslash, line breaks, and the code points that Python and Stet use
# for a byte that isn't UTF-8.
ESCAPED = INVISIBLE | characters("00-1F 7F-9F 5C 2028-2029 DC80-DCFF 10FE80-10FEFF")


def as_hex(character):
    return "".join(f"\\x{byte:02x}" for byte in character.encode(errors="surrogateescape"))


def printed(path):
    text = path.decode(errors="surrogateescape")
    return "".join(as_hex(one) if one in ESCAPED else one for one in text)


def names(mask, first_bit=0):
    return ",".join(NAMES[bit] for bit in range(first_bit, mask.bit_length()) if mask >> bit & 1)


def is_accepted(record):
    return (record.version, record.owner is not None) in [(1, False), (2, True)]


def reason(record):
    """Says why a record is rejected."""
    if record.version == 1:
        return f"version 1 must carry no root owner, but it has {record.owner}"
    if record.version == 2:
        return "version 2 must carry a root owner, but it has none"
    return f"version {record.version} is unknown"


def outcome(code, lines, warnings):
    """Returns the exit code, standard output and standard error."""
    return code, "".join(lines), "".join(f"capbridge: {warning}\n" for warning in warnings)


def answer(records, matches):
    lines = []
    for number, record in enumerate(records, 1):
        if is_accepted(record) and matches(record):
            version = "version 1" if record.version == 1 else f"version 2, root owner {record.owner}"
            granted = names(record.mask) or "none"
            lines.append(f"{printed(record.path)}\tentry {number}\t{version}\t{granted}\n")
    return lines


def granting(records, wanted):
    lines = answer(records, lambda record: record.mask & wanted == wanted)
    rejected = sum(not is_accepted(record) for record in records)
    noun = "entry" if rejected == 1 else "entries"
    warnings = [f"skipped {rejected} rejected {noun}, which the audit lists"] if rejected else []
    return outcome(0 if lines else 1, lines, warnings)


def show(records, paths):
    code, lines, warnings = 0, [], []
    for path in paths:
        found = answer(records, lambda record: record.path == path)
        lines += found
        for number, record in enumerate(records, 1):
            if record.path == path and not is_accepted(record):
                warnings.append(f"{printed(path)}: skipped entry {number}: {reason(record)}")
        if not found:
            code = 1
            warnings.append(f"{printed(path)}: no accepted entry")
    return outcome(code, lines, warnings)


def problems(record, grants):
    """`grants` maps a path to the masks and owners of its accepted entries."""
    if not is_accepted(record):
        yield f"rejected: {reason(record)}"
    if is_accepted(record) and len(grants[record.path]) > 1:
        yield "entries disagree"
    if record.version in (1, 2) and (unknown := names(record.mask, len(KNOWN))):
        yield f"has unknown bits: {unknown}"
    if is_accepted(record) and not is_plain(record.path):
        yield "path isn't plain"
    if is_accepted(record) and record.owner == 4294967295:
        yield "root owner is invalid"


def audit(records):
    grants = {}
    for record in filter(is_accepted, records):
        grants.setdefault(record.path, set()).add((record.mask, record.owner))
    lines = [
        f"{printed(record.path)}\tentry {number}\t{problem}\n"
        for number, record in enumerate(records, 1)
        for problem in problems(record, grants)
    ]
    total, accepted = len(records), sum(map(is_accepted, records))
    noun = "entry" if total == 1 else "entries"
    summary = f"{total} {noun}: {accepted} accepted, {total - accepted} rejected\n"
    return outcome(1 if lines else 0, lines + [summary], [])


def is_plain(path):
    parts = path.split(b"/")[1:]
    return path.startswith(b"/") and 0 not in path and not {b"", b".", b".."} & set(parts)


def quoted(path):
    escaped = re.sub(rb"['\\]|[^ -~]", lambda found: b"\\x%02x" % found[0][0], path)
    return f"'{path.decode()}'" if escaped == path else f"$'{escaped.decode()}'"


def cite(numbers):
    return ("entry " if len(numbers) == 1 else "entries ") + ",".join(map(str, sorted(numbers)))


def plan_line(path, own, outside):
    """Returns the line's form and its text. `own` and `outside` map entry numbers to records, for
    the path's entries that the plan covers and for those that it doesn't."""
    source = cite(own)
    grants = {(record.mask, record.owner) for record in own.values()}
    unknown = {bit for mask, _ in grants for bit in range(41, mask.bit_length()) if mask >> bit & 1}
    reasons = []
    if len(grants) > 1:
        reasons.append("entries disagree")
    if unknown:
        reasons.append("has unknown bits: " + ",".join(NAMES[bit] for bit in sorted(unknown)))
    if not is_plain(path):
        reasons.append("path isn't plain")
    if any(owner == 4294967295 for _, owner in grants):
        reasons.append("root owner is invalid")
    if reasons:
        return "held", f"# held {quoted(path)} ({source}): {'; '.join(reasons)}\n"

    [(mask, owner)] = grants
    if mask == 0:
        return "empty", f"# empty {quoted(path)} ({source})\n"
    if others := [n for n, record in outside.items() if (record.mask, record.owner) not in grants]:
        why = f"disagrees with {cite(others)}, outside this plan"
        return "held", f"# held {quoted(path)} ({source}): {why}\n"
    option = f"-n {owner} " if owner else ""
    return "set", f"setcap {option}{names(mask)}=ep {quoted(path)} # {source}\n"


def renamed(path, new_by_old):
    parts = path.split(b"/")
    for count in range(len(parts), 0, -1):
        if new := new_by_old.get(b"/".join(parts[:count])):
            return b"/".join([new, *parts[count:]])
    return path


def plan(records, stages, renames=()):
    rule = "must start with /, and have no part that's empty, . or .."
    if not all(is_plain(stage.removesuffix(b"/")) for stage in stages):
        return outcome(2, [], [f"PATHS: {rule} (see --help)"])

    pairs = [[side.removesuffix(b"/") for side in rename.split(b"=", 1)] for rename in renames]
    if not all(is_plain(side) for pair in pairs for side in pair):
        return outcome(2, [], [f"--rename: {rule} (see --help)"])
    new_by_old = dict(pairs)
    if len(new_by_old) < len(pairs):
        return outcome(2, [], ["--rename: has the same OLD twice (see --help)"])

    def covers(stage, path):
        top = stage.removesuffix(b"/")
        return path == top or path.startswith(top + b"/")

    by_path, outside, warnings = {}, {}, []
    for number, record in enumerate(records, 1):
        is_covered = not stages or any(covers(stage, record.path) for stage in stages)
        if is_accepted(record):
            groups = by_path if is_covered else outside
            path = renamed(record.path, new_by_old) if renames else record.path
            groups.setdefault(path, {})[number] = record
        elif is_covered:
            warnings.append(f"{printed(record.path)}: skipped entry {number}: {reason(record)}")

    planned = [plan_line(path, own, outside.get(path, {})) for path, own in by_path.items()]
    forms = [form for form, _ in planned]
    counts = ", ".join(f"{forms.count(form)} {form}" for form in ("set", "empty", "held"))
    totals = f"# {counts}, {len(warnings)} skipped\n"
    for stage in stages:
        if not any(is_accepted(record) and covers(stage, record.path) for record in records):
            warnings.append(f"{printed(stage)}: no accepted entry")

    commands = [line.rpartition(" # ")[0] for form, line in planned if form == "set"]
    checks = [command.replace("setcap", "setcap -v", 1) + "\n" for command in commands]
    lines = ["#!/bin/bash\n", "set -e\n", *(line for _, line in planned), *checks, totals]
    return outcome(1 if "held" in forms or warnings else 0, lines, warnings)


def expect(arguments, expected):
    run = subprocess.run([os.environ["PROGRAM"], "--folder", ".", *arguments], capture_output=True)
    got = (run.returncode, run.stdout.decode(), run.stderr.decode())
    for part, was, due in zip(["exit code", "output", "standard error"], got, expected):
        assert was == due, f"{part} of {arguments!r:.200}\n got {was!r:.2000}\n not {due!r:.2000}"


def check_commands(records, paths, bits):
    Path("capabilities.fcap").write_bytes(pack(records))
    expect(["audit"], audit(records))

    wanted = sum(1 << bit for bit in set(bits))
    expect(["granting", *(NAMES[bit] for bit in bits)], granting(records, wanted))
    expect(["show", "--", *paths], show(records, paths))
    expect(["plan"], plan(records, []))


def check_generated_tables(rng):
    def record():
        version = rng.choice([1, 1, 1, 2, 2, 2, 0, 3, 255])
        owner = rng.choice([None, None, None, 0, 1000, 2**32 - 1])
        mask = rng.choice([0, 2**64 - 1, rng.getrandbits(41), rng.getrandbits(64)])
        return Record(rng.choice(PATHS), version, owner, mask)

    arguments = [path for path in PATHS if 0 not in path]
    for turn in range(192):
        records = [record() for _ in range(rng.choice([0, 1, 2, 5, 40]))]
        paths = rng.choices(arguments, k=rng.randint(1, 3))
        check_commands(records, paths, [turn % 64] + rng.choices(range(64), k=rng.randint(0, 1)))


def check_generated_plans(rng):
    """These tables have nested paths, and many entries that repeat or nearly repeat another."""

    def path():
        return b"/" + b"/".join(rng.choices(PARTS, k=rng.randint(1, 3)))

    def record(earlier):
        masks = [0, 1, 1 << 40, rng.getrandbits(41), rng.getrandbits(41), 1 << rng.randrange(64)]
        owner = rng.choice([None, None, None, 0, 1, 2**32 - 2, 2**32 - 1])
        fresh = Record(path(), 1 if owner is None else 2, owner, rng.choice(masks))
        other = rng.choice(earlier or [fresh])
        remasked, reowned = other._replace(mask=fresh.mask), other._replace(owner=owner)
        return rng.choice([fresh, fresh, fresh, other, remasked, reowned, other._replace(version=3)])

    def stage(records):
        parts = rng.choice([path(), *(record.path for record in records)]).split(b"/")
        top = b"/".join(parts[: rng.randint(2, 4)]).replace(b"\0", b"a")
        return top + rng.choice([b"", b"", b"/"])

    for _ in range(400):
        records = []
        for _ in range(rng.choice([1, 2, 5, 40])):
            records.append(record(records))
        stages = [stage(records) for _ in range(rng.randint(0, 3))]
        Path("capabilities.fcap").write_bytes(pack(records))
        expect(["plan", *stages], plan(records, stages))
        expect(["audit"], audit(records))


def check_generated_renames(rng):
    """These have few names and few grants, so that renames often give two paths one name."""

    def path(depth):
        parts = rng.choice([[b"a", b"b"]] * 8 + [PARTS, [b"a", b"a=b"]])
        return b"/" + b"/".join(rng.choices(parts, k=rng.randint(1, depth)))

    def typed():
        return path(2).replace(b"\0", b"a") + rng.choice([b"", b"", b"/"])

    def record():
        version, owner = rng.choice([(1, None)] * 6 + [(2, 0), (2, 7), (2, None)])
        return Record(path(3), version, owner, rng.choice([1, 1, 1, 1, 2, 0, 1 << 41]))

    for _ in range(600):
        records = [record() for _ in range(rng.choice([2, 5, 10, 20]))]
        renames = [typed() + b"=" + typed() for _ in range(rng.randint(1, 3))]
        options = [word for rename in renames for word in (b"--rename", rename)]
        stages = rng.sample([b"/a", b"/b/", b"/a/a", b"/a/b", b"/b/a"], rng.randint(0, 2))
        Path("capabilities.fcap").write_bytes(pack(records))
        expect(["plan", *options, *stages], plan(records, stages, renames))


def check_every_character():
    """Each goes through every kind of line and warning that has a path."""
    text = "".join(chr(code) for code in range(1, 0x110000) if not 0xD800 <= code <= 0xDFFF)
    for start in range(0, len(text), 100_000):
        part = text[start : start + 100_000]
        paths = [b"/a" + part[at : at + 5000].encode() for at in range(0, len(part), 5000)]
        records = [Record(path, version, None, 1 << 41) for path in paths for version in (1, 2)]
        check_commands(records, paths, [41])

        Path("capabilities.fcap").write_bytes(pack([]))
        expect(["show", *paths], show([], paths))
        expect(["plan", *paths], plan([], paths))


def check_paths_in_errors():
    for character in sorted(INVISIBLE):
        # One of each 256 tag characters is enough here, since each takes three runs.
        if ord(character) >= 0xE0000 and ord(character) % 256 != 255:
            continue
        name, shown = f"é{character}".encode(), f"é{as_hex(character)}"
        missing = f"can't load ./{shown}: No such file or directory"
        expect(["--table", name, "audit"], outcome(2, [], [missing]))
        expect([b"/" + name], outcome(2, [], [f'unknown command "/{shown}" (see --help)']))
        expect([b"--/" + name], outcome(2, [], [f'unknown option "--/{shown}" (see --help)']))


def check_damaged_tables():
    whole = pack(SAMPLE)
    copies = [whole[:size] for size in range(len(whole))] + [whole + b"\0"]
    for at in range(len(whole)):
        copies += [whole[:at] + bytes([whole[at] ^ flip]) + whole[at + 1 :] for flip in (1, 2, 255)]

    for data in copies:
        Path("capabilities.fcap").write_bytes(data)
        try:
            expect(["audit"], audit(unpack(data)))
        except Damaged as damage:
            refusal = outcome(2, [], [f"can't load ./capabilities.fcap: {damage}"])
            for command in ["audit"], ["granting", "cap_net_raw"], ["show", "/usr/bin/ping"], ["plan"]:
                expect(command, refusal)


def check_large_table(rng, count):
    longest = b"/" * 65535
    records = [
        Record(b"/bin/%d" % rng.randrange(count), rng.randint(1, 3), rng.choice([None, n]), 1 << n % 64)
        for n in range(count)
    ]
    records.append(Record(longest, 2, 2**32 - 1, 2**64 - 1))
    records.append(Record(longest, 2, None, 1))
    check_commands(records, [longest, records[0].path, records[count - 1].path], [13])


check_generated_tables(random.Random(1))
check_generated_plans(random.Random(3))
check_generated_renames(random.Random(4))
check_every_character()
check_paths_in_errors()
check_damaged_tables()
check_large_table(random.Random(2), 200_000)
