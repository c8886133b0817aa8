"""A plain model of the commands, which shares no code with the program. compare_with_model.py runs it.

`show`, `granting`, `audit` and `plan` each return an exit code, the lines of the answer, and the
warnings or errors.
"""

import re

KNOWN = """chown dac_override dac_read_search fowner fsetid kill setgid setuid setpcap
linux_immutable net_bind_service net_broadcast net_admin net_raw ipc_lock ipc_owner sys_module
sys_rawio sys_chroot sys_ptrace sys_pacct sys_admin sys_boot sys_nice sys_resource sys_time
sys_tty_config mknod lease audit_write audit_control setfcap mac_override mac_admin syslog
wake_alarm block_suspend audit_read perfmon bpf checkpoint_restore""".split()
NAMES = [f"cap_{name}" for name in KNOWN] + [f"unknown_bit_{bit}" for bit in range(41, 64)]


def characters(ranges):
    ends = [[int(end, 16) for end in part.split("-")] for part in ranges.split()]
    return {chr(code) for part in ends for code in range(part[0], part[-1] + 1)}


INVISIBLE = characters("""00A0 00AD 034F 061C 115F-1160 1680 17B4-17B5 180B-180F 2000-200F 202A-202F
205F-206F 3000 3164 FE00-FE0F FEFF FFA0 FFF0-FFF8 1BCA0-1BCA3 1D173-1D17A E0000-E0FFF""")

# The others are controls, the backslash, line breaks, and the code points that Python and Stet use
# for a byte that isn't UTF-8.
ESCAPED = INVISIBLE | characters("00-1F 7F-9F 5C 2028-2029 DC80-DCFF 10FE80-10FEFF")


def as_hex(character):
    return "".join(f"\\x{byte:02x}" for byte in character.encode(errors="surrogateescape"))


def printed(path):
    text = path.decode(errors="surrogateescape")
    return "".join(as_hex(one) if one in ESCAPED else one for one in text)


def names(mask, first_bit=0):
    return ",".join(NAMES[bit] for bit in range(first_bit, mask.bit_length()) if mask >> bit & 1)


def is_accepted(record):
    return (record.version, record.owner is not None) in [(1, False), (2, True)]


def reason(record):
    """Says why a record is rejected."""
    if record.version == 1:
        return f"version 1 must carry no root owner, but it has {record.owner}"
    if record.version == 2:
        return "version 2 must carry a root owner, but it has none"
    return f"version {record.version} is unknown"


def answer(records, matches):
    lines = []
    for number, record in enumerate(records, 1):
        if is_accepted(record) and matches(record):
            version = "version 1" if record.version == 1 else f"version 2, root owner {record.owner}"
            granted = names(record.mask) or "none"
            lines.append(f"{printed(record.path)}\tentry {number}\t{version}\t{granted}")
    return lines


def granting(records, wanted):
    lines = answer(records, lambda record: record.mask & wanted == wanted)
    rejected = sum(not is_accepted(record) for record in records)
    noun = "entry" if rejected == 1 else "entries"
    warnings = [f"skipped {rejected} rejected {noun}, which the audit lists"] if rejected else []
    return 0 if lines else 1, lines, warnings


def show(records, paths):
    code, lines, warnings = 0, [], []
    for path in paths:
        found = answer(records, lambda record: record.path == path)
        lines += found
        for number, record in enumerate(records, 1):
            if record.path == path and not is_accepted(record):
                warnings.append(f"{printed(path)}: skipped entry {number}: {reason(record)}")
        if not found:
            code = 1
            warnings.append(f"{printed(path)}: no accepted entry")
    return code, lines, warnings


def problems(record, grants):
    """`grants` maps a path to the masks and owners of its accepted entries."""
    if not is_accepted(record):
        yield f"rejected: {reason(record)}"
    if is_accepted(record) and len(grants[record.path]) > 1:
        yield "entries disagree"
    if record.version in (1, 2) and (unknown := names(record.mask, len(KNOWN))):
        yield f"has unknown bits: {unknown}"
    if is_accepted(record) and not is_plain(record.path):
        yield "path isn't plain"
    if is_accepted(record) and record.owner == 4294967295:
        yield "root owner is invalid"


def audit(records):
    grants = {}
    for record in filter(is_accepted, records):
        grants.setdefault(record.path, set()).add((record.mask, record.owner))
    lines = [
        f"{printed(record.path)}\tentry {number}\t{problem}"
        for number, record in enumerate(records, 1)
        for problem in problems(record, grants)
    ]
    total, accepted = len(records), sum(map(is_accepted, records))
    noun = "entry" if total == 1 else "entries"
    summary = f"{total} {noun}: {accepted} accepted, {total - accepted} rejected"
    return 1 if lines else 0, lines + [summary], []


def is_plain(path):
    parts = path.split(b"/")[1:]
    return path.startswith(b"/") and 0 not in path and not {b"", b".", b".."} & set(parts)


def quoted(path):
    escaped = re.sub(rb"['\\]|[^ -~]", lambda found: b"\\x%02x" % found[0][0], path)
    return f"'{path.decode()}'" if escaped == path else f"$'{escaped.decode()}'"


def cite(numbers):
    return ("entry " if len(numbers) == 1 else "entries ") + ",".join(map(str, sorted(numbers)))


def plan_line(path, own, outside):
    """Returns the line's form and its text. `own` and `outside` map entry numbers to records, for
    the path's entries that the plan covers and for those that it doesn't."""
    source = cite(own)
    grants = {(record.mask, record.owner) for record in own.values()}
    unknown = {bit for mask, _ in grants for bit in range(41, mask.bit_length()) if mask >> bit & 1}
    reasons = []
    if len(grants) > 1:
        reasons.append("entries disagree")
    if unknown:
        reasons.append("has unknown bits: " + ",".join(NAMES[bit] for bit in sorted(unknown)))
    if not is_plain(path):
        reasons.append("path isn't plain")
    if any(owner == 4294967295 for _, owner in grants):
        reasons.append("root owner is invalid")
    if reasons:
        return "held", f"# held {quoted(path)} ({source}): {'; '.join(reasons)}"

    [(mask, owner)] = grants
    if mask == 0:
        return "empty", f"# empty {quoted(path)} ({source})"
    if others := [n for n, record in outside.items() if (record.mask, record.owner) not in grants]:
        why = f"disagrees with {cite(others)}, outside this plan"
        return "held", f"# held {quoted(path)} ({source}): {why}"
    option = f"-n {owner} " if owner else ""
    return "set", f"setcap {option}{names(mask)}=ep {quoted(path)} # {source}"


def renamed(path, new_by_old):
    parts = path.split(b"/")
    for count in range(len(parts), 0, -1):
        if new := new_by_old.get(b"/".join(parts[:count])):
            return b"/".join([new, *parts[count:]])
    return path


def plan(records, stages, renames=()):
    rule = "must start with /, and have no part that's empty, . or .."
    if not all(is_plain(stage.removesuffix(b"/")) for stage in stages):
        return 2, [], [f"PATHS: {rule} (see --help)"]

    pairs = [[side.removesuffix(b"/") for side in rename.split(b"=", 1)] for rename in renames]
    if not all(is_plain(side) for pair in pairs for side in pair):
        return 2, [], [f"--rename: {rule} (see --help)"]
    new_by_old = dict(pairs)
    if len(new_by_old) < len(pairs):
        return 2, [], ["--rename: has the same OLD twice (see --help)"]

    def covers(stage, path):
        top = stage.removesuffix(b"/")
        return path == top or path.startswith(top + b"/")

    by_path, outside, warnings = {}, {}, []
    for number, record in enumerate(records, 1):
        is_covered = not stages or any(covers(stage, record.path) for stage in stages)
        if is_accepted(record):
            groups = by_path if is_covered else outside
            path = renamed(record.path, new_by_old) if renames else record.path
            groups.setdefault(path, {})[number] = record
        elif is_covered:
            warnings.append(f"{printed(record.path)}: skipped entry {number}: {reason(record)}")

    planned = [plan_line(path, own, outside.get(path, {})) for path, own in by_path.items()]
    forms = [form for form, _ in planned]
    counts = ", ".join(f"{forms.count(form)} {form}" for form in ("set", "empty", "held"))
    totals = f"# {counts}, {len(warnings)} skipped"
    for stage in stages:
        if not any(is_accepted(record) and covers(stage, record.path) for record in records):
            warnings.append(f"{printed(stage)}: no accepted entry")

    commands = [line.rpartition(" # ")[0] for form, line in planned if form == "set"]
    checks = [command.replace("setcap", "setcap -v", 1) for command in commands]
    lines = ["#!/bin/bash", "set -e", *(line for _, line in planned), *checks, totals]
    return 1 if "held" in forms or warnings else 0, lines, warnings
