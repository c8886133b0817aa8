#!/usr/bin/env python3
"""Runs plans in real bash, on files that have several names."""

import os
import random
import sys
import tempfile
from pathlib import Path

sys.dont_write_bytecode = True
from bash import run_script
from program import run
from tables import NET_RAW, SYS_ADMIN, Record

# The real setcap needs privileges. This one keeps a file's capabilities and owner as its contents,
# so that hard links share them.
PRELUDE = r"""
setcap() {
  local is_check= owner=0
  if [[ $1 == -v ]]; then is_check=1; shift; fi
  if [[ $1 == -n ]]; then owner=$2; shift 2; fi
  if [[ $is_check ]]; then [[ $(< "$2") == "$owner $1" ]]; else echo "$owner $1" > "$2"; fi
}
"""


def move(rows, plan_code=0):
    """Each row is a path's file, owner and mask. Returns the script's exit code, and what each
    path ended up with."""
    folder = Path(tempfile.mkdtemp(dir=".")).resolve()
    records = []
    for index, (file, owner, mask) in enumerate(rows):
        (folder / file).touch()
        os.link(folder / file, folder / str(index))
        records.append(Record(bytes(folder / str(index)), 1 if owner is None else 2, owner, mask))

    planned = run(records, ["plan"])
    assert planned.code == plan_code, planned
    ran = run_script(planned.output, PRELUDE)
    assert ran.stderr == b"", ran.stderr
    return ran.returncode, [(folder / file).read_text().strip() for file, _, _ in rows]


def check_ping():
    """The script fails, and undoes nothing."""
    got = move([("ping", None, NET_RAW), ("ping", 100, SYS_ADMIN)])
    assert got == (1, ["100 cap_sys_admin=ep"] * 2), got


def check_paths_without_a_command():
    """README.md warns that nothing notices when an empty or a held path gains another's capabilities."""
    for mask, plan_code in (0, 0), (1 << 41, 1):
        got = move([("ping", None, NET_RAW), ("ping", None, mask)], plan_code)
        assert got == (0, ["0 cap_net_raw=ep"] * 2), got


def check_generated_links(rng):
    """A script exits with 0 exactly when each path with capabilities ends up with its own."""
    names = {NET_RAW: "cap_net_raw", SYS_ADMIN: "cap_sys_admin"}
    names[NET_RAW | SYS_ADMIN] = "cap_net_raw,cap_sys_admin"
    codes = set()
    for _ in range(200):
        rows = [
            (rng.choice("abcd"), rng.choice([None, None, 0, 100]), rng.choice([0, *names]))
            for _ in range(rng.randint(1, 6))
        ]
        code, ended_with = move(rows)
        is_right = all(
            has == f"{owner or 0} {names[mask]}=ep"
            for (_, owner, mask), has in zip(rows, ended_with)
            if mask != 0
        )
        assert code == (0 if is_right else 1), (code, rows, ended_with)
        codes.add(code)

    assert codes == {0, 1}


check_generated_links(random.Random(1))
check_ping()
check_paths_without_a_command()
