#!/usr/bin/env python3
"""Runs plans in real bash, on files that have several names."""

import os
import shutil
import subprocess
import sys
import tempfile
from pathlib import Path

sys.dont_write_bytecode = True
from tables import NET_RAW, SYS_ADMIN, Record, pack

# The real setcap needs privileges. This one keeps a file's capabilities and owner as its contents,
# so that hard links share them.
PRELUDE = r"""
setcap() {
  local is_check= owner=0
  if [[ $1 == -v ]]; then is_check=1; shift; fi
  if [[ $1 == -n ]]; then owner=$2; shift 2; fi
  if [[ $is_check ]]; then [[ $(< "$2") == "$owner $1" ]]; else echo "$owner $1" > "$2"; fi
}
"""


def run(rows):
    """Each row is a path's file, owner and mask. Returns the script's exit code, and what each
    path ended up with."""
    folder = Path(tempfile.mkdtemp(dir=".")).resolve()
    records = []
    for index, (file, owner, mask) in enumerate(rows):
        (folder / file).touch()
        os.link(folder / file, folder / str(index))
        records.append(Record(bytes(folder / str(index)), 1 if owner is None else 2, owner, mask))

    Path("capabilities.fcap").write_bytes(pack(records))
    command = [os.environ["PROGRAM"], "--folder", ".", "plan"]
    Path("script").write_bytes(subprocess.run(command, capture_output=True, check=True).stdout)
    Path("prelude").write_text(PRELUDE)
    variables = {"BASH_ENV": "./prelude", "PATH": "missing"}
    ran = subprocess.run([shutil.which("bash"), "script"], env=variables, capture_output=True)
    assert ran.stderr == b"", ran.stderr
    return ran.returncode, [(folder / file).read_text().strip() for file, _, _ in rows]


def check_ping():
    """The script fails, and undoes nothing."""
    got = run([("ping", None, NET_RAW), ("ping", 100, SYS_ADMIN)])
    assert got == (1, ["100 cap_sys_admin=ep"] * 2), got


check_ping()
