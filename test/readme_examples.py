#!/usr/bin/env python3
"""Runs each example in README.md, which has to print just what's shown, with any warnings last."""

import re
import shlex
import subprocess
import sys
import textwrap
from pathlib import Path

sys.dont_write_bytecode = True
from program import PROGRAM

PROJECT = Path(__file__).resolve().parent.parent

examples = re.findall(r"(?m)(?:^    .*\n)+", (PROJECT / "README.md").read_text(encoding="utf-8"))
assert examples
for example in examples:
    typed, shown = textwrap.dedent(example).split("\n", 1)
    prompt, program, *arguments = shlex.split(typed)
    assert (prompt, program) == ("$", "tmp/main"), typed

    ended = subprocess.run([PROGRAM, *arguments], cwd=PROJECT, capture_output=True)
    printed = (ended.stdout + ended.stderr).decode()
    assert printed == shown, f"{typed}\n{printed}"
