"""Runs the built program on a table, and compares how it ends with what a test expects."""

import os
import subprocess
from collections import namedtuple
from pathlib import Path

from tables import pack

PROGRAM = os.environ["PROGRAM"]
DEFAULT_TABLE = Path("capabilities.fcap")

# For a table of 500,000 entries, in seconds. It leaves room for a slow machine, but not for quadratic
# work.
TIME_LIMIT = 40

Ending = namedtuple("Ending", "code output errors")


def command(arguments, program=PROGRAM, file=DEFAULT_TABLE):
    name = [] if file.name == DEFAULT_TABLE.name else ["--table", file.name]
    return [program, "--folder", file.parent, *name, *arguments]


def run(table, arguments, program=PROGRAM, file=DEFAULT_TABLE, timeout=None):
    """`table` is a list of records, or the bytes of a table that may be damaged."""
    file.write_bytes(table if isinstance(table, bytes) else pack(table))
    ended = subprocess.run(command(arguments, program, file), capture_output=True, timeout=timeout)
    return Ending(ended.returncode, ended.stdout.decode(), ended.stderr.decode())


def expect(table, arguments, code, lines, warnings=(), timeout=None):
    """The run has to print just these lines, and just these warnings or errors."""
    output = "".join(f"{line}\n" for line in lines)
    errors = "".join(f"capbridge: {warning}\n" for warning in warnings)
    got = run(table, arguments, timeout=timeout)
    for part, was, due in zip(Ending._fields, got, (code, output, errors)):
        assert was == due, f"{part} of {arguments!a:.200}\n got {was!a:.2000}\n not {due!a:.2000}"


def plan_arguments(paths=(), renames=()):
    return ["plan", *(word for rename in renames for word in ("--rename", rename)), *paths]


def script(lines):
    """Adds the two lines that begin every plan."""
    return ["#!/bin/bash", "set -e", *lines]
