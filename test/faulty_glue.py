#!/usr/bin/env python3
"""Builds the program around faulty_glue.c, to try what only a C module that misbehaves can reach."""

import os
import shutil
import subprocess
import sys
from pathlib import Path
from subprocess import PIPE

sys.dont_write_bytecode = True
from program import command, run
from tables import NET_RAW, SAMPLE, Record, pack

PROJECT = Path(__file__).resolve().parent.parent
FAULTY = "copy/main"
FOLDER = Path("tables")
GUARD = "stopped: Ensures at src/loader.stet"


def build():
    for folder in "src", "legacy":
        shutil.copytree(PROJECT / folder, f"copy/{folder}")
    shutil.copy(PROJECT / "package.stet", "copy")

    # Only the glue's own file can include stet.h, so the real glue is pasted in.
    glue = Path("copy/src/loader.c")
    wrapper = (PROJECT / "test/faulty_glue.c").read_text()
    glue.write_text(wrapper.replace('#include "../src/loader.c"', glue.read_text()))
    subprocess.run(["stet", "build", "-o", "main"], cwd="copy", check=True)


def each_command(path):
    return [["audit"], ["granting", "cap_net_raw"], ["show", "/usr/bin/ping", path], ["plan"]]


def expect_stop(fault, records, arguments, cause):
    code, output, errors = run(records, arguments, FAULTY, FOLDER / fault)
    assert (code, output) == (101, "") and cause in errors, (fault, arguments, code, output, errors)


def check_without_fault():
    for arguments in each_command("/opt/relay"):
        expected = run(SAMPLE, arguments, file=FOLDER / "sample")
        assert run(SAMPLE, arguments, FAULTY, FOLDER / "sample") == expected, arguments


def check_bad_answers():
    """A bad answer from C stops the program, before even the good entry ahead of it is printed."""
    ping = SAMPLE[0]
    for arguments in each_command("/b"):
        for version in 0, 3, 255:
            records = [ping, Record(b"/b", version, None, 0)]
            expect_stop("sends_any_version", records, arguments, GUARD)

        expect_stop("refuses_any_version", [ping], arguments, "doesn't fit any of this operation's")
        expect_stop("sends_first_record", [ping, ping], arguments, GUARD)

    expect_stop("sends_first_record", [SAMPLE[-1], ping], ["audit"], "refused another entry")
    expect_stop("finds_twice", SAMPLE, ["show", "/usr/bin/ping"], GUARD)
    expect_stop("finds_twice", SAMPLE, ["show", "/opt/relay"], GUARD)
    expect_stop("finds_other_path", SAMPLE, ["show", "/opt/relay"], "an entry for another path")


def check_sandbox():
    victims = [FOLDER / "victim", Path("elsewhere/victim")]
    for victim in victims:
        victim.parent.mkdir(exist_ok=True)
        victim.write_text("intact")

    denied = """write inside, truncate inside, change the mode, change the times, create inside,
    make a folder, make a link, rename, remove, list outside, read outside, write outside,
    create outside, connect""".split(",")
    outcomes = ["read inside: done"] + [f"{action.strip()}: denied" for action in denied]
    expected = "".join(f"src/loader: {outcome}\n" for outcome in outcomes)

    # Naming the other file on the command line mustn't open it to the C module either.
    named = [Record(os.fsencode(victims[1].resolve()), 1, None, NET_RAW)]
    path = named[0].path
    for arguments in ["audit"], ["granting", "cap_net_raw"], ["show", path], ["plan", path]:
        code, _, errors = run(named, arguments, FAULTY, FOLDER / "trespasses")
        assert (code, errors) == (0, expected), (arguments, code, errors)
        assert all(victim.read_text() == "intact" for victim in victims)


def check_snapshot():
    """Changes the file after it's opened, and before the first record is fetched."""
    table, resume = FOLDER / "pauses", FOLDER / "resume"
    other = pack([record._replace(path=record.path.upper(), mask=1) for record in SAMPLE])

    def overwrite():
        with table.open("r+b") as file:
            file.write(other)

    def replace():
        (FOLDER / "other").write_bytes(other)
        (FOLDER / "other").replace(table)

    def truncate():
        os.truncate(table, 0)

    for change in overwrite, replace, truncate, table.unlink:
        for arguments in each_command("/opt/relay"):
            expected = run(SAMPLE, arguments, file=table)
            resume.unlink(missing_ok=True)
            paused = command(arguments, FAULTY, table)
            with subprocess.Popen(paused, stdout=PIPE, stderr=PIPE, text=True) as process:
                assert process.stderr.readline() == "src/loader: opened\n"
                change()
                resume.touch()
                output, errors = process.communicate()

            got = process.returncode, output, errors
            assert got == expected, (change.__name__, arguments, got)


build()
FOLDER.mkdir()
check_without_fault()
check_bad_answers()
check_sandbox()
check_snapshot()
