#!/usr/bin/env python3
"""Runs `plan` on small tables whose scripts are written out by hand."""

import sys

sys.dont_write_bytecode = True
from program import expect, plan_arguments, run, script
from tables import CHECKPOINT_RESTORE, CHOWN, DAC_READ_SEARCH, IPC_LOCK, KILL, NET_ADMIN
from tables import NET_BIND_SERVICE, NET_RAW, SETGID, SYS_ADMIN, Record


def expect_plan(records, code, lines, warnings=(), paths=(), renames=()):
    expect(records, plan_arguments(paths, renames), code, script(lines), warnings)


def check_commands():
    records = [
        Record(b"/usr/bin/ping", 1, None, NET_RAW),
        Record(b"/opt/relay", 2, 100, NET_ADMIN | NET_RAW),
        Record(b"/opt/idle", 1, None, 0),
        Record(b"/usr/bin/dumpcap", 2, 0, CHOWN | NET_RAW | CHECKPOINT_RESTORE),
        Record(b"/opt/relay", 2, 100, NET_ADMIN | NET_RAW),
    ]
    expect_plan(records, 0, [
        "setcap cap_net_raw=ep '/usr/bin/ping' # entry 1",
        "setcap -n 100 cap_net_admin,cap_net_raw=ep '/opt/relay' # entries 2,5",
        "# empty '/opt/idle' (entry 3)",
        "setcap cap_chown,cap_net_raw,cap_checkpoint_restore=ep '/usr/bin/dumpcap' # entry 4",
        "setcap -v cap_net_raw=ep '/usr/bin/ping'",
        "setcap -v -n 100 cap_net_admin,cap_net_raw=ep '/opt/relay'",
        "setcap -v cap_chown,cap_net_raw,cap_checkpoint_restore=ep '/usr/bin/dumpcap'",
        "# 3 set, 1 empty, 0 held, 0 skipped",
    ])
    expect_plan([], 0, ["# 0 set, 0 empty, 0 held, 0 skipped"])


def check_held_paths():
    records = [
        Record(b"/a", 1, None, KILL),
        Record(b"/b", 1, None, KILL),
        Record(b"/a", 1, None, KILL | CHOWN),
        Record(b"/b", 2, 0, KILL),
        Record(b"/c", 1, None, NET_RAW | 1 << 41),
        Record(b"/d/../e", 1, None, 1 << 44 | 1 << 62),
        Record(b"/d/../e", 1, None, 1 << 41 | 1 << 44),
        Record(b"/bin//ping", 1, None, SYS_ADMIN),
        Record(b"/bin/ping", 1, None, NET_RAW),
        Record(b"-r", 1, None, KILL),
        Record(b"", 1, None, 0),
        Record(b"/f/", 1, None, KILL),
        Record(b"/g/...", 2, 65536, KILL),
    ]
    expect_plan(records, 1, [
        "# held '/a' (entries 1,3): entries disagree",
        "# held '/b' (entries 2,4): entries disagree",
        "# held '/c' (entry 5): has unknown bits: unknown_bit_41",
        "# held '/d/../e' (entries 6,7): entries disagree; "
        "has unknown bits: unknown_bit_41,unknown_bit_44,unknown_bit_62; path isn't plain",
        "# held '/bin//ping' (entry 8): path isn't plain",
        "setcap cap_net_raw=ep '/bin/ping' # entry 9",
        "# held '-r' (entry 10): path isn't plain",
        "# held '' (entry 11): path isn't plain",
        "# held '/f/' (entry 12): path isn't plain",
        "setcap -n 65536 cap_kill=ep '/g/...' # entry 13",
        "setcap -v cap_net_raw=ep '/bin/ping'",
        "setcap -v -n 65536 cap_kill=ep '/g/...'",
        "# 2 set, 0 empty, 8 held, 0 skipped",
    ])


def check_rejected_entries():
    records = [
        Record(b"/opt/relay", 2, None, SYS_ADMIN | 1 << 41),
        Record(b"/opt/backup", 1, 100, DAC_READ_SEARCH),
        Record(b"/usr/bin/ping", 1, None, NET_RAW),
        Record(b"/opt/relay", 1, None, NET_BIND_SERVICE),
        Record(b"/usr/bin/ping", 3, None, SYS_ADMIN),
    ]
    expect_plan(records, 1, [
        "setcap cap_net_raw=ep '/usr/bin/ping' # entry 3",
        "setcap cap_net_bind_service=ep '/opt/relay' # entry 4",
        "setcap -v cap_net_raw=ep '/usr/bin/ping'",
        "setcap -v cap_net_bind_service=ep '/opt/relay'",
        "# 2 set, 0 empty, 0 held, 3 skipped",
    ], [
        "/opt/relay: skipped entry 1: version 2 must carry a root owner, but it has none",
        "/opt/backup: skipped entry 2: version 1 must carry no root owner, but it has 100",
        "/usr/bin/ping: skipped entry 5: version 3 is unknown",
    ])


def check_quoting():
    records = [
        Record(b"/opt/my app/$(id);*", 1, None, KILL),
        Record(b"/opt/it's", 1, None, KILL),
        Record(b"/opt/a\necho hi", 1, None, KILL),
        Record(b"/opt/a\\x41", 1, None, KILL),
        Record("/opt/café".encode(), 1, None, KILL),
        Record(b"/opt/b\necho hi", 1, None, 0),
        Record(b"/opt/c\0d", 1, None, KILL),
    ]
    expect_plan(records, 1, [
        r"setcap cap_kill=ep '/opt/my app/$(id);*' # entry 1",
        r"setcap cap_kill=ep $'/opt/it\x27s' # entry 2",
        r"setcap cap_kill=ep $'/opt/a\x0aecho hi' # entry 3",
        r"setcap cap_kill=ep $'/opt/a\x5cx41' # entry 4",
        r"setcap cap_kill=ep $'/opt/caf\xc3\xa9' # entry 5",
        r"# empty $'/opt/b\x0aecho hi' (entry 6)",
        r"# held $'/opt/c\x00d' (entry 7): path isn't plain",
        r"setcap -v cap_kill=ep '/opt/my app/$(id);*'",
        r"setcap -v cap_kill=ep $'/opt/it\x27s'",
        r"setcap -v cap_kill=ep $'/opt/a\x0aecho hi'",
        r"setcap -v cap_kill=ep $'/opt/a\x5cx41'",
        r"setcap -v cap_kill=ep $'/opt/caf\xc3\xa9'",
        r"# 5 set, 1 empty, 1 held, 0 skipped",
    ])


def check_stages():
    records = [
        Record(b"/srv/web", 1, None, NET_BIND_SERVICE),
        Record(b"/opt/mail/bin/send", 1, None, SETGID),
        Record(b"/opt/mailer", 1, None, 1 << 41),
        Record(b"/opt/old/tool", 2, None, KILL),
        Record(b"/opt/mail/bin/queue", 2, 100, CHOWN),
    ]
    expect_plan(records, 0, [
        "setcap cap_net_bind_service=ep '/srv/web' # entry 1",
        "setcap cap_setgid=ep '/opt/mail/bin/send' # entry 2",
        "setcap -n 100 cap_chown=ep '/opt/mail/bin/queue' # entry 5",
        "setcap -v cap_net_bind_service=ep '/srv/web'",
        "setcap -v cap_setgid=ep '/opt/mail/bin/send'",
        "setcap -v -n 100 cap_chown=ep '/opt/mail/bin/queue'",
        "# 3 set, 0 empty, 0 held, 0 skipped",
    ], paths=["/opt/mail/", "/srv/web", "/opt/mail/bin"])

    expect_plan(records, 1, [
        "setcap cap_net_bind_service=ep '/srv/web' # entry 1",
        "setcap -v cap_net_bind_service=ep '/srv/web'",
        "# 1 set, 0 empty, 0 held, 1 skipped",
    ], [
        "/opt/old/tool: skipped entry 4: version 2 must carry a root owner, but it has none",
        "/opt/old: no accepted entry",
    ], paths=["/srv", "/opt/old"])

    assert run(records, plan_arguments(["/srv", "opt/mail"]))[:2] == (2, "")


def check_renames():
    records = [
        Record(b"/bin/ping", 1, None, NET_RAW),
        Record(b"/binary", 1, None, KILL),
        Record(b"/opt/mail/bin/send", 2, 100, SETGID),
        Record(b"/opt/bin/tool", 1, None, CHOWN),
        Record(b"/bin/ping", 1, None, NET_RAW),
    ]
    expect_plan(records, 0, [
        "setcap cap_net_raw=ep '/usr/bin/ping' # entries 1,5",
        "setcap cap_kill=ep '/binary' # entry 2",
        "setcap -n 100 cap_setgid=ep '/srv/mail/bin/send' # entry 3",
        "setcap cap_chown=ep '/opt/bin/tool' # entry 4",
        "setcap -v cap_net_raw=ep '/usr/bin/ping'",
        "setcap -v cap_kill=ep '/binary'",
        "setcap -v -n 100 cap_setgid=ep '/srv/mail/bin/send'",
        "setcap -v cap_chown=ep '/opt/bin/tool'",
        "# 4 set, 0 empty, 0 held, 0 skipped",
    ], renames=["/bin=/usr/bin", "/opt/mail/=/srv/mail/", "/sbin=/usr/sbin"])

    records = [
        Record(b"/opt/mail/send", 1, None, SETGID),
        Record(b"/opt/web", 1, None, NET_BIND_SERVICE),
        Record(b"/srv/db/start", 1, None, IPC_LOCK),
        Record(b"/opt/relay", 1, None, NET_ADMIN),
    ]
    expect_plan(records, 0, [
        "setcap cap_setgid=ep '/var/mail/send' # entry 1",
        "setcap cap_net_bind_service=ep '/srv/web' # entry 2",
        "setcap cap_ipc_lock=ep '/data/db/start' # entry 3",
        "setcap cap_net_admin=ep '/usr/sbin/relayd' # entry 4",
        "setcap -v cap_setgid=ep '/var/mail/send'",
        "setcap -v cap_net_bind_service=ep '/srv/web'",
        "setcap -v cap_ipc_lock=ep '/data/db/start'",
        "setcap -v cap_net_admin=ep '/usr/sbin/relayd'",
        "# 4 set, 0 empty, 0 held, 0 skipped",
    ], renames=["/opt/relay=/usr/sbin/relayd", "/opt=/srv", "/opt/mail=/var/mail", "/srv=/data"])

    records = [
        Record(b"/opt/idle", 1, None, 0),
        Record(b"/opt/odd", 1, None, 1 << 41),
        Record(b"/opt//x", 1, None, KILL),
        Record(b"/opt/two", 1, None, KILL),
        Record(b"/opt/two", 1, None, CHOWN),
    ]
    expect_plan(records, 1, [
        "# empty '/srv/idle' (entry 1)",
        "# held '/srv/odd' (entry 2): has unknown bits: unknown_bit_41",
        "# held '/srv//x' (entry 3): path isn't plain",
        "# held '/srv/two' (entries 4,5): entries disagree",
        "# 0 set, 1 empty, 3 held, 0 skipped",
    ], renames=["/opt=/srv"])

    records = [Record(f"/opt/{name}/run".encode(), 1, None, KILL) for name in ("a", "café", "b")]
    expect_plan(records, 0, [
        r"setcap cap_kill=ep $'/srv/it\x27s/run' # entry 1",
        r"setcap cap_kill=ep '/srv/cafe/run' # entry 2",
        r"setcap cap_kill=ep '/srv/v=2/run' # entry 3",
        r"setcap -v cap_kill=ep $'/srv/it\x27s/run'",
        r"setcap -v cap_kill=ep '/srv/cafe/run'",
        r"setcap -v cap_kill=ep '/srv/v=2/run'",
        r"# 3 set, 0 empty, 0 held, 0 skipped",
    ], renames=["/opt/a=/srv/it's", "/opt/café=/srv/cafe", "/opt/b=/srv/v=2"])


def check_renamed_stages():
    records = [
        Record(b"/bin/ping", 1, None, NET_RAW),
        Record(b"/opt/mail/send", 1, None, SETGID),
        Record(b"/opt/mail/old", 2, None, KILL),
    ]
    expect_plan(records, 1, [
        "setcap cap_setgid=ep '/srv/mail/send' # entry 2",
        "setcap -v cap_setgid=ep '/srv/mail/send'",
        "# 1 set, 0 empty, 0 held, 1 skipped",
    ], [
        "/opt/mail/old: skipped entry 3: version 2 must carry a root owner, but it has none",
    ], paths=["/opt/mail"], renames=["/bin=/usr/bin", "/opt/mail=/srv/mail"])

    expect_plan(records, 1, ["# 0 set, 0 empty, 0 held, 0 skipped"], [
        "/usr/bin: no accepted entry",
    ], paths=["/usr/bin"], renames=["/bin=/usr/bin"])

    assert run(records, plan_arguments([], ["/bin=usr/bin"]))[:2] == (2, "")
    assert run(records, plan_arguments([], ["/bin=/usr/bin", "/bin/=/usr/local/bin"]))[:2] == (2, "")


def check_joined_paths():
    records = [
        Record(b"/bin/ping", 1, None, NET_RAW),
        Record(b"/bin/kill", 1, None, KILL),
        Record(b"/usr/bin/ping", 1, None, NET_ADMIN),
        Record(b"/usr/bin/kill", 1, None, KILL),
        Record(b"/usr/bin/kill", 2, None, SYS_ADMIN),
    ]
    renames = ["/bin=/usr/bin"]
    warning = "/usr/bin/kill: skipped entry 5: version 2 must carry a root owner, but it has none"
    expect_plan(records, 1, [
        "# held '/usr/bin/ping' (entries 1,3): entries disagree",
        "setcap cap_kill=ep '/usr/bin/kill' # entries 2,4",
        "setcap -v cap_kill=ep '/usr/bin/kill'",
        "# 1 set, 0 empty, 1 held, 1 skipped",
    ], [warning], renames=renames)

    expect_plan(records, 1, [
        "# held '/usr/bin/ping' (entry 1): disagrees with entry 3, outside this plan",
        "setcap cap_kill=ep '/usr/bin/kill' # entry 2",
        "setcap -v cap_kill=ep '/usr/bin/kill'",
        "# 1 set, 0 empty, 1 held, 0 skipped",
    ], paths=["/bin"], renames=renames)

    expect_plan(records, 1, [
        "# held '/usr/bin/ping' (entry 3): disagrees with entry 1, outside this plan",
        "setcap cap_kill=ep '/usr/bin/kill' # entry 4",
        "setcap -v cap_kill=ep '/usr/bin/kill'",
        "# 1 set, 0 empty, 1 held, 1 skipped",
    ], [warning], paths=["/usr"], renames=renames)


def check_three_joined_folders():
    records = [
        Record(b"/bin/ping", 1, None, NET_RAW),
        Record(b"/usr/bin/ping", 1, None, NET_ADMIN),
        Record(b"/sbin/ping", 2, 0, NET_RAW),
        Record(b"/usr/bin/kill", 1, None, KILL),
        Record(b"/bin/kill", 1, None, KILL),
        Record(b"/sbin/kill", 2, None, SYS_ADMIN),
        Record(b"/bin/idle", 1, None, 0),
        Record(b"/usr/bin/idle", 1, None, CHOWN),
    ]
    renames = ["/bin=/usr/bin", "/sbin=/usr/bin"]
    expect_plan(records, 1, [
        "# held '/usr/bin/ping' (entries 1,2,3): entries disagree",
        "setcap cap_kill=ep '/usr/bin/kill' # entries 4,5",
        "# held '/usr/bin/idle' (entries 7,8): entries disagree",
        "setcap -v cap_kill=ep '/usr/bin/kill'",
        "# 1 set, 0 empty, 2 held, 1 skipped",
    ], [
        "/sbin/kill: skipped entry 6: version 2 must carry a root owner, but it has none",
    ], renames=renames)

    expect_plan(records, 1, [
        "# held '/usr/bin/ping' (entry 1): disagrees with entries 2,3, outside this plan",
        "setcap cap_kill=ep '/usr/bin/kill' # entry 5",
        "# empty '/usr/bin/idle' (entry 7)",
        "setcap -v cap_kill=ep '/usr/bin/kill'",
        "# 1 set, 1 empty, 1 held, 0 skipped",
    ], paths=["/bin"], renames=renames)


def check_swapped_folders():
    """Entry 1 has the command's path in the table, but no longer once it's renamed."""
    records = [
        Record(b"/b/x", 1, None, CHOWN),
        Record(b"/a/x", 2, 7, KILL),
        Record(b"/ab", 1, None, SETGID),
    ]
    expect_plan(records, 1, [
        "setcap -n 7 cap_kill=ep '/b/x' # entry 2",
        "setcap -v -n 7 cap_kill=ep '/b/x'",
        "# 1 set, 0 empty, 0 held, 0 skipped",
    ], ["/gone: no accepted entry"], paths=["/a/", "/gone"], renames=["/a=/b", "/b=/a"])


def check_each_command_is_verified():
    records = [
        Record(b"/bin/ping", 1, None, NET_RAW),
        Record(b"/opt/idle", 1, None, 0),
        Record(b"/bin/ping6", 2, 100, SYS_ADMIN),
        Record(b"/opt//x", 1, None, KILL),
        Record(b"/opt/it's", 2, 0, CHOWN | KILL),
        Record(b"/usr/bin/ping", 1, None, NET_RAW),
    ]
    expect_plan(records, 1, [
        r"setcap cap_net_raw=ep '/usr/bin/ping' # entries 1,6",
        r"# empty '/opt/idle' (entry 2)",
        r"setcap -n 100 cap_sys_admin=ep '/usr/bin/ping6' # entry 3",
        r"# held '/opt//x' (entry 4): path isn't plain",
        r"setcap cap_chown,cap_kill=ep $'/opt/it\x27s' # entry 5",
        r"setcap -v cap_net_raw=ep '/usr/bin/ping'",
        r"setcap -v -n 100 cap_sys_admin=ep '/usr/bin/ping6'",
        r"setcap -v cap_chown,cap_kill=ep $'/opt/it\x27s'",
        r"# 3 set, 1 empty, 1 held, 0 skipped",
    ], renames=["/bin=/usr/bin"])


def check_invalid_owner():
    records = [Record(b"/a", 2, 4294967295, KILL), Record(b"/b", 1, None, KILL)]
    expect_plan(records, 1, [
        "# held '/a' (entry 1): root owner is invalid",
        "setcap cap_kill=ep '/b' # entry 2",
        "setcap -v cap_kill=ep '/b'",
        "# 1 set, 0 empty, 1 held, 0 skipped",
    ])

    records = [
        Record(b"/highest", 2, 4294967294, KILL),
        Record(b"/idle", 2, 4294967295, 0),
        Record(b"all", 2, 7, 1 << 41),
        Record(b"all", 2, 4294967295, KILL),
        Record(b"/highest", 1, 4294967295, KILL),
    ]
    expect_plan(records, 1, [
        "setcap -n 4294967294 cap_kill=ep '/highest' # entry 1",
        "# held '/idle' (entry 2): root owner is invalid",
        "# held 'all' (entries 3,4): entries disagree; has unknown bits: unknown_bit_41; "
        "path isn't plain; root owner is invalid",
        "setcap -v -n 4294967294 cap_kill=ep '/highest'",
        "# 1 set, 0 empty, 2 held, 1 skipped",
    ], ["/highest: skipped entry 5: version 1 must carry no root owner, but it has 4294967295"])

    # An entry outside the plan only disagrees, whatever its owner.
    records = [Record(b"/a", 1, None, KILL), Record(b"/b", 2, 4294967295, KILL)]
    expect_plan(records, 1, [
        "# held '/b' (entry 1): disagrees with entry 2, outside this plan",
        "# 0 set, 0 empty, 1 held, 0 skipped",
    ], paths=["/a"], renames=["/a=/b"])


check_commands()
check_held_paths()
check_rejected_entries()
check_quoting()
check_stages()
check_renames()
check_renamed_stages()
check_joined_paths()
check_three_joined_folders()
check_swapped_folders()
check_each_command_is_verified()
check_invalid_owner()
