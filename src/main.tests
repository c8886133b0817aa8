// These tests run main with the real C module. test/tables.py lists what the tables hold.
import server/scenarios { CommandResult, run_command }

fn expect_run(arguments: Str, expected: CommandResult) {
  scenarios.run(main, autostart: false, () => {
    expect run_command("--folder testdata/tables {arguments}") == expected
  })
}

test "the audit lists what's wrong, in the table's order" with scenarios {
  stdout = """
    /opt/backup\tentry 3\trejected: version 1 must carry no root owner, but it has 1000
    /opt/relay\tentry 4\trejected: version 2 must carry a root owner, but it has none
    /opt/relay\tentry 5\thas unknown bits: unknown_bit_47
    /opt/next\tentry 6\trejected: version 3 is unknown
    6 entries: 3 accepted, 3 rejected

    """
  expect_run("audit", CommandResult { exit_code: 1, stdout })
}

test "an empty table passes the audit" with scenarios {
  expect_run("--table empty.fcap audit", CommandResult {
    stdout: "0 entries: 0 accepted, 0 rejected\n",
  })
}

test "a damaged table gets no answer" with scenarios {
  stderr = "capbridge: can't load testdata/tables/cut_short.fcap: entry 6 is cut short\n"
  expect_run("--table cut_short.fcap audit", CommandResult { exit_code: 2, stderr })
}

const skipped = "capbridge: skipped 3 rejected entries, which the audit lists\n"
const ping = "/usr/bin/ping\tentry 1\tversion 1\tcap_net_raw\n"
const dumpcap = "/usr/bin/dumpcap\tentry 2\tversion 2, root owner 0\tcap_net_admin,cap_net_raw\n"

const relay =
  "/opt/relay\tentry 5\tversion 2, root owner 100000\tcap_net_bind_service,unknown_bit_47\n"

test "granting lists the accepted entries that have every capability" with scenarios {
  expect_run("granting cap_net_raw", CommandResult { stdout: ping + dumpcap, stderr: skipped })
  expect_run("granting cap_net_raw cap_net_admin", CommandResult {
    stdout: dumpcap,
    stderr: skipped,
  })

  expect_run("granting unknown_bit_47", CommandResult { stdout: relay, stderr: skipped })
}

test "a capability that only rejected entries have is granted by none" with scenarios {
  expect_run("granting cap_sys_admin", CommandResult { exit_code: 1, stderr: skipped })
}

test "a misspelled capability is an error, and not an empty answer" with scenarios {
  stderr = "capbridge: CAPABILITIES must be a name such as cap_net_raw, "
    + "or unknown_bit_41 to unknown_bit_63 (see --help)\n"
  expect_run("granting cap_net_row", CommandResult { exit_code: 2, stderr })
}

test "show answers for each path, in the order asked" with scenarios {
  expect_run("show /usr/bin/dumpcap /usr/bin/ping", CommandResult { stdout: dumpcap + ping })
}

test "a rejected entry adds nothing to its path's accepted one" with scenarios {
  stderr =
    "capbridge: /opt/relay: skipped entry 4: version 2 must carry a root owner, but it has none\n"
  expect_run("show /opt/relay", CommandResult { stdout: relay, stderr })
}

test "a path with no accepted entry is reported, and the others are still answered" with scenarios {
  stderr = """
    capbridge: /opt/next: skipped entry 6: version 3 is unknown
    capbridge: /opt/next: no accepted entry
    capbridge: /bin/sh: no accepted entry

    """
  expect_run("show /opt/next /bin/sh /usr/bin/ping", CommandResult {
    exit_code: 1,
    stdout: ping,
    stderr,
  })
}

test "a warning writes a path as an answer would" with scenarios {
  stderr = `capbridge: {"a: no accepted entry` + "\n"
  expect_run(`show '{"a'`, CommandResult { exit_code: 1, stderr })
}

test "the plan sets what's clear, holds what isn't, and warns of what's rejected" with scenarios {
  stdout = """
    #!/bin/bash
    set -e
    setcap cap_net_raw=ep '/usr/bin/ping' # entry 1
    setcap cap_net_admin,cap_net_raw=ep '/usr/bin/dumpcap' # entry 2
    # held '/opt/relay' (entry 5): has unknown bits: unknown_bit_47
    setcap -v cap_net_raw=ep '/usr/bin/ping'
    setcap -v cap_net_admin,cap_net_raw=ep '/usr/bin/dumpcap'
    # 2 set, 0 empty, 1 held, 3 skipped

    """
  stderr = """
    capbridge: /opt/backup: skipped entry 3: version 1 must carry no root owner, but it has 1000
    capbridge: /opt/relay: skipped entry 4: version 2 must carry a root owner, but it has none
    capbridge: /opt/next: skipped entry 6: version 3 is unknown

    """
  expect_run("plan", CommandResult { exit_code: 1, stdout, stderr })
}

test "an empty table has a plan that does nothing" with scenarios {
  expect_run("--table empty.fcap plan", CommandResult {
    stdout: "#!/bin/bash\nset -e\n# 0 set, 0 empty, 0 held, 0 skipped\n",
  })
}

test "stages with no accepted entry are warned of last, as they were typed" with scenarios {
  stdout = """
    #!/bin/bash
    set -e
    setcap cap_net_raw=ep '/usr/bin/ping' # entry 1
    setcap -v cap_net_raw=ep '/usr/bin/ping'
    # 1 set, 0 empty, 0 held, 1 skipped

    """
  stderr = """
    capbridge: /opt/next: skipped entry 6: version 3 is unknown
    capbridge: /srv/: no accepted entry
    capbridge: /opt/next: no accepted entry
    capbridge: /srv/: no accepted entry

    """
  expect_run("plan /srv/ /usr/bin/ping /opt/next /srv/", CommandResult {
    exit_code: 1,
    stdout,
    stderr,
  })
}

test "a rename changes the script, and not the PATHs or the warnings" with scenarios {
  stdout = """
    #!/bin/bash
    set -e
    # held '/srv/relay' (entry 5): has unknown bits: unknown_bit_47
    # 0 set, 0 empty, 1 held, 1 skipped

    """
  stderr = """
    capbridge: /opt/relay: skipped entry 4: version 2 must carry a root owner, but it has none
    capbridge: /srv: no accepted entry

    """
  expect_run("plan /opt/relay --rename /opt=/srv /srv", CommandResult {
    exit_code: 1,
    stdout,
    stderr,
  })
}

fn expect_wrong(arguments: Str, message: Str) {
  expect_run(arguments, CommandResult {
    exit_code: 2,
    stderr: "capbridge: {message} (see --help)\n",
  })
}

test "a rename needs an = with a plain path on each side" with scenarios {
  expect_wrong("plan --rename /a", "--rename takes NAME=VALUE")
  for value in ["a=/b", "/a=b", "/a=", "/=/b", "/a=/", "/a//=/b", "/a=/b/..", "/a=b=/c"] {
    expect_wrong(
      "plan --rename {value}",
      "--rename: must start with /, and have no part that's empty, . or ..",
    )
  }
}

test "an OLD can't be given twice, even for the same NEW" with scenarios {
  expect_wrong("plan --rename /a=/b --rename /a/=/b", "--rename: has the same OLD twice")
}

test "only plan takes a rename" with scenarios {
  for command in ["audit", "show /a", "granting cap_kill"] {
    expect_wrong("{command} --rename /a=/b", "unknown option --rename")
  }
}

// Each of these follows expect_run's own --folder.
test "a second table or folder is refused, in any form and even if it's the same" with scenarios {
  for arguments in [
    "--table capabilities.fcap --table empty.fcap audit",
    "--table empty.fcap --table=empty.fcap audit",
    "-t capabilities.fcap --table empty.fcap plan",
    "--table capabilities.fcap -tempty.fcap show /a",
    "-t empty.fcap granting cap_kill -t empty.fcap",
  ] {
    expect_wrong(arguments, "--table was given twice")
  }

  for arguments in [
    "--folder testdata audit",
    "--folder testdata/tables audit",
    "-d testdata/tables show /a",
    "plan -d testdata/tables",
  ] {
    expect_wrong(arguments, "--folder was given twice")
  }
}
