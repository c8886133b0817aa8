# capbridge

An old in-house system keeps its file capabilities in a packed binary table. Before you retire it,
capbridge tells you what each path was really allowed to do, and writes the `setcap` commands that allow
the same on Linux. It only reads the table, and runs nothing itself.

Each entry in the table has a path, its capabilities, a version and perhaps a root owner. An entry is
**accepted** if it's version 1 with no root owner, or version 2 with one. Any other is **rejected**,
and no answer draws on it.

## Using it

Run `stet build`, which needs a C compiler. It writes tmp/main, and tmp/main.foreign, which has to stay
beside it. The examples use the sample tables, and run as shown from the top of this project. The program
reads capabilities.fcap in the folder that you give, unless `--table` names another file there.

### 1. Audit the table

The audit lists the entries that are rejected, and those that need a person's decision.

    $ tmp/main --folder testdata/tables audit
    /opt/backup	entry 3	rejected: version 1 must carry no root owner, but it has 1000
    /opt/relay	entry 4	rejected: version 2 must carry a root owner, but it has none
    /opt/relay	entry 5	has unknown bits: unknown_bit_47
    /opt/next	entry 6	rejected: version 3 is unknown
    6 entries: 3 accepted, 3 rejected

### 2. Ask about it

`show` prints each accepted entry of the paths that you name.

    $ tmp/main --folder testdata/tables show /usr/bin/ping
    /usr/bin/ping	entry 1	version 1	cap_net_raw

`granting` prints the accepted entries that have all of the capabilities that you name.

    $ tmp/main --folder testdata/tables granting cap_net_raw
    /usr/bin/ping	entry 1	version 1	cap_net_raw
    /usr/bin/dumpcap	entry 2	version 2, root owner 0	cap_net_admin,cap_net_raw
    capbridge: skipped 3 rejected entries, which the audit lists

Lines that begin with `capbridge:` are warnings, and go to standard error.

### 3. Plan the move

`plan` prints a script for you to read, and then run on the new system. It covers the whole table, unless
you name paths to move one **stage** at a time.

    $ tmp/main --folder testdata/tables plan /usr/bin /opt/relay
    #!/bin/bash
    set -e
    setcap cap_net_raw=ep '/usr/bin/ping' # entry 1
    setcap cap_net_admin,cap_net_raw=ep '/usr/bin/dumpcap' # entry 2
    # held '/opt/relay' (entry 5): has unknown bits: unknown_bit_47
    setcap -v cap_net_raw=ep '/usr/bin/ping'
    setcap -v cap_net_admin,cap_net_raw=ep '/usr/bin/dumpcap'
    # 2 set, 0 empty, 1 held, 1 skipped
    capbridge: /opt/relay: skipped entry 4: version 2 must carry a root owner, but it has none

Each path with an accepted entry gets one line. It's **held** if a person has to decide about it, it's
**empty** if it has no capabilities, and otherwise it gets a command. Then each command has a **check**,
`setcap -v`, which fails the script if the file hasn't ended up with what that command gave it.

If a folder has a new name on the new system, give `--rename OLD=NEW`. Paths that end up with the same
name share a line, which is held if their entries disagree. This table has `ping` and `kill` in both
/bin and /usr/bin.

    $ tmp/main --folder testdata/tables --table two_bins.fcap plan --rename /bin=/usr/bin --rename /opt/mail=/srv/mail
    #!/bin/bash
    set -e
    # held '/usr/bin/ping' (entries 1,3): entries disagree
    setcap cap_kill=ep '/usr/bin/kill' # entries 2,4
    setcap -n 1000 cap_setgid=ep '/srv/mail/send' # entry 5
    # empty '/srv/mail/queue' (entry 6)
    setcap -v cap_kill=ep '/usr/bin/kill'
    setcap -v -n 1000 cap_setgid=ep '/srv/mail/send'
    # 2 set, 1 empty, 1 held, 0 skipped

Give the same renames at every stage. A command is then held if an entry outside its stage disagrees
with it, so that one stage doesn't replace what another has set.

    $ tmp/main --folder testdata/tables --table two_bins.fcap plan --rename /bin=/usr/bin --rename /opt/mail=/srv/mail /bin
    #!/bin/bash
    set -e
    # held '/usr/bin/ping' (entry 1): disagrees with entry 3, outside this plan
    setcap cap_kill=ep '/usr/bin/kill' # entry 2
    setcap -v cap_kill=ep '/usr/bin/kill'
    # 1 set, 0 empty, 1 held, 0 skipped

Read [what a script can miss](#what-a-script-can-miss) before you run one.

## What's proved

An old C module, in legacy/, loads the table. The rules below hold for any answers that it gives, and
for any command line once it's parsed. They're about runs that finish. A closed pipe or a fault in the C
module ends a run early, and it isn't proved that nothing else can.

- Each set bit gets exactly one name of its own, even if it's unknown, and encoding the names gives back
  the same bits.
- An entry is accepted, unchanged, exactly when its version and root owner agree. Otherwise it's rejected
  for the true reason. No entry that the C module counts or finds is missed.
- `show` and `granting` print exactly the accepted entries that match, in order and with their true
  fields, and warn of what they skip. For `show`, the C module finds them, and that's only tested.
- The audit lists exactly the entries that need attention, and its totals are right. It's clean exactly
  when a plan of the whole table, without renames, holds nothing and gives no warning.
- A plan covers, renames, holds and warns by the rules [below](#paths-that-need-a-decision). Each accepted
  entry that it covers is on exactly one line, and its counts are right. A rename never changes whether a
  path is plain.
- A command gives just the capabilities and root owner of every accepted entry that ends up with its path,
  even one outside the stage. It has exactly one check, and the checks follow all the paths' lines.
- No path can add a column or a line to an answer, or print a control character, a mark that changes the
  text's direction, or a character on the program's list of invisible ones.
- A script has nothing but its first two lines, commands, checks and comments. Each path in it is one
  quoted string, which stands for the path's exact bytes by the rules for bash in src/bash.stet.
- A run opens only the table that was named, and prints no answer if that's refused. Otherwise it
  prints the whole answer and each warning, unless writing fails. Its [exit code](#exit-codes) is then 0,
  1 or 2 for just the reasons given below.

## What's checked as it runs

The C side refuses a record with an unknown version, which counts as rejected. Each of its answers is
checked again on arrival. The program stops before it prints any answer if it gets an unknown version, a
refusal of a known one, another entry or path than it asked for, or entries that are repeated or out of
order.

The C module runs in a sandbox, and can't write files or use the network. It can read only what's below
the table's folder, and the system's own programs and libraries, which take in all of /usr.
test/faulty_glue.py builds the program around C code that breaks these rules, and sees it stopped.

## What's only tested

- **All of the C code** is only tested: reading the format, refusing a damaged layout whole, and counting
  and finding the entries. test/sanitized.py compares legacy/fcap.c with a separate reader on about 60,000
  tables, under AddressSanitizer and UBSan. The glue in src/loader.c isn't run under those.
- **A run answers from what the file held at one moment,** since the C code reads it twice and refuses it
  if the readings differ. test/changing.py and test/faulty_glue.py change it during and after the loading.
- **The words at each end** are only tested. That covers parsing the command line, opening its folder,
  that the known names are Linux's and come lowest bit first, and how errors and reasons are printed,
  including that a held line shows all of its reasons. It also covers that the program's list of invisible
  characters is the one below, and that an escaped path in an answer or a warning reads back the same.
- **Bash runs a script as it's meant** in test/plan_in_bash.py, on about 10,000 hostile paths, and in
  test/plan_links.py, on hard links. Both use a stand-in, and no test runs the real setcap.
- **A table of 500,000 entries takes a few seconds** in test/plan_size.py and test/audit_size.py, even
  with 10,000 stages or renames. The whole file and the whole answer are held in memory.

test/compare_with_model.py also compares the program with a separate model, on generated, damaged and
large tables, and on every Unicode character. To check everything, run `stet prove` and
`stet test --scripts`. The scripts need python3, bash, and a C compiler that has the two sanitizers.

## Details and limits

### The table

[legacy/fcap.h](legacy/fcap.h) describes the format. It has no checksum, so damage is noticed only if it
breaks the layout. A table with a flipped bit, or that a slow writer has half overwritten, may still be
answered from.

Bits 0 to 40 have Linux's names. The rest are `unknown_bit_41` to `unknown_bit_63`, and can be asked for by
those names. Paths are compared byte for byte, so `/bin//ping` isn't `/bin/ping`.

Give the table a folder of its own. The sandbox refuses a folder that is /, has your home folder below it,
is in /dev, /proc or /sys, or is typed with a line break. A run has one table, so giving `--folder` (`-d`)
or `--table` (`-t`) twice is a wrong command line, even with the same value.

### Paths that need a decision

A plan holds a path for any of these reasons. The audit gives each accepted entry a line for each that
applies to it, and the entry stays accepted.

- `entries disagree` means that the path's accepted entries differ in their bits or root owner. The audit
  lists all of them, even those that match each other.
- `has unknown bits` means that an entry has a bit above 40.
- `path isn't plain` is for any path but one that starts with `/`, has no zero byte, and has no part that's
  empty, `.` or `..`.
- `root owner is invalid` means that an entry's is 4294967295, which setcap refuses.

For a rejected entry, the audit gives only its reason and, if its version is known, its unknown bits.

### Plans

- Lines are in the order of their first entries, and cite all the accepted entries that the plan covers
  for their path. Held and empty lines are comments, so they take nothing away from a file. The checks
  are in the commands' order, and aren't counted.
- A command has `-n OWNER` for a root owner above 0. A path is in single quotes, or in `$'…'` with `\xNN`
  if it has a single quote, a backslash or a byte outside printable ASCII.
- A stage covers the entries at or below the paths that you name. Each has to be plain, apart from one
  slash at its end, so `plan /` is a wrong command line.
- A plan warns of each rejected entry that it covers, and counts it as skipped. Then it warns of each
  named path that covers no accepted entry. Named paths and warnings use the table's own spelling,
  whatever the renames.
- A rename puts NEW in place of OLD where a path is OLD, or begins with OLD and a slash. So `/bin=/usr/bin`
  leaves `/binary` as it is. If several OLDs fit, the longest wins, and the result isn't renamed again.
- Only `plan` takes `--rename`. Its value is split at the first `=`, and each side follows the rule for a
  stage's path. No OLD may be given twice, even for the same NEW.
- An entry outside a stage can only turn a command into a held line. It doesn't change a line that's empty
  or held already.

### What a script can miss

- **Every command says `=ep`,** since the table has no effective or inheritable flags. So each capability is
  permitted and effective as the program starts, and none is inheritable. If a program needs other flags,
  edit its line.
- **Paths aren't looked up on disk.** If two lead to one file, the later command replaces what the earlier
  one set, and the earlier one's check fails if they differ. A rename avoids that for a folder that's a link.
- **An empty or held path has no check.** If it's a hard link to a path that is set, it gains those
  capabilities, and the script still exits with 0.
- **A check sees only its own script's commands,** so it can't tell that another stage has set the same file.
- **A script that fails undoes nothing.** It stops at the first check that fails, or at a path that's missing
  or is a symbolic link, since setcap refuses both. The commands before that stay done.
- **A copy that was cut short can run in part and exit with 0.** A whole script ends with its counts, so
  look for that line.
- **A stage misses other spellings.** `/opt/mail` doesn't cover `/opt//mail/send`, so read the held lines of
  the whole plan once too.
- **A rename that fits no path gets no warning,** so a mistyped OLD does nothing.

### How paths are printed

An answer's columns are separated by tabs. In a path, a backslash, a control character or a byte that isn't
UTF-8 is written as `\xNN`, but `show` takes the real bytes. Letters are printed as they are, and can still
look alike, as a Latin and a Cyrillic `a` do.

These invisible characters and odd spaces are also written as `\xNN`: U+00A0, 00AD, 034F, 061C, 115F-1160,
1680, 17B4-17B5, 180B-180F, 2000-200F, 202A-202F, 205F-206F, 3000, 3164, FE00-FE0F, FEFF, FFA0, FFF0-FFF8,
1BCA0-1BCA3, 1D173-1D17A and E0000-E0FFF. Errors escape them too, apart from the sandbox's own refusal of a
folder.

### Exit codes

| Code | Meaning |
|-|-|
| 0 | The question was answered, the audit is clean, or the plan needs no attention. |
| 1 | The audit lists something, a path has no accepted entry, no entry grants what was asked, or a plan holds a path or gives a warning. The answer is still printed whole. |
| 2 | The command line is wrong, the table is damaged or can't be read, or an answer or a warning couldn't be written. |
| 101 | A fault was caught in the C module. |
| 141 | A pipe closed during the answer, as with `head`. No warnings are given. |
