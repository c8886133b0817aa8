# capbridge

Tells you what each path was allowed to do, from the retired system's packed file-capability table,
and plans the `setcap` commands that allow the same on Linux.
The old C module in legacy/ loads the table and keeps it open, and the command queries it.
[legacy/fcap.h](legacy/fcap.h) describes the format.

## Running it

`stet build` writes tmp/main, and needs a C compiler. Keep tmp/main.foreign beside it.

    tmp/main --folder DIR [--table NAME] show PATH...             the capabilities of each path
    tmp/main --folder DIR [--table NAME] granting CAPABILITY...   the entries that grant all of these
    tmp/main --folder DIR [--table NAME] audit                    the entries that need attention
    tmp/main --folder DIR [--table NAME] plan [PATH...]           a bash script of setcap commands
                                         [--rename OLD=NEW]...    for folders that have a new name

The table is the file NAME in DIR, or capabilities.fcap by default. A run has one table, so giving
`--folder` (`-d`) or `--table` (`-t`) twice is a wrong command line, even with the same value. Give the
table a folder of its own. The sandbox refuses a DIR that is /, has your home folder below it, is in
/dev, /proc or /sys, or is typed with a line break. With the sample table:

    $ tmp/main --folder testdata/tables show /usr/bin/ping
    /usr/bin/ping	entry 1	version 1	cap_net_raw

    $ tmp/main --folder testdata/tables granting cap_net_raw
    /usr/bin/ping	entry 1	version 1	cap_net_raw
    /usr/bin/dumpcap	entry 2	version 2, root owner 0	cap_net_admin,cap_net_raw
    capbridge: skipped 3 rejected entries, which the audit lists

    $ tmp/main --folder testdata/tables audit
    /opt/backup	entry 3	rejected: version 1 must carry no root owner, but it has 1000
    /opt/relay	entry 4	rejected: version 2 must carry a root owner, but it has none
    /opt/relay	entry 5	has unknown bits: unknown_bit_47
    /opt/next	entry 6	rejected: version 3 is unknown
    6 entries: 3 accepted, 3 rejected

- Columns are separated by tabs. In a path, a backslash, a control character or a byte that isn't
  UTF-8 is written as `\xNN`, but `show` takes the real bytes. Warnings go to standard error.
- These invisible characters and odd spaces are also written as `\xNN`: U+00A0, 00AD, 034F, 061C,
  115F-1160, 1680, 17B4-17B5, 180B-180F, 2000-200F, 202A-202F, 205F-206F, 3000, 3164, FE00-FE0F, FEFF,
  FFA0, FFF0-FFF8, 1BCA0-1BCA3, 1D173-1D17A and E0000-E0FFF. Errors escape them too, apart from the
  sandbox's own refusal of a DIR. Letters are printed as they are, and can still look alike, as a
  Latin and a Cyrillic `a` do.
- The audit lists each rejected entry. It also lists the accepted ones that a
  [plan](#planning-the-move) would hold, with a line for each of these that applies:
  `entries disagree`, `has unknown bits: NAMES`, `path isn't plain` and `root owner is invalid`.
- The format has no checksum, so damage is only noticed if it breaks the layout.
- Bits 0 to 40 have Linux's names. The rest are `unknown_bit_41` to `unknown_bit_63`, and can be
  asked for by those names. They don't get an entry rejected.
- The exit code is 0 for an answer or a clean audit. It's 1 if the audit lists anything, a path has
  no accepted entry, no entry grants what was asked, or a plan holds a path or gives a warning. It's
  2 for a wrong command line, a table that's damaged or can't be read, or an answer or a warning that
  couldn't be written. If a pipe closes during the answer, as with `| head`, it's 141, and no
  warnings are given. A fault that's caught in the C module gives 101.

## Planning the move

`plan` prints a script for you to read, and then run on the new system. It runs nothing itself.

    $ tmp/main --folder testdata/tables plan /usr/bin /opt/relay
    #!/bin/bash
    set -e
    setcap cap_net_raw=ep '/usr/bin/ping' # entry 1
    setcap cap_net_admin,cap_net_raw=ep '/usr/bin/dumpcap' # entry 2
    # held '/opt/relay' (entry 5): has unknown bits: unknown_bit_47
    setcap -v cap_net_raw=ep '/usr/bin/ping'
    setcap -v cap_net_admin,cap_net_raw=ep '/usr/bin/dumpcap'
    # 2 set, 0 empty, 1 held, 1 skipped
    capbridge: /opt/relay: skipped entry 4: version 2 must carry a root owner, but it has none

- Each path that has an accepted entry gets one line, with the numbers of all its accepted entries.
  A rejected entry gets only a warning, and is counted as skipped.
- A path is **held**, for a person to decide, if its entries differ in their bits or root owner, if
  any has an unknown bit, if the path isn't plain, or if any has the root owner 4294967295, which
  setcap refuses. A plain path starts with `/`, has no zero byte, and has no part that's empty, `.`
  or `..`.
- Otherwise it's **empty** if it has no capabilities, and else it gets a command, with `-n OWNER` for
  a root owner above 0. Held and empty lines are comments, so they take nothing away from a file.
- **Each command has a check,** which is the same command with `-v` first. The checks come after all
  the paths' lines, in the commands' order, and aren't counted. The script fails at the first file that
  hasn't ended up with what its command gave it. A failed check undoes nothing, and sees only its own
  script's commands, so it can't tell that another stage's script has set the same file.
- A script also stops at a path that's missing or is a symbolic link, since setcap refuses both. The
  commands before it stay done, and the rest of the script isn't run.
- A whole script ends with its counts. A copy that was cut short can run in part and exit with 0, so
  look for that line.
- **Every command says `=ep`,** since the table has no effective or inheritable flags. So each
  capability is permitted and effective as the program starts, and none is inheritable. If a program
  needs other flags, edit its line.
- A path is in single quotes, or in `$'…'` with `\xNN` if it has a single quote, a backslash or a
  byte outside printable ASCII.
- Given PATHs, the plan covers only the entries at or below them, byte for byte. Each has to be plain,
  apart from one slash at its end, and gets a warning if it covers no accepted entry. `/opt/mail`
  doesn't cover `/opt//mail/send`, so read the held lines of the whole plan once too.
- Paths aren't looked up on disk. If two lead to one file, as `/bin/ping` and `/usr/bin/ping` often
  do, the later command replaces what the earlier one set, and the earlier one's check fails if they
  differ. A rename avoids that for a folder that's a link.

### Folders that have a new name

    tmp/main --folder DIR plan --rename /bin=/usr/bin --rename /opt/mail=/srv/mail

- Where a path is OLD, or begins with OLD and a slash, every kind of line has NEW in place of that
  beginning. So `/bin/ping` becomes `/usr/bin/ping`, and `/binary` stays. If several OLDs fit, the
  longest wins, and the result isn't renamed again.
- The value is split at its first `=`, and each side follows the rule for a PATH. No OLD may be given
  twice. One that fits no path gets no warning.
- PATHs and warnings speak of paths as the table has them.
- **Paths that end up with the same name share one line,** as `/bin/ping` and `/usr/bin/ping` do here.
  If their entries differ, it's held.
- **A stage's command is held if an entry outside the stage disagrees with it,** since one stage would
  otherwise replace what another had set. Give the same renames at every stage. With `plan /bin`:

      # held '/usr/bin/ping' (entry 1): disagrees with entry 3, outside this plan

## What's proved

These rules hold for any command line once it's parsed, and for any answers that come back from C.
Two gaps apply to all of them:

- They're about runs that finish. A closed pipe or a check in the next section ends a run early, and
  it isn't proved that nothing else can.
- Why an entry is rejected or a path is held is proved, but printing those reasons is only tested.
  That includes that a held line shows all of its reasons, and the bits and numbers inside a reason.

The rules:

- **Names.** Each set bit of a mask decodes to exactly one name, whether it's known or not. No two
  bits share a name, and encoding the names gives back the same mask. A printed list of names has
  each set bit's name once, and no other bit's.
- **Acceptance.** A record is accepted exactly when its version and root owner agree, and is accepted
  unchanged. Otherwise it's rejected for the true reason. A record that C refuses for its version
  counts as rejected.
- **No record is missed.** `audit`, `granting` and `plan` judge each record from 1 to the count that
  C gives, and `show` judges each that C finds for each path.
- **Queries.** `granting` prints exactly the accepted entries that have the capabilities, each once
  and in the table's order. `show` prints exactly the accepted ones that C found, for each path in the
  order asked. `show` warns of each rejected entry that it skips, and of a path with no accepted one.
  If any entries are rejected, `granting` warns of how many.
- **The audit** prints exactly the rejected entries, the unknown bits of each entry whose version is
  known, and each accepted entry whose path's accepted entries disagree, whose path isn't plain or
  whose root owner is 4294967295. It prints each of those once and in order, and its totals are right.
  It's clean exactly when a plan of the whole table, without renames, holds nothing and gives no warning.
- **Lines.** A query's line has its entry's path, number, version, owner and capabilities, and an
  audit's has its entry's path, number and problem. No path can add a column or a line, or print a
  control character, a mark that changes the text's direction, or a character on the program's list of
  invisible ones. A path of printable ASCII with no backslash is printed as it is. That the list is the
  one above, and that other paths are escaped correctly, is only tested.
- **Renames.** A path that no OLD fits stays as it is. In any other, the longest OLD that fits is
  replaced by its NEW, once and only as whole parts at the start, and every byte after it is kept.
  That never changes whether the path is plain.
- **What a plan covers.** It covers exactly the entries at or below its PATHs, or all if there are none.
  It warns of each covered entry that's rejected, and then of each PATH that covers no accepted one.
- **A plan's lines.** After the renames, each path with a covered, accepted entry has exactly one line,
  which lists just those entries. The lines are in the order of their first entries, and the counts
  at the end are right.
- **Held paths.** A path is held exactly when its covered, accepted entries disagree, one of them has
  an unknown bit or the root owner 4294967295, it isn't plain, or an accepted entry outside the plan
  disagrees with the command it would get.
- **Commands.** A command has exactly the capabilities and root owner of every accepted entry that ends
  up with its path, even one outside the plan. No rejected entry has any part in it. It has at least
  one capability and no unknown bit, its owner isn't 4294967295, and its path starts with `/`.
- **Checks.** Every command has exactly one check, with the same path, capabilities and owner. The
  checks are in the commands' order, after every path's line and before the counts.
- **The script** has only its first two lines, those commands, their checks and comments. No path can
  start another line, and no path with a zero byte gets a command. Each path is one quoted string of
  printable ASCII, which stands for exactly the path's bytes by the rules for bash's quotes in
  src/bash.stet. That bash follows those rules is only tested.
- **The run** opens one table, by the name that was given. If C refuses it, nothing is printed to
  standard output. The exit code is 2 exactly when the command line or the table is refused or
  writing the answer or a warning fails. Otherwise the output is the answer above and nothing else,
  each warning is written word for word on a line of its own, and the code is 0 or 1 as
  [Running it](#running-it) says.

## What's checked as it runs

- The C side refuses a record with an unknown version. Each record that it does send is checked
  again on arrival, and an unknown version stops the program before it prints any answer.
- So does a record or a refusal with another number than was asked for, or a refusal of a known
  version. So does a lookup that gives another path's record, or gives records twice or out of order.
- The C module runs in a sandbox. It can read only what's below DIR, and the system's own programs
  and libraries, which take in all of /usr. It can't write files or use the network.

test/faulty_glue.py builds the command around C code that breaks these rules, and sees it stopped.

## What's only tested

- **All of the C code:** reading the format, refusing a damaged layout whole, counting the records
  and finding all of a path's. test/sanitized.py compares legacy/fcap.c with a separate reader on
  about 60,000 sound and damaged tables, under AddressSanitizer and UBSan. The glue in src/loader.c
  isn't run under those.
- **That a run answers from what the file held at one moment.** The C code reads the file twice, and
  refuses it if the two readings differ. test/changing.py changes it between the reads, and
  test/faulty_glue.py overwrites, replaces, empties and removes it before the first query.
- **The words at each end:** parsing the command line, opening the folder that it names, that the
  known names are Linux's and are listed lowest bit first, how reasons and errors are printed, and
  that an escaped path in a column or a warning reads back as the same bytes.
- **That bash runs the script as it's meant.** test/plan_in_bash.py runs a plan of about 10,000 hostile
  paths, with a stand-in for setcap, and checks each argument and that nothing else ran.
  test/plan_links.py runs plans on hard links, and sees each fail exactly when a path ends up with
  another's capabilities or owner. No test runs the real setcap.
- **Speed.** test/plan_size.py plans 500,000 entries, on one path, in 10,000 stages and with 10,000
  renames, and audits as many on one path and on separate ones. Each takes a few seconds, and the
  whole answer is held in memory.

test/model.py compares the built command's output, standard error and exit code with a separate
model, on generated tables, on damaged ones, on one with 200,000 entries, and on paths that have every
Unicode character. The scripts in test/ need python3, bash, and a C compiler that has the two
sanitizers.
