# capbridge

Tells you what each path was allowed to do, from the retired system's packed file-capability table.
The old C module in legacy/ loads the table and keeps it open, and the command queries it.
[legacy/fcap.h](legacy/fcap.h) describes the format.

## Running it

`stet build` writes tmp/main, and needs a C compiler. Keep tmp/main.foreign beside it.

    tmp/main --folder DIR [--table NAME] show PATH...             the capabilities of each path
    tmp/main --folder DIR [--table NAME] granting CAPABILITY...   the entries that grant all of these
    tmp/main --folder DIR [--table NAME] audit                    the entries that need attention

The table is the file NAME in DIR, or capabilities.fcap by default. With the sample table:

    $ tmp/main --folder testdata/tables show /usr/bin/ping
    /usr/bin/ping	entry 1	version 1	cap_net_raw

    $ tmp/main --folder testdata/tables granting cap_net_raw
    /usr/bin/ping	entry 1	version 1	cap_net_raw
    /usr/bin/dumpcap	entry 2	version 2, root owner 0	cap_net_admin,cap_net_raw
    capbridge: skipped 3 rejected entries, which the audit lists

    $ tmp/main --folder testdata/tables audit
    /opt/backup	entry 3	rejected: version 1 must carry no root owner, but it has 1000
    /opt/relay	entry 4	rejected: version 2 must carry a root owner, but it has none
    /opt/relay	entry 5	has unknown bits: unknown_bit_47
    /opt/next	entry 6	rejected: version 3 is unknown
    6 entries: 3 accepted, 3 rejected

- Columns are separated by tabs. In a path, a backslash, a control character or a byte that isn't
  UTF-8 is written as `\xNN`. Warnings go to standard error.
- Bits 0 to 40 have Linux's names. The rest are `unknown_bit_41` to `unknown_bit_63`, and can be
  asked for by those names. They don't get an entry rejected.
- The exit code is 0 for an answer or a clean audit. It's 1 if the audit lists anything, a path has
  no accepted entry, or no entry grants what was asked. It's 2 for a wrong command line, a table
  that's damaged or can't be read, or output that was lost.

## What's proved

These hold for whatever records come back from C.

- Each set bit of a mask decodes to exactly one name, whether it's known or not. No two bits share a
  name, and encoding the names gives back the same mask.
- A record is accepted exactly when its version and root owner agree, and is accepted unchanged.
- The entries that a query picks are all accepted ones. `granting` picks exactly those that have the
  capabilities, and `show` picks all those among the records that C found for the path.
- The audit's findings are exactly the rejected entries, and the unknown bits of each entry whose
  version is known.

## What's checked as it runs

- The C side refuses a record with an unknown version, which then counts as rejected. Each record
  that it does send is checked again on arrival, and an unknown version would stop the program. So
  would a record other than the one that was asked for.
- The C module runs in a sandbox. Apart from the system's own programs and libraries, it can read
  only DIR, and it can't write files or use the network.

## What's only tested

Nothing about the C code is proved: reading the format, refusing a damaged table, and finding all of
a path's records. Nor are fetching every record and passing it to the rules above, the reason that's
given for a rejection, the command line, the printed lines and the exit codes. The built command is
compared with a separate model on generated tables, on damaged ones and on one with 200,000 entries.
