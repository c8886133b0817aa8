# Reviews

## 2027-01-07, at b486d0a: no bug found

### What was tried
- 6,000 generated plans with renames and stages, against a new model written from the ticket and
  NOTES.md, with Linux's own header for the names. Each script, exit code and number of warnings agreed.
- `--rename` with commas, spaces, line breaks, a second `=`, bytes that aren't UTF-8, an empty side,
  `/`, a repeated OLD, and on the other commands.
- Scripts run by bash with the real setcap, and read back with getcap: all 41 names, a hostile path, and
  root owners of 0, 1000, above 2^31 and 4294967295.
- A table cut at each byte, doubled, held inside another's path, replaced during 200 runs, piped in, and
  reached through links. A link out of the folder is refused, even if another argument names its
  target. Odd folder names, closed outputs and a full disk.
- 2,000,000 entries, with up to 20,000 renames and 10,000 stages: under 9 s and 1.3 GB.

### For the owner to decide
None of these breaks a rule, and README.md or NOTES.md allows for each, but each could hurt. The worst
is first.

1. **Two names for one file each get a command, and the later one wins.** Give /bin/ping cap_net_raw and
   /bin/ping6 cap_sys_admin, where they're hard links on the new system. `plan --rename /bin=/usr/bin`
   and its script both exit with 0, and ping ends up with cap_sys_admin alone. You've settled that
   nothing is looked up on disk, but renaming a folder only covers a link between folders. Should the
   script check its work at the end, as with `setcap -v`?
2. **A stage that's planned without a rename loses the check between stages.** Give /bin/ping
   cap_net_raw and /usr/bin/ping cap_sys_admin. `plan --rename /bin=/usr/bin /bin` holds the path, but a
   later `plan /usr` sets cap_sys_admin and exits with 0. A mistyped OLD is as silent, as you asked.
   Should a script list its renames in a comment, so that a reader can compare stages?
3. **A stage misses another spelling of its path, and so does a rename.** Give /opt/mail/send
   cap_sys_admin and /opt//mail/send cap_chown. `plan --rename /opt/mail=/srv/mail /opt/mail` sets
   cap_sys_admin and exits with 0. The whole plan has that command too, and holds `/opt//mail/send` under
   its old name, so the two lines no longer look related. Should the command be held as well?
4. **A flipped bit becomes a command.** With bit 21 of ping's mask flipped, the audit is clean, and the
   plan gives it `cap_net_raw,cap_sys_admin=ep`. The format has no checksum. Is there a second copy of the
   table to compare it with?
5. **The script stops at a path that's missing or is a symbolic link,** since setcap refuses both. It
   says so and exits with 1, but the later commands aren't run, so the stage is half done. README.md
   mentions stopping only for an owner of 4294967295. Should the script check its paths before it sets any?
6. **A stage can call a path empty that another stage holds.** Give /bin/ping nothing and /usr/bin/ping
   cap_net_raw. With `--rename /bin=/usr/bin`, the stage /bin prints `# empty '/usr/bin/ping' (entry 1)`
   and exits with 0, and only the stage /usr shows the disagreement. Should both hold it?

## 2027-01-07, at f59d0fe: no bug found

The review above was mostly of `plan`, so this one looked at `show`, `granting`, `audit`, and how a run
meets the machine.

### What was tried
- A path for every Unicode code point, and 176,000 with broken UTF-8. Each line of `granting` read back as
  its path's bytes, and `show` found each path by those bytes and printed the same line.
- Options repeated, joined, after the command and after `--`, and odd names for capabilities. A folder
  reached through a link and `..`. Another `--folder`, as an option or an operand, didn't widen the sandbox.
- Each command on 1,000,000 entries for one path, with all 256 versions, on 500,000 with all 64 bits, and on
  1,000 paths of about 65,535 bytes. `show` of 100,000 paths. Each took under 5 s.
- One core, a busy machine, eight runs at once, an empty environment, and the program run through a link.
- Outputs that don't block, a reader that waits 40 s, a terminal, and a pause of 15 s: the same bytes
  each time. Signals, a killed C process, and limits on file size and open files: no cut answer exited
  with 0 or 1.
- A script cut at each byte, and run by bash with a stand-in for setcap. No cut gave it another path.

### For the owner to decide
None of these breaks a rule, but each could hurt. The worst is first, and the six above still stand.

1. **A clean audit and `show` can both miss what a path may have been allowed.** Give /bin/ping
   cap_net_raw, and /bin//ping cap_sys_admin. `audit` exits with 0, and `show /bin/ping` gives cap_net_raw
   alone, with no warning. So does a second entry whose path ends in a zero byte. The audit is also clean
   if /bin/ping itself has both entries. Only `plan` points these out. Should the audit list what a plan
   would hold?
2. **A second `--table` or `--folder` silently replaces the first.** With a rejected entry in the table
   `bad`, `--table bad --table good audit` prints `1 entry: 1 accepted, 0 rejected` and exits with 0. No
   answer names its table, so that can pass for an audit of both. Should a repeat be a wrong command line?
3. **A script that was cut short can run as if it were whole.** `plan` exits with 2 if it can't write it
   all, but a copy can be cut later. Cut at a line's end or inside a comment, the script runs its earlier
   commands and exits with 0. Only the missing line of counts shows it. Should it refuse to run unless
   it's whole?
4. **Characters that can't be seen are printed as they are.** Give cap_sys_admin to /bin/ping followed by
   U+200B. `granting cap_sys_admin` seems to list /bin/ping, while `show /bin/ping` doesn't give that entry.
   The same goes for U+00AD, U+FEFF and the tag characters, none of which is a letter. A script does escape
   them. Should the other answers too?
5. **A file that isn't a table is read whole before it's refused.** `--table` on a file of 3 GB of zeros
   took 3 GB of memory, and then said "it isn't a capability table". A mistaken disk image could use up
   the machine's memory. Should its first four bytes be enough?
