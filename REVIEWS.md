# Reviews

## 2027-01-07, at b486d0a: no bug found

### What was tried
- 6,000 generated plans with renames and stages, against a new model written from the ticket and
  NOTES.md, with Linux's own header for the names. Each script, exit code and number of warnings agreed.
- `--rename` with commas, spaces, line breaks, a second `=`, bytes that aren't UTF-8, an empty side,
  `/`, a repeated OLD, and on the other commands.
- Scripts run by bash with the real setcap, and read back with getcap: all 41 names, a hostile path, and
  root owners of 0, 1000, above 2^31 and 4294967295.
- A table cut at each byte, doubled, held inside another's path, replaced during 200 runs, piped in, and
  reached through links. A link out of the folder is refused, even if another argument names its
  target. Odd folder names, closed outputs and a full disk.
- 2,000,000 entries, with up to 20,000 renames and 10,000 stages: under 9 s and 1.3 GB.

### For the owner to decide
None of these breaks a rule, and README.md or NOTES.md allows for each, but each could hurt. The worst
is first.

1. **Two names for one file each get a command, and the later one wins.** Give /bin/ping cap_net_raw and
   /bin/ping6 cap_sys_admin, where they're hard links on the new system. `plan --rename /bin=/usr/bin`
   and its script both exit with 0, and ping ends up with cap_sys_admin alone. You've settled that
   nothing is looked up on disk, but renaming a folder only covers a link between folders. Should the
   script check its work at the end, as with `setcap -v`?
2. **A stage that's planned without a rename loses the check between stages.** Give /bin/ping
   cap_net_raw and /usr/bin/ping cap_sys_admin. `plan --rename /bin=/usr/bin /bin` holds the path, but a
   later `plan /usr` sets cap_sys_admin and exits with 0. A mistyped OLD is as silent, as you asked.
   Should a script list its renames in a comment, so that a reader can compare stages?
3. **A stage misses another spelling of its path, and so does a rename.** Give /opt/mail/send
   cap_sys_admin and /opt//mail/send cap_chown. `plan --rename /opt/mail=/srv/mail /opt/mail` sets
   cap_sys_admin and exits with 0. The whole plan has that command too, and holds `/opt//mail/send` under
   its old name, so the two lines no longer look related. Should the command be held as well?
4. **A flipped bit becomes a command.** With bit 21 of ping's mask flipped, the audit is clean, and the
   plan gives it `cap_net_raw,cap_sys_admin=ep`. The format has no checksum. Is there a second copy of the
   table to compare it with?
5. **The script stops at a path that's missing or is a symbolic link,** since setcap refuses both. It
   says so and exits with 1, but the later commands aren't run, so the stage is half done. README.md
   mentions stopping only for an owner of 4294967295. Should the script check its paths before it sets any?
6. **A stage can call a path empty that another stage holds.** Give /bin/ping nothing and /usr/bin/ping
   cap_net_raw. With `--rename /bin=/usr/bin`, the stage /bin prints `# empty '/usr/bin/ping' (entry 1)`
   and exits with 0, and only the stage /usr shows the disagreement. Should both hold it?
