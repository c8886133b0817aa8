# Notes

## Open questions
- **Should a PATH that's given to `plan` twice be warned of twice?** Overlapping PATHs repeat nothing,
  but each PATH that covers no accepted entry gets a warning. No entry's line or warning is repeated,
  and "no accepted entry" comes once for each time that the PATH was typed, as it does for `show`.
- **Should a root owner of 4294967295 be held?** Linux has no such user, so setcap fails on that line
  and the script stops there. It isn't one of the three reasons to hold a path, so it gets a command.
- **Should the script notice two paths that lead to one file?** Where /bin links to /usr/bin, `/bin/ping`
  and `/usr/bin/ping` each get a command, and the later replaces the earlier. The table can't show that.

## Rules that must always hold
1. Each set bit of a mask gets exactly one name, and encoding those names gives back the same bits.
2. A bit beyond the known capabilities is reported, and never silently dropped.
3. An entry is accepted exactly when it's version 1 with no root owner, or version 2 with one. The
   audit flags every other entry.
4. No answer to a query draws on a rejected entry, or leaves out an accepted one that matches.
5. A record with an unknown version is refused as it arrives from C.
6. A table whose layout is damaged is refused whole, and is never answered from in part.
7. The C module can read only what's below the table's folder, and the system's own programs and
   libraries. It can write nothing.
8. No two commands of a plan name the same path, and each gives its path exactly what all of that
   path's accepted entries grant. A rejected entry never adds to a command or takes from one.
9. Every accepted entry that a plan covers is accounted for on exactly one line.
10. Whatever bytes a path holds, bash hands setcap exactly those bytes, and runs nothing else.

## Other rules
- Entries are never merged. A query shows each of a path's accepted entries by itself, and the audit
  doesn't flag them.
- An unknown version refuses only its record, whose bits aren't listed.
- Rejected entries never count, whatever the old system did with them.
- There's no checksum, so a table whose layout is sound is answered from, even if a bit has flipped or
  a slow writer has half overwritten it.
- Paths are compared byte for byte, so `/bin//ping` isn't `/bin/ping`. They aren't looked up on disk.
- `show` takes a path's real bytes, and not the `\xNN` that it's printed with.
- Answers print letters outside ASCII as they are. Only a plan's script escapes them.
- A root owner of 0 is an owner like any other, and isn't the same as having none.
- The number in `unknown_bit_47` may be typed with a plus sign or leading zeros.
- An entry's path and mask never get it rejected, even if they're empty.
- A run answers from what the table's file held at one moment, as it was loaded. A file that changes
  during the loading is refused, but one that's renamed over or removed is still answered from.
- A plan has a line for each path with an accepted entry, in the order of their first accepted entries.
  The path is held if those entries differ in their bits or root owner, if any has an unknown bit, or if
  the path isn't plain. Otherwise it's empty if it has no capabilities, and else it gets a command.
- A command always has `=ep`, and has `-n` only for a root owner above 0.
- A script has a path in single quotes if it's printable ASCII with no single quote or backslash. Any
  other is in `$'…'`, with those two and each byte outside printable ASCII as `\xNN`, in lower case.
- Given PATHs, a plan covers only the entries at or below them. One slash at a PATH's end is ignored,
  and what's left must be plain, so `plan /` is a wrong command line.
- A plan gives `show`'s warning for each rejected entry that it covers, and then for each PATH that
  covers no accepted entry. It exits with 1 if anything is held or warned of, and is still printed whole.
