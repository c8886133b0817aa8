# Notes

## Open questions
- **May the sandbox's refusal of a DIR be an exception to rule 14?** If DIR has the home folder below it,
  or is in /dev, /proc or /sys, Stet's runtime stops the run and prints DIR itself, with any invisible
  characters as they are. The program doesn't write that message. The run gives no answer, and exits with 2.

## Rules that must always hold
1. Each set bit of a mask gets exactly one name, and encoding those names gives back the same bits.
2. A bit beyond the known capabilities is reported, and never silently dropped.
3. An entry is accepted exactly when it's version 1 with no root owner, or version 2 with one. The
   audit flags every other entry.
4. No answer to a query draws on a rejected entry, or leaves out an accepted one that matches.
5. A record with an unknown version is refused as it arrives from C.
6. A table whose layout is damaged is refused whole, and is never answered from in part.
7. The C module can read only what's below the table's folder, and the system's own programs and
   libraries. It can write nothing.
8. No two commands of a plan name the same path, and each gives its path exactly what all of that
   path's accepted entries grant. A rejected entry never adds to a command or takes from one. A
   path's entries are all those in the table that have that path once the renames are applied.
9. Every accepted entry that a plan covers is accounted for on exactly one line.
10. Whatever bytes a path holds, bash hands setcap exactly those bytes, and runs nothing else.
11. A rename replaces only whole parts at the start of a path, and keeps every byte after them.
12. Every command has exactly one check, with the same path, capabilities and owner, and every check
    comes after the last command. A check isn't a command, and isn't counted.
13. The audit exits with 0 exactly when a plan of the whole table, without renames, does.
14. No path is printed with one of the invisible characters or odd spaces that README.md lists, whether
    it's in an answer, a warning or an error.

## Other rules
- Entries are never merged. A query shows each of a path's accepted entries by itself.
- The audit gives an accepted entry a line for each reason to hold a path that applies to it, and it
  stays accepted. `entries disagree` goes on all of the path's accepted entries, even those that match
  each other. A rejected entry gets only its reason and its unknown bits.
- An unknown version refuses only its record, whose bits aren't listed.
- Rejected entries never count, whatever the old system did with them.
- There's no checksum, so a table whose layout is sound is answered from, even if a bit has flipped or
  a slow writer has half overwritten it.
- Paths are compared byte for byte, so `/bin//ping` isn't `/bin/ping`. Nothing is looked up on disk,
  so two paths that lead to one file through a link each get a command, unless a rename joins them.
- `show` takes a path's real bytes, and not the `\xNN` that it's printed with.
- Answers print letters outside ASCII as they are. Only a plan's script escapes them.
- An error writes the listed invisible characters as an answer does, wherever they are in its message.
  It may leave a backslash or a tab as it is.
- A root owner of 0 is an owner like any other, and isn't the same as having none.
- The number in `unknown_bit_47` may be typed with a plus sign or leading zeros.
- An entry's path and mask never get it rejected, even if they're empty.
- A run answers from what the table's file held at one moment, as it was loaded. A file that changes
  during the loading is refused, but one that's renamed over or removed is still answered from.
- A plan has a line for each path with an accepted entry, in the order of their first accepted entries.
  The path is held if those entries differ in their bits or root owner, if any has an unknown bit, if
  the path isn't plain, or if any has the root owner 4294967295. It gives each reason, in that order.
  Otherwise it's empty if it has no capabilities, and else it gets a command.
- A command always has `=ep`, and has `-n` only for a root owner above 0.
- A script has a path in single quotes if it's printable ASCII with no single quote or backslash. Any
  other is in `$'…'`, with those two and each byte outside printable ASCII as `\xNN`, in lower case.
- Given PATHs, a plan covers only the entries at or below them. One slash at a PATH's end is ignored,
  and what's left must be plain, so `plan /` is a wrong command line.
- A plan gives `show`'s warning for each rejected entry that it covers, and then for each PATH that
  covers no accepted entry. It exits with 1 if anything is held or warned of, and is still printed whole.
- A PATH that's typed twice and covers nothing is warned of twice.
- With `plan --rename OLD=NEW`, a path that's OLD, or begins with OLD and a slash, has NEW in place of
  that beginning on every kind of line. The longest OLD that fits wins, and a path is renamed only once.
- A rename is split at its first `=`. One slash at the end of OLD or NEW is ignored, and what's left must
  be plain. Otherwise, or with no `=`, or with the same OLD twice (even for the same NEW), the command
  line is wrong. The other commands don't take the option.
- PATHs and warnings speak of paths as the table has them. A rename that fits no path gets no warning.
- Paths that a rename joins are one path, with one line. It's held if their entries disagree.
- A stage's command is held if an accepted entry outside the stage disagrees with it, and its line names
  those entries.
- An entry that a plan doesn't cover can only turn a command into a held line. It doesn't change an empty
  line or one that's held already, and isn't among a line's own entries.
