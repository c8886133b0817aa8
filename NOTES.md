# Notes

## Rules that must always hold
1. Each set bit of a mask gets exactly one name, and encoding those names gives back the same bits.
2. A bit beyond the known capabilities is reported, and never silently dropped.
3. An entry is accepted exactly when it's version 1 with no root owner, or version 2 with one, whatever
   its path and mask are. The audit flags every other entry.
4. No answer to a query draws on a rejected entry, whatever the old system did with it, or leaves out
   an accepted one that matches.
5. A record with an unknown version is refused as it arrives from C.
6. A table whose layout is damaged is refused whole, and is never answered from in part.
7. The C module can read only what's below the table's folder, and the system's own programs and
   libraries. It can write nothing.
8. No two commands of a plan name the same path, and each gives its path exactly what all of that
   path's accepted entries grant. A rejected entry never adds to a command or takes from one. A
   path's entries are all those in the table that have that path once the renames are applied.
9. Every accepted entry that a plan covers is accounted for on exactly one line.
10. Whatever bytes a path holds, bash hands setcap exactly those bytes, and runs nothing else.
11. A rename replaces only whole parts at the start of a path, and keeps every byte after them.
12. Every command has exactly one check, with the same path, capabilities and owner, and every check
    comes after the last command. A check isn't a command, and isn't counted.
13. The audit exits with 0 exactly when a plan of the whole table, without renames, does.
14. No path is printed with one of the invisible characters or odd spaces that README.md lists, whether
    it's in an answer, a warning or an error. The one exception is the sandbox's own refusal of a DIR,
    which Stet's runtime prints with those characters as they are.

## Other rules
- A root owner of 0 is an owner like any other, and isn't the same as having none.
- The number in `unknown_bit_47` may be typed with a plus sign or leading zeros.
- A table's file that's renamed over or removed while it's being loaded is still answered from.
- A held line and the audit both give their reasons in this order: entries disagree, unknown bits, a
  path that isn't plain, an invalid root owner. For a rejected entry, the rejection comes first.
- A PATH that's typed twice and covers nothing is warned of twice.
- The digits of `\xNN` are in lower case.
- An error escapes the invisible characters wherever they are in its message, but may leave a backslash
  or a tab as it is.
