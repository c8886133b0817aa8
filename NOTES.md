# Notes

## Open questions
- **Which entry counted when a path has several?** The spec doesn't say, and merging them or picking
  one could hide a grant. Every accepted entry is shown by itself, and the audit doesn't flag them.
- **Should an unknown version spoil the whole table?** The spec refuses the record, so only that
  record is refused, and the others are still answered. This relies on every version having the
  same layout, which the invented format requires.
- **Did the old system honor the entries that are rejected here?** If it did, a path could do more
  than its answer says. So a query warns when it leaves rejected entries out.
- **Should the format have a checksum?** It has none, so a flipped bit in a mask, a path or an owner
  gives another sound table, which is answered from. So does a table that a slow writer has half
  overwritten in place. Only damage to the layout is refused.
- **Did the old system take `/bin//ping` for `/bin/ping`?** Paths are compared byte for byte, so `show`
  leaves out an entry that's spelled another way, with no warning. `granting` lists both.
- **Should `show` take a path as it's printed?** It takes the real bytes, so a path that's pasted with
  a `\xNN` in it gets "no accepted entry", and one with a zero byte can't be asked for. Reading the
  escapes would mean that a real backslash has to be typed as `\x5c`.
- **Should all but ASCII be escaped?** Other characters are printed as they are, so a path with a
  zero-width space or a look-alike letter can pass for another on screen. Escaping them would make
  `/opt/café` harder to read.
- **Should the audit list the unknown bits of a record whose version is unknown?** The spec has such
  bits reported, and such records refused. Its mask has no known meaning, so the record is reported
  for its version alone.

## Rules that must always hold
1. Each set bit of a mask gets exactly one name, and encoding those names gives back the same bits.
2. A bit beyond the known capabilities is reported, and never silently dropped.
3. An entry is accepted exactly when it's version 1 with no root owner, or version 2 with one. The
   audit flags every other entry.
4. No answer to a query draws on a rejected entry, or leaves out an accepted one that matches.
5. A record with an unknown version is refused as it arrives from C.
6. A table whose layout is damaged is refused whole, and is never answered from in part.
7. The C module can read only what's below the table's folder, and the system's own programs and
   libraries. It can write nothing.

## Other rules
- A root owner of 0 is an owner like any other, and isn't the same as having none.
- Paths aren't looked up on disk.
- The number in `unknown_bit_47` may be typed with a plus sign or leading zeros.
- An entry's path and mask never get it rejected, even if they're empty.
- A run answers from what the table's file held at one moment, as it was loaded. A file that changes
  during the loading is refused, but one that's renamed over or removed is still answered from.
