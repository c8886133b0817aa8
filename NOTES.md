# Notes

## Open questions
- **Which entry counted when a path has several?** The spec doesn't say, and merging them or picking
  one could hide a grant. Every accepted entry is shown by itself, and the audit doesn't flag them.
- **Should an unknown version spoil the whole table?** The spec refuses the record, so only that
  record is refused, and the others are still answered. This relies on every version having the
  same layout, which the invented format requires.
- **Did the old system honor the entries that are rejected here?** If it did, a path could do more
  than its answer says. So a query warns when it leaves rejected entries out.

## Rules that must always hold
1. Each set bit of a mask gets exactly one name, and encoding those names gives back the same bits.
2. A bit beyond the known capabilities is reported, and never silently dropped.
3. An entry is accepted exactly when it's version 1 with no root owner, or version 2 with one. The
   audit flags every other entry.
4. No answer to a query draws on a rejected entry, or leaves out an accepted one that matches.
5. A record with an unknown version is refused as it arrives from C.
6. A damaged table is refused whole, and is never answered from in part.
7. The C module can read the table's folder and none of the user's other files, and can write nothing.

## Other rules
- A root owner of 0 is an owner like any other, and isn't the same as having none.
- Paths are compared byte for byte. Nothing is normalized, and the paths aren't looked up on disk.
- An entry's path and mask never get it rejected, even if they're empty.
- A record with an unknown version is reported for that alone. Its mask has no known meaning, so no
  unknown bits are listed for it.
- A run answers from what the table's file held at one moment, as it was loaded. A file that changes
  during the loading is refused, but one that's renamed over or removed is still answered from.
