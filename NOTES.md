# Notes

## Open questions
- **What ends a path?** Linux allows any byte but `/` and NUL in a name, so `/opt/app old` may be a
  neighbor, or the folder and then a word. If such a neighbor exists on this machine, it isn't
  reported. Otherwise the finding is listed and marked as doubtful, since a miss breaks the move.
- **May two paths in one binary string share their room?** Here they don't. Nothing shows that
  they're one field and not two, so each gets only the bytes of its own old location.
- **How old is an "old log"?** Here its age doesn't count, since a copy loses the times, and
  yesterday's log is as harmless as last year's.

## Rules that must always hold
1. A similarly named neighbor is never blamed: a match ends at a path boundary.
2. Every finding gives an exact byte offset, and none is lost or repeated, however the reads fall.
3. Room in a binary field is never assumed beyond the existing string.
4. A new location that's within the reported limit fits every binary field.
5. A binary field is never called editable or harmless.
6. I'm never told that the folder can move when part of it wasn't searched.
7. The survey changes nothing.
