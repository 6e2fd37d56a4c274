# Can This Folder Move

`can-move` finds where an old application has memorized its own location, in link targets, text and
binary files. It prints a work list, and the longest new location that every binary field could
hold. It runs on Linux, and only reads.

    stet build -o tmp/can-move
    tmp/can-move /data/ledger --alias /opt/ledger --to /srv/apps/ledger

```
Old location: /data/ledger
Old location: /opt/ledger
New location: /srv/apps/ledger (16 bytes)
Searched 3 files (1,650 bytes) and 1 link.

BLOCKED: binary fields too small for the new location (1)
  bin/ledgerd
    byte 1576, room 11, needs 16: /opt/ledger/lib

EASY: text to edit (1)
  etc/site.json
    byte 11, backslash-escaped: {"spool": "\/opt\/ledger\/spool"}

EASY: links to point at the new location (1)
  current
    byte 0: /opt/ledger/bin

HARMLESS: mentions in logs (1)
  logs/run.log
    byte 8

Longest new location: 11 bytes, set by bin/ledgerd at byte 1576.
Verdict: it can't move there. The new location is too long for 1 binary field.
```

It looks for the folder's real path, the path that you reached it by, and each `--alias`. They may
be in bytes, UTF-16 or UTF-32 of either byte order, with any mix of backslash escapes (`\/`, `\x2f`,
`\057`, `\u002f`), percent-encoding and XML entities. A shell variable's default or alternative
value counts, as in `${APP_HOME-/opt/ledger}` and `${LDFLAGS:--L/opt/ledger/lib}`.

## Reading the list
- **Offsets** count bytes from 0, in the file or in the link's target.
- **Room** is the bytes of the old location itself. The rest of the string has to stay, and zeros
  after it are never counted. A patched file may also need a length or a checksum mended.
- **Doubtful** marks a place that may be some other path, such as `/opt/app old` or
  `$ROOT/opt/app`. Look before you change it.
- **Not searched** lists what couldn't be read, changed while it was read, is compressed (as a .jar
  is), or is another mounted file system. Stop the application first, and survey those separately.

| Exit code | Verdict |
|-|-|
| 0 | `free`: nothing to change |
| 1 | `needs_work`: it can move after the listed changes |
| 2 | The survey couldn't run, or its output couldn't be written |
| 3 | `blocked`: the new location is too long for a binary field |
| 4 | `incomplete`: nothing found blocks the move, but something wasn't searched |

`--json` prints an object on each line: every `finding` (with its `path`, `offset`, `size`, `grade`
and `encoding`), everything `not_searched`, and a `summary`. test/real_move.py uses that to move a
small C program.

## What's proved, and what's tested
Proved:
- The check of a match's end refuses a name that goes on with an ASCII letter or digit, one of
  `_-+~`, or a dot and then a letter or digit. It accepts a slash, a quote, a colon, a zero, or the
  end of the line or file.
- A plain 8-bit field takes a new location exactly if that's no longer than the match.
- A new location within the limit fits every binary field that was found, if it has only ASCII
  letters, digits and `/._-`. One byte more might not fit.
- A match in a file that was judged binary is never graded as editable or harmless.
- The verdict is never that the folder can move if a field is too small, or anything is listed as
  not searched.
- The program makes no file call that writes.

Only tested: finding the matches, with their offsets and sizes (across any cuts between reads, and
beyond 4 GiB), decoding the text around them, where a path starts (in a shell variable's value
too), links, telling text from binary files and logs, noticing what wasn't searched, and the printed
report.

It can't see a path that's encrypted, assembled at run time, or compressed inside a file of another
kind, nor one that's kept outside the folder, as in a crontab.

It searched 2.2 GB of cached files (113,000 of them) in under 5 seconds and 30 MB. Memory grows with
the number of findings, at 100 to 200 bytes each, and not with the size of a file.
