# Can This Folder Move

An old application often has its own location written into its links, scripts and binary files, and
it breaks when its folder moves. `can-move` finds those places before you move it. It prints a work
list with the hardest changes first, and the longest new location that every binary file has room
for. It runs on Linux, and it only reads.

## Running a survey
Build the program in this project's folder, and make a small application to try it on.

```sh
stet build -o tmp/can-move
mkdir -p /tmp/ledger/bin /tmp/ledger/etc /tmp/ledger/logs
printf '\0/opt/ledger/lib\0' > /tmp/ledger/bin/ledgerd
echo 'spool=/opt/ledger/spool' > /tmp/ledger/etc/site.conf
echo 'backup=/opt/ledger2' >> /tmp/ledger/etc/site.conf
echo 'started /opt/ledger/bin/ledgerd' > /tmp/ledger/logs/run.log
ln -sfn /opt/ledger/bin /tmp/ledger/current
```

Give it the folder, the new location after `--to`, and an `--alias` for each other path that the
folder is or was known by. Stop a real application first, so that its files hold still.

```sh
tmp/can-move /tmp/ledger --alias /opt/ledger --to /srv/apps/ledger
```

```
Old location: /tmp/ledger
Old location: /opt/ledger
New location: /srv/apps/ledger (16 bytes)
Searched 3 files (93 bytes) and 1 link.

BLOCKED: binary fields too small for the new location (1)
  bin/ledgerd
    byte 1, room 11, needs 16: /opt/ledger/lib

EASY: text to edit (1)
  etc/site.conf
    byte 6: spool=/opt/ledger/spool

EASY: links to point at the new location (1)
  current
    byte 0: /opt/ledger/bin

HARMLESS: mentions in logs (1)
  logs/run.log
    byte 8

Longest new location: 11 bytes, set by bin/ledgerd at byte 1.
Verdict: it can't move there. The new location is too long for 1 binary field.
```

The binary file has 11 bytes for its location, so this move is blocked. With `--to /srv/ledger`,
which fits, the folder can move after 3 changes. `/opt/ledger2` is another folder with a similar
name, which this page calls a *neighbor*, so it isn't listed.

The exit code gives the verdict.

| Exit code | Meaning |
|-|-|
| 0 | The verdict is `free`, since nothing to change was found. |
| 1 | The verdict is `needs_work`, so the folder can move after the listed changes. |
| 2 | The survey couldn't run, or its output couldn't be written. |
| 3 | The verdict is `blocked`, since the new location is too long for a binary field. |
| 4 | The verdict is `incomplete`. Nothing blocks it, but something is unclear or wasn't searched. |
| 141 | The reader of the output went away, as `head` does. |

## How far to trust it
Some of the program is proved, which means that the compiler has checked it for every input. It's
proved that a location that's written plainly, as in `home="/opt/app/bin"`, is found at its exact
offset in the bytes that were read. A neighbor such as `/opt/app2` is never blamed in them, and a
binary field is only called patchable if the new location fits. It's also proved that the verdict is
never `free` or `needs_work` while something is listed as unclear or not searched, and that the
program writes no file.

The rest is only tested. That includes coming to every file, finding wide and escaped spellings,
judging links, unpacking zips and printing the report. "What's proved, and what's tested" below has
the exact terms.

Even a `free` verdict doesn't show that there's no work, since some locations can't be seen in a
file's bytes. Read "Limits" below, and try the application after you move it.

## Reading the list
Each place that holds an old location is a *finding*. In a binary file it's a *field*, whose size
can't change.

- **Offsets** count bytes from 0, in the file or in the link's target. In a jar's manifest they
  count the bytes as stored, and a finding's size includes any line wraps inside it.
- **Room** is the bytes of the old location itself. The rest of the string has to stay, and zeros
  after it are never counted. A patched file may also need a length or a checksum mended.
- **Doubtful** marks a finding that may be some other path, such as `/opt/app old`, `/opt/app@v1` or
  `$ROOT/opt/app`. Look before you change it. The bytes can't tell the first two from a neighbor, so
  they're listed unless that neighbor exists on this machine. Nor can they tell an option after
  sed's slash, as in `s/x/-L\/opt\/app/`, from a folder's name, so even `/mnt/-L/opt/app` is listed.
- **Unclear** lists each place in a binary file that has an old location's exact bytes and isn't a
  finding, such as `net/url/opt/appscavenge`. Programs and databases pack their strings together, so
  it may be this folder or another path, and you have to check. It has no grade or room, isn't
  counted as a change, sets no limit and never blocks. The path of a neighbor that exists on this
  machine, such as `/opt/app2/lib`, isn't listed.
- **Not searched** lists what couldn't be read, was gone by its turn, changed while it was read, is
  compressed (as a .jar is), is a script with a payload (as a self-extracting installer is), or is
  another mounted file system. Survey those separately, or add `--open-zips`.

`--json` prints an object on each line: every `finding` (with its `path`, `offset`, `size`, `grade`
and `encoding`), every `unclear` place (with its `path`, `offset`, `size` and `excerpt`), everything
`not_searched`, and a `summary`. test/real_move.py uses that to move a small C program.

## What it looks for
It looks for the folder's real path, the path that you reached it by, and each `--alias`. They may
be in bytes, UTF-16 or UTF-32 of either byte order, with any mix of backslash escapes (`\/`, `\x2f`,
`\057`, `\u002f`, and a quoted pattern's `\\.`), percent-encoding (with a form's `+` for a space in
the location itself) and XML's own entities. An escape such as `\xE9` is read as one byte, and not
as the character `é`.

A shell variable's default or alternative value counts, as in `${APP_HOME-/opt/ledger}`,
`${dirs[0]:-/opt/ledger}` and `${LDFLAGS:--L/opt/ledger/lib}`. So does an option's value, as in
`-L/opt/ledger` or a patch's `+-L/opt/ledger`. The end of a longer path, which this page calls a
*tail*, doesn't count, as in `/mnt/opt/ledger` or `old-L/opt/ledger`.

Java wraps the lines of a jar's manifest. So in 8-bit text named `MANIFEST.MF`, in any case and any
folder, a line break (CR LF, LF or CR) and the one space after it are read as nothing. Findings are
judged on that joined text, and excerpts show it. That holds on disk and in a zip.

A relative link is judged from the new location as you gave it, and from where that really is if a
link is on the way. The new location is printed and measured as you gave it, and needn't exist.

## Marking old output
A mention is harmless in text with a log's name. `--harmless PATH` makes it so in the file PATH too,
or at any depth under the folder PATH, and can be repeated.

```sh
mkdir -p /tmp/ledger/var/reports
echo 'ran /opt/ledger/bin/close' > /tmp/ledger/var/reports/march.txt
tmp/can-move /tmp/ledger --alias /opt/ledger --to /srv/ledger --harmless var/reports
```

Those mentions are listed with the logs, have the grade `log` and aren't counted as changes. With
`--open-zips`, that covers the members of the zips there. Links, scripts that begin with `#!` and
binary files are graded as they are without the option, and a compressed file there is still listed
as not searched, unless it has a log's name.

PATH is relative to the surveyed folder. It matches whole names, and case matters, so `var/reports`
doesn't cover `var/reports2` or `etc/var/reports`. A `.` name, or a doubled or final slash, makes no
difference, and paths may overlap. A PATH is refused, with exit code 2, if it's empty or absolute,
has a `..` name, is the surveyed folder itself, doesn't exist there, or is or passes through a link.

The report has a line such as `Taken as harmless: var/reports` for each distinct path, in the order
given. In `--json`, the summary lists them as `harmless`.

## Looking inside zips
`--open-zips` opens each .jar, .war, .jmod or other zip, even behind a launch script, and the zips
inside those. Nothing is written to disk. A member is searched and graded as a file of that name and
those bytes would be, and its offsets count from 0 once it's unpacked. It's listed under a joined
name, such as `shop.war!/lib/core.jar!/site.properties`, and the report counts the zips and members.

- **Signed** marks a member at any depth inside a zip that has a `META-INF/*.SF`. An edit breaks
  that signature.
- **The zip's own bytes** are its launch script, headers, names and comments, and the data of any
  member that couldn't be unpacked. They're searched as a binary file's are, under the zip's name.
- **A member is not searched** if it's encrypted, is neither stored nor deflated, is damaged, or
  would take one file on disk past 4 GiB of unpacked bytes. The others still are.
- **A zip is not searched** if it's inside four others, or is over 512 MiB and inside another. Nor
  is it if its list of members can't be read, two of them share bytes, or it has data that the list
  doesn't account for, or if it's behind a program or anything else but a launch script or a .jmod's
  four bytes. A zip with a log's name isn't opened, and nor is gzip or tar.

In `--json`, a member's `path` is the joined name. Its lines also have `inside`, the list of names
from the file on disk to the member, and `signed`. The summary also has `zips` and `members`.

## Limits

### What's missed
Any of these can hide work, even when the verdict is `free`.
- **Some paths aren't there to see.** A compiler may store a C function's
  `char home[] = "/srv/ledger"` in pieces, inside its instructions. A relative path in a file isn't
  checked, so an rpath of `$ORIGIN/../../lib` can break unnoticed. A path may also be encrypted,
  assembled at run time, split between a database's pages, or kept outside the folder, as in a
  crontab.
- **Text that touches a location can make it look like a tail or a neighbor.** That hides
  `+/opt/app` after a byte-order mark, systemd's `-+/opt/app`, sed's `s~/opt/app/bin~`, a pattern's
  `\s+/opt/app`, a shell test's `"X/opt/app"`, a form's `-jar+%2Fopt%2Fapp` and `/opt/app%20start`.
  It hides one after a host's name, as in `ssh://git@localhost/opt/app`, and after a color code, a
  manual's `\fB` or a full-width bracket. It also hides one in a pickle, bencode, MessagePack or
  CBOR file that has no control byte, since that's taken for text.
- **Other spellings aren't read.** YAML's and Python's `caf\xE9` is missed for `café`, since `\xE9`
  is read as a byte. The survey also misses `/opt/./app`, `/opt///app`, `/opt/{app,web}`,
  `&eacute;`, `\x{2f}`, an apostrophe as a shell or SQL quotes it, most double escapes (as in
  `%252Fopt%252Fmy%2520app`) and other character sets. Only a manifest's lines are joined, and not
  those that end in a backslash in a script or a .properties file.
- **Wide or escaped strings in a binary file can be missed.** Only a location's exact 8-bit bytes
  can be unclear, so a wide or escaped one is missed if other strings touch it, or if just one zero
  byte ends it, as in .NET. Unaligned wide text may be read in the wrong byte order, which can miss
  `/opt/app/中`.
- **A file that only has compressed parts counts as searched,** unless it's a script with a zero
  byte. That covers a PDF, a .jar in a tar and a script with a base64 payload. It covers a zip
  behind a program too, as in a self-extracting .exe, without `--open-zips` or if its list of
  members can't be read, as when other bytes follow it.
- **Some compressed files aren't recognized.** Brotli, and lzma with unusual settings, are known
  only by a name that ends in `.br` or `.lzma`, and only if the file is binary. So one is missed
  under another name, as is a short Brotli file that looks like text. A split zip is known only by
  its first part, and zlib only with its usual 32 KiB window and no preset dictionary.
- **Logs go by their names.** Any text with a log's name is harmless, even the settings in
  `logrotate.d/app.log`, or a script named `rotate_access_log` that has no `#!`. A compressed file
  with such a name isn't unpacked or listed, even `org.acme.log-1.2.zip`. Any text under a
  `--harmless` path is harmless too, even live settings or a link that's stored in a zip.
- **A real neighbor can hide a finding.** If `/opt/app old` or `/opt/app@v1` exists, those bytes are
  taken for it, even where they mean the folder and then a word or a version. So is a packed string
  that spells a real neighbor.
- **Links aren't resolved through other links, or searched as text.** So `a/../java` isn't listed if
  `a` is a link to `.`, and nor is `file:///opt/app`. If `/opt/ledger` leads to the folder by way of
  `/opt/current`, that's only looked for as an `--alias`. A link on the way to the new location
  isn't followed if it dangles, or hasn't been made yet. A survey after the move doesn't notice a
  relative link that the move broke.
- **A change during the survey can go unnoticed.** That happens if a file is replaced, or is written
  and has its time put back, or if something is made in a folder, or moved into it, once the survey
  has listed that folder.

### What's wrongly blamed
In a binary file, any of these can block the move.
- **An XML closing tag looks like a location with one name,** as `</data>` does for `/data`.
- **A real neighbor is blamed if its name only adds punctuation,** as `app$` or `app!` does, unless
  that begins with `@`.
- **A neighbor is blamed if its name goes on with an escape that isn't read,** as in
  `/opt/app&eacute;` or `/opt/app\u{e9}`, even if it's real.
- **A tail is blamed after two backslashes,** as in `"/mnt/my\\-old/opt/app"`.
- **Unaligned wide text in a binary file may be read in the wrong byte order.** Then its offset is
  off by up to 3 bytes, and a neighbor such as `/opt/appЖ` can be blamed.

### What misleads
- **A link that goes through the folder and out again needs a whole new target.** One to
  `/srv/app/../java` is listed as a link to point at the new location, but it dangles if you change
  only `/srv/app`.
- **Some text to edit has a length that you must mend too.** PHP's `s:12:"/srv/app/lib"` has one,
  and so do Redis's append-only file, a Protobuf message with no control byte, and a thin static
  library with no index.
- **Some files block the move though they have no fixed field,** because they count as binary. Among
  them are a log or a `--harmless` file with a zero byte in it, a stored `x.log.zip`, a script with
  a Ctrl-A, and a jar's launch script.
- **Any binary file whose name ends in `.br` or `.lzma` is taken to be compressed.**

### What's slow
- **A sparse file is read in full, holes and all.** One of 500 GiB takes minutes, with no output
  meanwhile.
- **Many neighbors like `app@2026-01-01` or `app (7)` slow each mention.** With 365 of them, a log
  with 2 million mentions takes minutes instead of seconds.

Otherwise, it searched 4.1 GB of cached files (59,000 of them) in about 9 seconds and 15 MB. Memory
grows with the number of findings and unclear places, at 100 to 200 bytes each, and not with the
size of a file. But text that isn't a manifest also takes about 30 bytes for each tail such as
`x/opt/app`, until its end. A binary file is read twice if it begins like text, and so is a
manifest. A 4 GiB manifest in a jar took 19 seconds and 3 MB.

With `--open-zips`, it searched 470 MB of zips (258,000 members, 1.3 GB unpacked) in about 12
seconds and 11 MB. A zip inside another is held in memory while it's open, so three deep may take
1.5 GiB. A member of over 1 MiB isn't held, and is unpacked again for each reading. Findings have no
limit, so a small zip can hold enough of them to use up the memory.

## What's proved, and what's tested
The proofs are about the bytes that were read from a file or unpacked from a member, up to 256 TiB.
Below, a *match* is a place where the search reads an old location. In a binary file each match is a
finding. In text, those that look like part of another path or are in another encoding are dropped.

### What's proved
- **The reads don't matter.** However a file is cut into reads, it gets the matches and offsets of a
  plain search of the whole file (src/plain_search.stet). Both read paths and escapes with the same
  code, so this doesn't check that code.
- **Manifests.** Wherever a manifest wraps, it gets the findings of its joined text, each placed
  from its first stored byte to its last. What's said below of text holds of that joined text.
- **Offsets.** Matches are in order, share no byte and lie within the file. One with no escapes
  covers just an old location, whose slashes may be doubled. In wide text, that's proved only for
  ASCII locations.
- **Neighbors.** Names such as `/opt/app2`, `/opt/app-old` and `/opt/app.bak` are never blamed. No
  match is followed by an ASCII letter or digit, one of `_-+~`, a dot and then a letter or digit, or
  a letter of most other alphabets. That includes an escaped one only if the program reads that
  escape, so `/opt/app&eacute;` is blamed. It also goes by the reported encoding, which for
  unaligned wide text in a binary file may be the wrong byte order.
- **Tails.** The end of a longer path, as in `/mnt/opt/app` or `backup/opt/app`, is never a finding
  in text, and at most a doubtful one in a binary file. That's proved where the name before the
  location is ASCII, begins and ends with a letter or digit, and follows a slash or begins a word.
  So `x=backup/opt/app` isn't covered, and `file://localhost/opt/app` isn't a tail.
- **Options and `@`.** An option doesn't make a location a tail if it follows a slash or a
  byte-order mark, or begins a word, even after one `+` or `-`. That's proved for a word that
  follows a space, tab, newline, zero, quote, `=` or `:`, or begins the file. After a slash it's
  doubtful. An `@` after a location doesn't make it a longer name, and nor does any ASCII but a
  letter, a digit or one of `._-+~`. Both are proved of the rule that judges the unescaped text on
  either side. That such a place then reaches the list is only tested.
- **Plain locations are found.** A location in 8-bit characters with no escapes is a finding, or is
  inside an earlier match, if it has both of these:
  - before it, a space, tab, newline, zero, quote, `=`, `:` or the file's start
  - after it, a slash, quote, `:`, zero or the end of a line or the file (a space isn't covered)

  That leaves out a place where a real neighbor's path is written, a location with `\`, `%` or `&`
  in it, and a survey in which any old location's first name begins with a character beyond ASCII.
- **Unclear places.** Wherever a binary file has an old location's exact bytes, a finding or an
  unclear place overlaps them, unless a real neighbor's path is written there. But if a `\`, `%` or
  `&` comes soon after, even in the next string, that's only tested. Each unclear place has a
  location's exact bytes at its offset, and overlaps no finding and no other such place. Of two that
  would overlap, the earlier and then the longer is listed. Text has none.
- **Binary files.** A file is judged binary if it has a zero or an unusual control character
  anywhere, in the encoding that its first bytes show, or has a match of another width. Nothing in
  it is called editable or harmless. A binary format that has none of those may be taken for text,
  as a small MessagePack file can be.
- **Harmless paths.** A file's mentions are harmless exactly if it's text, doesn't begin with `#!`,
  and either has a log's name or is at or under a `--harmless` path, by whole names. Those paths
  change no other grade in a file, and never add, drop or move one of its findings.
- **Room.** A binary field is called patchable exactly if the new location, written in the field's
  encoding and kind of escape, takes no more bytes than the old one does there. With escapes, each
  byte that might need one is counted as `\u00e9`, `%E9` or `&#233;`, or as the field's longest
  slash if that's more.
- **The limit.** A new location within it fits every binary field that was found, if it has only
  ASCII letters, digits and `/._-`.
- **The verdict** is never that the folder can move if a field is too small, or anything is listed
  as unclear or not searched. Only a binary field blocks a move or sets the limit.
- **Files aren't passed over.** Each file, link and folder that the survey is handed is looked at,
  is listed as not searched, or gives an error. None undoes what was listed before it. A file with a
  known compressor's signature is listed as not searched, unless it has a log's name. So is a
  binary file whose name ends in `.br` or `.lzma`, unless the rest is a log's name, and every `#!`
  file with a zero byte. A zip that's opened is the exception to all three.
- **Zips.** With `--open-zips`, a file that's recognized as a zip is opened or is listed as not
  searched. It's always recognized if its list of members can be read, unless it has a log's name.
  Any other file is searched as usual, opened or listed as not searched. A member is searched only
  if its size and checksum pass a check. If they don't, nothing from it is listed, and it's listed
  as not searched unless it's a folder entry that's said to be empty.
- **Crashes and hangs, in part.** The search for matches in a file's bytes ends, and reading a path
  or a shell variable never panics. Each call that undoes deflate ends, and never panics. No number
  in a zip's records can make their parsing overflow or index out of range.
- **It only reads.** The program makes no file call that writes.

### What's only tested
- The survey comes to every file and reads all of it, and it lists an error or a change as not
  searched. That includes a folder that's renamed meanwhile.
- A location is found if it's wide, escaped or between other characters, and the right one of two
  aliases wins.
- Each escape has the right meaning, and a match that has any gets the right size, kind of escape
  and longest slash.
- The word before a match begins in the right place, in a shell variable's value too.
- A real neighbor such as `/opt/app old` or `/opt/app@tmp` isn't blamed, and a real neighbor's path
  is never unclear, even if its name is escaped.
- Only a window of a manifest is held in memory, and it has all that a match needs.
- `--open-zips` doesn't change the grades of a file that isn't a zip.
- A damaged zip is recognized. Every member of an opened zip is found, unpacked rightly and searched
  as a plain file would be, or else is listed as not searched.
- No zip crashes or hangs the survey as a whole, or makes it read outside a zip in memory.
- A zip's own bytes are searched, the limits on depth and size hold, and the right members are
  marked as signed.
- `--harmless` doesn't change links, the counts or what's listed as not searched. A member goes by
  its zip's path, and each path is refused or put in its plain form as described above.
- Links are judged rightly. Logs, manifests, the compressors' signatures and zlib that looks like
  text are recognized.
- The command line's paths are read rightly, and the aliases, the neighbors and the new location's
  real path are found on the machine.
- The excerpts, the printed report and the exit code are right.

`stet prove --thorough` checks the proofs, and `stet test --thorough --scripts` runs the tests.
NOTES.md has the finer rules.
