# Notes

## Rules that must always hold
1. A similarly named neighbor is never a finding, not even a doubtful one, in a shell variable's
   value or anywhere else: a match ends at a path boundary. One that the bytes can't tell from the
   folder, such as `/opt/app old` or `/opt/app@tmp`, has to exist on this machine.
2. Every finding and unclear place gives an exact byte offset, and none is lost or repeated, however
   the reads fall. No two findings share a byte.
3. Room in a binary field is never assumed beyond the existing string.
4. A new location that's within the reported limit fits every binary field, unless it has
   characters that a field has to escape. The proposed one is always measured with its escapes.
5. A binary field is never called editable or harmless.
6. I'm never told that the folder can move while a place is unclear, or when part of it, other than
   a compressed log, wasn't searched. That covers a zip's member, however the zip is damaged, and a
   script's payload, unless it's a zip that was opened. But a folder isn't listed as not searched
   just because its names changed, so what's moved into one that the survey has already listed is
   missed.
7. The survey changes nothing and writes nothing, not even a temporary file, though reading a file
   may update its access time.
8. A location that's a shell variable's default or alternative value is listed.
9. Wherever a plain byte search finds an old location in a binary file, a finding or an unclear
   place overlaps it, unless a real neighbor's path is written there. In an opened zip, that holds
   for each member and for the zip's own bytes.
10. An unclear place never blocks a move or changes the longest new location.
11. A zip's member gets just the findings and unclear places that it would get as a plain file, at
    the same offsets.
12. No zip can crash or hang the survey. But what's listed has no limit, so a zip can hold enough to
    use up the memory.
13. Memory doesn't grow with the size of a manifest, of a zip on disk, or of a member that isn't a
    zip, but only with what's listed. The exception is text that isn't a manifest, which may take
    memory for each tail such as `x/opt/app` until its end.
14. Wherever its lines wrap, a manifest gets the findings that it would get unwrapped, each at its
    exact offset in the stored bytes.
15. `--harmless` changes only grades, and only under its paths. It never adds, drops or moves a
    finding, or changes what's searched or listed as not searched.
16. A relative link that's listed for the new location's real path is listed however I spell the way
    there. But a dangling link on that way isn't followed. So if `/srv/big` leads to a `/mnt/disk`
    that's still to be made, this doesn't hold for `--to /srv/big/app` until it is.

## Other rules

### Locations
- `--to` and each alias are absolute, have no `..`, and aren't `/`. An alias needn't exist. Case
  matters.
- A known location that equals the new one isn't looked for, so a survey can check a finished move.
  If the new location is inside an old one, paths that were mended are listed again.
- Where one alias begins with another, the longer match is the finding. If a byte that isn't UTF-8
  follows it, it may be only part of a name, so the shorter one is, in a binary file too.

### Neighbors
- To learn the real neighbors, the folder above each old location is listed. If that's refused,
  there's a warning, and the survey goes on without them.
- A real neighbor excuses only the location that it's beside. If it's an alias or is inside one, as
  `/opt/app/v10` is when both `/opt/app` and `/opt/app/v1` are aliases, it's still a finding or an
  unclear place.
- A location between two `@`s isn't doubtful. A real neighbor that adds no letter or digit, such as
  `/opt/app@`, doesn't hide that one.
- A real neighbor keeps a place from being unclear whatever comes before its path, and even if the
  rest of its name is escaped. Its path has to end as a finding's may, which includes a doubtful
  end. It has to begin at the place, so with the aliases `/data/opt/app` and `/opt/app`, a binary
  file's `/data/opt/app2` is unclear at `/opt/app`, unless `/opt/app2` exists.

### Where a path begins
- The tail of a longer path, as in `/mnt/opt/app`, isn't a finding, in a shell variable's value or
  anywhere else. In a binary file, two kinds of tail are doubtful findings. One follows a stray
  letter, which may be a length, though a letter after a location never is. The other follows the
  same location in one run of names, as the second in `/opt/app/lib/opt/app` does, since paths may
  be stored back to back.
- After `${name`, `${!name`, `${@`, `${*` or `${name[index]`, an optional colon, and one of `-+=?`,
  a new word begins. A location in it starts a path just as if the word began a line, in every kind
  of file, encoding and spelling. A name is one or more ASCII letters, digits and underscores, of
  any length, and an index is a name, `@` or `*`. No other form counts, such as `${a[$i]`, so there
  `-` and `+` are part of a name, as in `old-/opt/app`.
- An option is a hyphen and one or more ASCII letters. A location right after one is a finding if
  the option begins a word, or follows a byte-order mark or a single `+` or `-` that begins a word.
  A word begins after a byte-order mark, but not after a slash, so `/mnt/--L/opt/app` is a tail.
- A location after a backslash and one letter, as in `\Q/opt/app`, is doubtful unless the escape is
  `\n`, `\r` or `\t`.

### Spellings
- In a location and after it, two backslashes before a dot, hyphen, plus or space mean what one
  does, unless the location's name has a backslash there. Before a location they're a backslash.
- Apart from those, only a slash may be escaped twice. An alias in another character set has to be
  given in that one too.
- In `\/u01/lib`, where the location has one name, the backslash is an escape. So the finding starts
  at it, and each slash of the new location needs two bytes.
- Wide text among zeros can read as either byte order. Then the aligned reading is reported, unless
  it would share a byte with the finding before it.

### Kinds of file
- A PDF or a static library is binary even if it's all text. Wide text has to begin with a
  byte-order mark or two Latin characters. Text is searched only in its own byte order.
- A compressed file is known by its first bytes. git's objects, a .deb and a .jmod count. One that
  begins with `x^` counts if it's binary, or is a sound zlib stream of up to 64 KiB, both packed and
  unpacked.
- The endings `.br` and `.lzma` count only in lower case. Text named `x.log.br` isn't a log.
- A file that begins with `#!` and has a zero byte anywhere has a payload. What shows in its bytes
  is listed as in any binary file.
- A log's name is one such as `x.log`, `x.log.1` or `nohup.out`. Being in `logs/` isn't enough, and
  a file's age doesn't count.
- The stored bytes decide whether a file is 8-bit text, and so whether it can be a manifest. One
  that begins with `#!` can. Only a `/` ends a folder's name, in a zip too.
- A manifest is joined once. A line break and a space that only meet once it's joined are real.
- Pipes, sockets and devices are passed over. A file with several hard links is listed by each name.

### Links and folders
- A link in the folder is never followed, and `..` in its target is resolved by its text. A relative
  one is listed if it leaves the folder and would lead somewhere else after the move, or pass
  through a folder that stays behind, as `../java/../app` does.
- A relative link that isn't listed is judged again, just as if `--to` were the new location's real
  path. That follows the links in the longest leading part that can be reached, and takes the rest
  as written. If a part can't be looked up, but not because it's missing, there's a warning.
- A folder whose name something else has taken by its turn is listed as not searched, and what took
  the name is searched. One that's renamed while the survey is inside it is searched under its old
  name, or else is listed as not searched.

### The report
- Doubtful findings count toward the limit and the verdict.
- Two paths in one binary string don't share their room. Each gets only its own location's bytes.
- An unclear place that overlaps only a place that wasn't listed is listed itself.
- A blocked verdict gives the number of unclear places too.
- The work list shows five offsets for each log, and `--json` has them all.

### With `--open-zips`
- A zip is known by its bytes, and a launch script is a `#!` script with no zero byte. A zip's
  offsets may count from the file's start or from its own.
- A zip that can't be opened is listed as not searched even if its first bytes don't look
  compressed, as when its first signature is damaged, or it begins with an empty zip. So is an empty
  zip behind a program.
- Data after a zip's comment is data that its list doesn't account for. A member with no header
  keeps the zip from being opened too.
- What shows in the bytes of a zip that isn't opened is listed as in any binary file.
- A member's own name says if it's a log, wherever it is.
- Where a member's header and the list disagree on its name, method, size or checksum, the list is
  believed. Members are taken in the order of their data.
- A member is damaged if it unpacks to the wrong size or checksum, or has data left over.
- A folder entry has a name that ends in `/`, and unpacks to nothing. If it holds data, it's a
  member.
- A location that's only partly in a zip's own bytes isn't listed.
- The 4 GiB that one file on disk may unpack to count every depth, and stored members too. A member
  whose stated size would pass that is not searched, though a later one that fits is. A damaged
  member uses up only what it gave.
- A zip's `.SF` has to be directly in `META-INF/`, and in capitals. The zip's own bytes aren't
  marked as signed.

### With `--harmless`
- A member is covered if its zip's path on disk is, at any depth. Its own name has no say, and a
  path can't name a member.
- A path that can't be looked up, as when a folder above it can't be entered, is refused. One that's
  there is accepted even if it can't be read, or is a pipe, a device or another file system.
- A file with several hard links is harmless only under the names that are covered.
