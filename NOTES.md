# Notes

## Open questions
- **Should a dangling link on the way to the new location be followed?** Here it isn't, since it
  can't be reached. So if `/srv/big` leads to a `/mnt/disk` that's still to be made, rule 20 doesn't
  hold for `--to /srv/big/app` until it is.
- **Should a folder whose names change during the survey be listed as not searched?** Here it isn't,
  since a new log would be enough. But what's moved from a folder that hasn't been listed yet into
  one that has is then missed, in spite of rule 6.

## Rules that must always hold
1. A similarly named neighbor is never a finding, not even a doubtful one: a match ends at a path
   boundary. One that the bytes can't tell from the folder, such as `/opt/app old`, has to exist on
   this machine.
2. Every finding gives an exact byte offset, and none is lost or repeated, however the reads fall.
   No two findings share a byte.
3. Room in a binary field is never assumed beyond the existing string.
4. A new location that's within the reported limit fits every binary field, unless it has
   characters that a field has to escape. The proposed one is always measured with its escapes.
5. A binary field is never called editable or harmless.
6. I'm never told that the folder can move when part of it, other than a compressed log, wasn't
   searched, or while a place is unclear. A script's payload counts as not searched, unless it's
   a zip that was opened.
7. The survey changes nothing, though reading a file may update its access time.
8. A location that's a shell variable's default or alternative value is listed, at its exact byte
   offset.
9. A neighbor, or the tail of a longer path, isn't blamed in such a value any more than elsewhere.
10. Wherever a plain byte search finds an old location in a binary file, a finding or an unclear
    place overlaps it, unless a real neighbor's path is written there. An unclear place's offset is
    exact, however the reads fall.
11. An unclear place never blocks a move or changes the longest new location.
12. A zip's member gets just the findings and unclear places that it would get as a plain file, at
    the same offsets. In an opened zip, rule 10 holds for each member and for the zip's own bytes.
13. I'm never told that the folder can move while a member is unsearched, a compressed log aside,
    however the zip is damaged.
14. Nothing is written, not even a temporary file, and no zip can crash or hang the survey. But
    what's listed has no limit, so a zip can hold enough to use up the memory.
15. Memory doesn't grow with the size of a zip on disk, or of a member that isn't a zip, but only
    with what's listed. The exception is text that isn't a manifest, which may take memory for each
    tail such as `x/opt/app` until its end.
16. Wherever its lines wrap, a manifest gets the findings that it would get unwrapped, each at its
    exact offset in the stored bytes.
17. Memory doesn't grow with a manifest's size, but only with what's listed.
18. `--harmless` never adds, drops or moves a finding, or changes what's searched or listed as not
    searched.
19. Everything outside the paths given to `--harmless` is graded as it is without the option.
20. A relative link that's listed for the new location's real path is listed however I spell the way
    there.
21. A neighbor such as `/opt/app@tmp` that exists on this machine isn't blamed.

## Other rules
- `--to` and each alias are absolute, have no `..`, and aren't `/`. They needn't exist. Case
  matters.
- A known location that equals the new one isn't looked for, so a survey can check a finished move.
  If the new location is inside an old one, paths that were mended are listed again.
- Where one alias begins with another, the longer match is the finding. If a byte that isn't UTF-8
  follows it, it may be only part of a name, so the shorter one is, in a binary file too.
- A real neighbor of one alias is still a finding if it's inside another, as `/opt/app/v10` is when
  both `/opt/app` and `/opt/app/v1` are aliases.
- `/opt/app old` may be a neighbor, or the folder and then a word. If such a neighbor exists on this
  machine, it isn't reported. Otherwise it's a doubtful finding.
- `/opt/app@tmp` goes the same way, but a location between two `@`s isn't doubtful. A real neighbor
  that adds no letter or digit, such as `/opt/app@`, doesn't hide that one.
- Of unclear places that overlap, the earliest is listed, and of those the longest. One that
  overlaps only a place that wasn't listed is listed itself.
- A real neighbor leaves a place unlisted whatever comes before its path, and even if the rest of
  its name is escaped. Its path has to end as a finding's may, which includes a doubtful end. It
  excuses only the location that it's beside, so it's still unclear if it's an alias or inside one.
- A real neighbor's path has to begin at the place. So with the aliases `/data/opt/app` and
  `/opt/app`, a binary file's `/data/opt/app2` is unclear at `/opt/app`, unless `/opt/app2` exists.
- A blocked verdict gives the number of unclear places too.
- The tail of a longer path, as in `/mnt/opt/app`, isn't a finding. In a binary file, a stray letter
  before a location may be a length, so that's a doubtful finding. A letter after one never is.
- After `${name`, `${!name`, `${@`, `${*` or `${name[index]`, an optional colon, and one of `-+=?`,
  a new word begins. A location in it starts a path just as if the word began a line, in every kind
  of file, encoding and spelling. A name is one or more ASCII letters, digits and underscores, of
  any length, and an index is a name, `@` or `*`. No other form counts, such as `${a[$i]`.
- Elsewhere `-` and `+` are part of a name, so `old-/opt/app` is no finding in text.
- An option is a hyphen and one or more ASCII letters. A location right after one is a finding if
  the option begins a word, or follows a byte-order mark or a single `+` or `-` that begins a word.
  A word begins after a byte-order mark, but not after a slash, so `/mnt/--L/opt/app` is a tail.
- In a location and after it, two backslashes before a dot, hyphen, plus or space mean what one
  does, unless the location's name has a backslash there. Before a location they're a backslash,
  so the tail in `"/mnt/my\\-old/opt/app"` is blamed.
- Apart from those, only a slash may be escaped twice. An alias in another character set has to be
  given in that one too.
- In `\/u01/lib`, where the location has one name, the backslash is an escape. So the finding starts
  at it, and each slash of the new location needs two bytes.
- Two paths in one binary string don't share their room. Each gets only its own location's bytes.
- A location after a backslash and one letter, as in `\Q/opt/app`, is doubtful unless the escape is
  `\n`, `\r` or `\t`.
- Doubtful findings count toward the limit and the verdict.
- To learn the real neighbors, the folder above each old location is listed. If that's refused,
  there's a warning, and the survey goes on without them.
- Wide text among zeros can read as either byte order. Then the aligned reading is reported, unless
  it would share a byte with the finding before it. If that's the wrong one, the offset is off by up
  to 3 bytes and the next character is misread, so `/opt/appЖ` can be blamed.
- A file is binary if it has a NUL or an unusual control character anywhere, or is a PDF or a static
  library. Wide text has to begin with a byte-order mark or two Latin characters, and is binary if
  a location in it has another width. Text is searched only in its own byte order.
- A compressed file is known by its first bytes. git's objects, a split zip's first part, a .deb and
  a .jmod count. One that begins with `x^` counts if it's binary, or is a sound zlib stream of up to
  64 KiB, both packed and unpacked.
- A binary file counts as compressed too if its name ends in `.br` or `.lzma`, in lower case. It's a
  compressed log if it has a log's name without that ending. Text named `x.log.br` isn't a log.
- A file that begins with `#!` and has a zero byte anywhere has a payload, and is listed as not
  searched even if it has a log's name, unless it's opened as a zip. What shows in its bytes is
  listed as in any binary file.
- A log is text, doesn't begin with `#!`, and has a log's name, such as `x.log`, `x.log.1` or
  `nohup.out`. Being in `logs/` isn't enough, and its age doesn't count.
- A compressed or damaged log is binary, so a location that shows in its bytes can block a move, as
  in an `x.log.zip` that's stored or an `x.log` with a NUL.
- The stored bytes decide whether a file is 8-bit text, and so whether it can be a manifest. One
  that begins with `#!` can. Only a `/` ends a folder's name, in a zip too.
- A manifest is joined once. A line break and a space that only meet once it's joined are real.
- A link in the folder is never followed, and `..` in its target is resolved by its text. A relative
  one is listed if it leaves the folder and would lead somewhere else after the move, or pass
  through a folder that stays behind, as `../java/../app` does.
- A relative link that isn't listed is judged again, just as if `--to` were the new location's real
  path. That follows the links in the longest leading part that can be reached, and takes the rest
  as written. If a part can't be looked up, but not because it's missing, there's a warning.
- A folder that's gone when the survey comes to it is listed as not searched. So is one whose name
  something else has taken, and that is searched too. One that's renamed while the survey is inside
  it is searched under its old name, or else is listed as not searched.
- Pipes, sockets and devices are passed over. A file with several hard links is listed by each name.
- The work list shows five offsets for each log, and `--json` has them all.

With `--open-zips`:
- A zip is known by its bytes. Before its first member may come nothing, a .jmod's four bytes, or a
  `#!` script with no zero byte. Its offsets may count from the file's start or from the zip's.
- A zip behind anything else, such as a program, isn't opened. If its list of members can be read,
  even an empty one, the file or member is listed as not searched, unless it has a log's name. What
  shows in its bytes is listed as in any binary file.
- A zip with a log's name isn't opened. A member's own name says if it's a log, wherever it is.
- A zip isn't opened if its list of members can't be read, two members share bytes, or it has data
  that the list doesn't account for, even after its comment. A member with no header counts too.
- Such a zip is listed as not searched even if its first bytes don't look compressed, as when its
  first signature is damaged, or it begins with an empty zip (rule 13).
- Where a member's header and the list disagree on its name, method, size or checksum, the list is
  believed. Members are taken in the order of their data.
- A member is not searched if it's encrypted, is neither stored nor deflated, unpacks to the wrong
  size or checksum, or has data left over. Nothing from its unpacked bytes is listed.
- A folder entry has a name that ends in `/`, and unpacks to nothing. If it holds data, it's a
  member.
- A zip's own bytes are all but the data of the members that were unpacked. They're searched as a
  binary file's are. A location that's only partly in them isn't listed.
- A zip inside four others, or of over 512 MiB inside another, is not searched, and what shows in
  its bytes is listed as in any binary file.
- One file on disk is unpacked to 4 GiB at most, counting every depth and stored members too. A
  member whose stated size would pass that is not searched, though a later one that fits is. A
  damaged member uses up only what it gave.
- A zip is signed if it has a member directly in `META-INF/` whose name ends in `.SF`, in capitals.
  Each member inside it is marked, at any depth, but its own bytes aren't.

With `--harmless`:
- A binary file isn't excused (rule 5), so a `.bash_history` with a NUL in it can block a move.
- A member is covered if its zip's path on disk is, at any depth. Its own name has no say, and a
  path can't name a member.
- A path that can't be looked up, as when a folder above it can't be entered, is refused. One that's
  there is accepted even if it can't be read, or is a pipe, a device or another file system.
- A file with several hard links is harmless only under the names that are covered.
