# Notes

## Open questions
- **May a binary string end without a delimiter?** A .pyc file or a pickle stores a length, and puts
  the next tag right after the string, as in `/opt/appN`. Rust packs its strings together too, as
  in `/usr/lib/opt/app`. Here those are a neighbor and a tail, so they're missed, and the verdict
  can be `free`. Listing them as doubtful would sometimes blame a neighbor, which the spec forbids.
- **Which byte order does unaligned wide text in a binary file have?** Both may fit, and here the
  aligned one wins. If that's wrong, the offset is off by up to 3 bytes and the next character is
  misread, so `/opt/appЖ` can be blamed and `/opt/app/中` missed. The alternatives are to list a
  doubtful finding if either order gives one, or to let the user name the order.
- **Which other spellings count?** Here `%252Fopt%252Fmy%2520app` is missed. `&eacute;`, `\x{2f}`,
  `/opt/./app` and `/opt///app` aren't read, nor in text is a location after a color code or a
  full-width bracket. An alias in another character set has to be given in that one too.
- **May a compressed or damaged log block a move?** Here it does if a location shows in its bytes,
  as in an `x.log.zip` that's stored or an `x.log` with a NUL, since a database's `.log` is binary
  too. And any text with a log's name is harmless, even `rotate_access_log` if it has no `#!`.
- **Should a link's target be resolved through other links, or searched as text?** Here it's
  neither. So `a/../java` isn't listed if `a` is a link to `.`, and nor is `file:///opt/app`.
- **How far should a survey check a finished move?** Here it doesn't notice a relative link that the
  move broke. If the new location is inside an old one, paths that were mended are listed again.
- **What ends a path?** Linux allows any byte but `/` and NUL in a name, so `/opt/app old` may be a
  neighbor, or the folder and then a word. If such a neighbor exists on this machine, it isn't
  reported. Otherwise the finding is listed and marked as doubtful, since a miss breaks the move.
- **May two paths in one binary string share their room?** Here they don't. Nothing shows that
  they're one field and not two, so each gets only the bytes of its own old location.
- **How old is an "old log"?** Here its age doesn't count, since a copy loses the times, and
  yesterday's log is as harmless as last year's.
- **Is the backslash in `\/u01/lib` an escape?** For a location of one name, no second slash shows
  whether it's that or a length of 92, and sed's `s/\/u01/…/` looks the same. Here it's an escape,
  so the finding starts at the backslash, and each slash of the new location needs two bytes.

## Rules that must always hold
1. A similarly named neighbor is never blamed: a match ends at a path boundary.
2. Every finding gives an exact byte offset, and none is lost or repeated, however the reads fall.
   No two findings share a byte.
3. Room in a binary field is never assumed beyond the existing string.
4. A new location that's within the reported limit fits every binary field, unless it has
   characters that a field has to escape. The proposed one is always measured with its escapes.
5. A binary field is never called editable or harmless.
6. I'm never told that the folder can move when part of it, other than a compressed log, wasn't
   searched. That includes a script's payload.
7. The survey changes nothing, though reading a file may update its access time.
8. A location that's a shell variable's default or alternative value is listed, at its exact byte
   offset.
9. A neighbor, or the tail of a longer path, isn't blamed in such a value any more than elsewhere.

## Other rules
- `--to` and each alias are absolute, have no `..`, and aren't `/`. They needn't exist. Case matters.
- A known location that equals the new one isn't looked for, so a survey can check a finished move.
- Where one alias begins with another, the longer match is the finding. If a byte that isn't UTF-8
  follows it, it may be only part of a name, so the shorter one is, in a binary file too.
- A real neighbor of one alias is still a finding if it's inside another, as `/opt/app/v10` is when
  both `/opt/app` and `/opt/app/v1` are aliases.
- The tail of a longer path, as in `/mnt/opt/app`, isn't a finding. In a binary file, a stray letter
  before a location may be a length, so that's a doubtful finding. A letter after one never is.
- After `${name`, `${!name`, `${@`, `${*` or `${name[index]`, an optional colon, and one of `-+=?`,
  a new word begins. A location in it starts a path just as if the word began a line, in every kind
  of file, encoding and spelling. A name is one or more ASCII letters, digits and underscores, of
  any length, and an index is a name, `@` or `*`. No other form counts, such as `${a[$i]`.
- Elsewhere `-` and `+` are part of a name, so `old-/opt/app` is no finding in text.
- In a location and after it, two backslashes before a dot, hyphen, plus or space mean what one
  does, unless the location's name has a backslash there. Before a location they're a backslash.
- A location after a backslash and one letter, as in `\Q/opt/app`, is doubtful unless the escape is
  `\n`, `\r` or `\t`.
- Doubtful findings count toward the limit and the verdict.
- To learn the real neighbors, the folder above each old location is listed. If that's refused,
  there's a warning, and the survey goes on without them.
- Wide text among zeros can read as either byte order. Then the aligned reading is reported, unless
  it would share a byte with the finding before it.
- A file is binary if it has a NUL or an unusual control character anywhere, or is a PDF or a static
  library. Wide text has to begin with a byte-order mark or two Latin characters, and is binary if
  a location in it has another width. Text is searched only in its own byte order.
- A compressed file is known by its first bytes. git's objects, a .deb and a .jmod count.
- A file that begins with `#!` and has a zero byte anywhere has a payload, and is listed as not
  searched even if it has a log's name. What shows in its bytes is listed as in any binary file.
- A log is text, doesn't begin with `#!`, and has a log's name, such as `x.log`, `x.log.1` or
  `nohup.out`. Being in `logs/` isn't enough.
- Links are never followed, and `..` in a target is resolved by its text. A relative link is listed
  if it leaves the folder and would lead somewhere else after the move, or pass through a folder
  that stays behind, as `../java/../app` does.
- Pipes, sockets and devices are passed over. A file with several hard links is listed by each name.
- The work list shows five offsets for each log, and `--json` has them all.
