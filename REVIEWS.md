# Reviews
Fixed since: bugs 1 and 3 of the first review, and 1 to 4 of the second, within README.md's limits.

## 2027-01-08, at fa40be3
Unless a case says otherwise, it's one file in a folder that's surveyed with
`--alias /srv/app --to /usr/local/app`. "Free" is "it can move as it is", with exit code 0.

### What I tried
- About 130 snippets of scripts, settings and serialized data, and compiled C programs.
- Seven system folders against a plain byte search. In text, the survey left out only tails,
  neighbors and the two forms marked "real" below.
- 28 odd names as the folder, an alias and a `--harmless` path, and each refusal of such a path.
- Zips from `zip` and `jar`, 300 random nested ones against the same files on disk, and 808 cut or
  damaged ones. None differed, and no damage passed in silence.
- Files and folders changed during a survey, a folder 3,000 deep, 100,000 files, 100 aliases, 2,000
  neighbors, a sparse file, and output to a full disk or into the surveyed folder.
- Most of the gaps that README.md and NOTES.md name. I didn't try mounts or unreadable files.

I found no panic, and no bug in `--harmless`.

### Bugs, worst first
1. **Some zlib files pass as searched, git's objects among them.**
   - Input: Python's `zlib.compress(b"home=/srv/app/data\n" * 20, 3)`, or level 2, 4 or 5. Or a
     repository with `core.compression` set to 3, and those lines as an object.
   - Right: not searched, with exit code 4, as at levels 1 and 6 to 9. NOTES.md has rule 6, and says
     that git's objects count as compressed.
   - Got: free, with nothing listed.
2. **A location is missed in a MessagePack or CBOR file that happens to have no control byte.**
   - Input: `\x81\xa4home\xad/srv/app/data`, which is `{"home": "/srv/app/data"}`. In CBOR it's
     `\xa1dhomem/srv/app/data`.
   - Right: a binary field at byte 7, or at least an unclear place. The location's exact bytes are
     there, and "What it can miss" has no such case. With one more key whose value is 1, the
     MessagePack file blocks the move.
   - Got: free, with nothing listed. Protobuf's `\n\r/srv/app/data` is found, but is called text to
     edit, though its `\r` is a length (rule 5).
3. **A folder that's renamed during the survey is skipped in silence.**
   - Input: a 3 GiB file `big`, and `conf/site.conf` with `home=/srv/app`. While `big` is being
     read, run `mv conf conf.new`.
   - Right: the finding, or `conf` as not searched (rule 6). The location was in the folder the
     whole time, and a file that's renamed in that way is listed as not searched.
   - Got: "Searched 1 file", and free. A second survey has the finding.
4. **A file that's replaced while it's read counts as searched.**
   - Input: while a 3 GiB file of zeros is being read, rename a file with `\0/srv/app\0` over it. Or
     write those bytes at its start and put its modification time back, as `cp -p` can.
   - Right: not searched, which README.md promises for what "changed while it was read". A plain
     write gets that answer.
   - Got: free. A file that now blocks the move isn't mentioned.
5. **An XML closing tag is blamed, if the location has one name.**
   - Input: `<data>1</data>`, with `--alias /data`. `</app>` and `/app` go the same way.
   - Right: no finding, or at most a doubtful one. It isn't a path, and changing it breaks the file.
   - Got: text to edit at byte 8, not marked doubtful. Between two zeros, the same bytes block the
     move, with exit code 3 and a limit of 5 bytes.
6. **A real neighbor is blamed if its name only adds punctuation.**
   - Input: a folder `app$` or `app!` that exists beside the old location `…/app`, and a file with
     `x="…/app$/x"` or `x="…/app!/x"`. So too with `app#`, `app=` and `app &`.
   - Right: no finding, by SPEC.md and rule 1, as for `app (2)` and `app,v`. NOTES.md has no such
     exception.
   - Got: text to edit, which is doubtful for `$` and `#`. In a binary file it blocks the move.
7. **A sparse file takes minutes.**
   - Input: `truncate -s 500G disk.img; printf '\0/srv/app/lib\0' >> disk.img`, which has 8 KB on
     disk. A virtual machine's disk or a `lastlog` is like that.
   - Right: the same answer in about a second, since it has only one block of data.
   - Got: the right answer after 3 minutes 36 seconds, with no output meanwhile.

### For the owner to decide
These follow from rules or gaps that README.md or NOTES.md gives, but could hurt a user. I saw each.

The verdict is free, though there's work to do:
- **An ordinary C program.** With `char home[] = "/srv/ledger";` in `main`, gcc 12 stores the path
  in two instructions, at `-O0` and `-O2`. A survey for `/srv/ledger` lists nothing. README.md's
  "assembled at run time" wouldn't make a reader think of that. This is the one I'd look at first.
- **Text where the location touches a name's character.** Each of these is taken for a tail or a
  neighbor, and "What it can miss" names none of them:
  - a form's `cmd=java+-jar+%2Fsrv%2Fapp%2Fapp.jar`, though README.md says that `+` is read as a
    space
  - systemd's `ReadWritePaths=-+/srv/app` and `ExecStartPre=+-/srv/app/bin/setup`
  - `sed "s~/srv/app/bin~$BIN~"`, and `file://127.0.0.1/srv/app/x`
  - a real pattern's `\s+/usr/share/man`, and a real shell test's `"X/usr/local/…"`, with the
    aliases `/usr/share` and `/usr/local`
  - a text pickle's `V/srv/app/data`, and bencode's `d4:home8:/srv/app4:user3:bobe`
- **A .NET string that's just the location.** I laid three out as .NET does, in UTF-16 with a length
  before each and one zero byte after. README.md warns only of strings "with no zero between".
- **Compressed parts:** a .jar in a .tar, a script with a base64 payload, and a zip behind a
  program. With `--open-zips`, the last is missed only if bytes follow it.
- **A log's name on something else.** `org.acme.log-1.2.zip` is neither opened nor listed. The live
  settings in `etc/logrotate.d/app.log` are harmless.
- **Under a `--harmless` path,** live settings are harmless. So is a link that `zip -y` stored,
  though a link on disk there is still work.
- **The other named gaps:** `/srv/./app`, a location after a color code or across a script's wrapped
  line, packed wide strings, and links to `a/../java` (where `a` leads to `.`) or `file:///srv/app`.

The grade or the place misleads:
- PHP's serialized `s:12:"/srv/app/lib";` is easy text to edit, but an edit leaves its length wrong.
- These block the move, though none is a fixed field: a `nohup.out` or a harmless `.bash_history`
  with a NUL in it, a stored `x.log.zip`, a script with a Ctrl-A for `cut -d`, and a jar's launch
  script.
- `/srv/appЖ` in UTF-16LE, at byte 5 of a binary file after zeros, is blamed at byte 4 and blocks
  the move. SPEC.md says that no neighbor is blamed, and that offsets are exact.
- The tail in `"/mnt/my\\-old/srv/app"` is text to edit.

## 2027-01-08, a second look, at ddcc01e
The code is as it was for the review above, and nothing here repeats that. The same defaults hold.

### What I tried
- 36,000 random links, against a real move of the folder. None that broke was left out. Then links
  on the way to the old and the new location.
- 650 surveys with one system call made to fail, by `strace`, which stands in for unreadable files.
  Only a folder that has gone passed in silence, which is bug 3 above. Also signals, a closed output,
  few file descriptors and odd command lines.
- 6,300 files built from a known answer: 14 odd locations in 15 spellings and 5 encodings, as text
  and binary, most of them near the end of a read. Every finding had the right offset and size.
- A real Python venv, Go and Rust builds, Java's files and git worktrees, against a plain byte
  search. None of their 751 places was left out. Also 1,000 SQLite files and about 100 snippets.
- Zips from Go, Python and git, and streamed, zip64, split and 70,000-member ones.
- Time and memory on dense escapes, millions of findings, and many mentions with many neighbors.

I found no panic. I didn't try mounts.

### Bugs, worst first
1. **A location is missed if `@` ends it, unless `@` also comes right before it.**
   - Input: `sed -i 's@^HOME=.*@HOME=/srv/app@' conf`, or `sed 's@^/srv/app@/x@'`. Or pip's
     `-e git+file:///srv/app@v1.2#egg=app`, or `svn co file:///srv/app@123`.
   - Right: text to edit, at byte 24 in the first, or at least a doubtful finding. That line writes
     the old location into `conf`, and is found if it has `|` for `@`. So is `s@/srv/app@/x@`.
     Neither README.md nor NOTES.md says that `@` goes on with a name.
   - Got: free, with nothing listed.
2. **An option such as `-L/srv/app` is missed after a sed slash, a patch's `+` or a byte-order mark.**
   - Input: `sed 's/@LDFLAGS@/-L\/srv\/app\/lib/'`. Or a patch's line `+-L/srv/app/lib`. Or
     `-I/srv/app/include` right after a byte-order mark, in UTF-8 or UTF-16.
   - Right: text to edit, at byte 19 in the first. That one is found with a space before `-L`, or
     with no `-L`, and the last is found with no mark, or with no `-I`.
   - Got: free, with nothing listed.
3. **A relative link that will break is missed, if the new location is reached through a link.**
   - Input: `/srv/old/app` holds `jre -> ../../java`, and `/srv/big` is a link to `/mnt/disk`. Survey
     it with `--to /srv/big/app`.
   - Right: `jre` leads out and would break, as it's listed with `--to /mnt/disk/app`, which is the
     same place. NOTES.md lists a link that "would lead somewhere else after the move". README.md's
     gap is about links in a target, and this target passes through none.
   - Got: free. After the `mv`, `jre` dangles.
4. **More compressed files pass as searched: split zips, Brotli and some .lzma.**
   - Input: `site.conf` with 20 lines of `home=/srv/app/data`, packed by `zip -s 1m a.zip site.conf`.
     That gives one file, which `unzip` reads. So too with several parts, from `a.z01` to `a.zip`.
     Or a `.br` file with those lines, or `xz --format=lzma --lzma1=dict=64k`.
   - Right: not searched, with exit code 4, by rule 6. The zips get that with `--open-zips`.
   - Got: free, with nothing listed. The other two are free with `--open-zips` too.
5. **An accented location is missed as YAML and Python escape it.**
   - Input: `home: "/srv/caf\xE9/x"`, with `--alias /srv/café`. That's what PyYAML's `dump` writes by
     default, and Python's `ascii` writes `\xe9` too.
   - Right: text to edit at byte 7. README.md says that `\x` escapes are read. In these formats it
     means `é`, just as `\u00e9` does, which is found. The file and the name are both UTF-8.
   - Got: free, with nothing listed.
6. **Following the list breaks a link that goes through the folder and out again.**
   - Input: a link `jre -> /srv/app/../java`, as `ln -s "$APP_HOME/../java" jre` makes. Or
     `../app/../java`, if the folder gets a new name and a new parent.
   - Right: it has to keep leading to `/srv/java`, which isn't moving. So the whole target has to
     change, as for `../java`.
   - Got: one of the "links to point at the new location", with a size of 8 for the first. Changed
     as listed, it's `/usr/local/app/../java` and dangles. A survey after the move is then free.
7. **A real neighbor is blamed if its name goes on with an escape that isn't read.**
   - Input: a folder `appé` that exists beside the old location `…/app`, and a file with
     `…/app&eacute;/x` or `"…/app\u{e9}/x"`. With `--alias /srv/app`, `"/srv/app\x{e9}/x"` does it too.
   - Right: no finding, by SPEC.md and rule 1. README.md says only that such spellings can hide
     work, and calls it proved that no match is followed by a letter, "even an escaped one".
   - Got: text to edit, not marked doubtful. In a binary file it blocks the move.
8. **A thin static library with no index is called editable.**
   - Input: `ar rcST a.a /srv/app/lib/x.o`, with the folder's own path for `/srv/app`.
   - Right: a binary field, by rule 5. NOTES.md says that a static library is binary.
   - Got: text to edit at byte 68. After an edit that changes the length, `ar t` lists no member.
9. **Dated copies beside the folder turn seconds into minutes.**
   - Input: a 114 MB log with 2 million mentions, and 365 empty folders beside the surveyed one, from
     `app@2026-01-01` to `app@2026-12-31`, as daily snapshots are named. Names such as `app (7)` and
     `app backup 7.tgz` slow it as much.
   - Right: about the 1.7 seconds that it takes without those folders, which the log never names.
   - Got: the same answer after 1 minute 53 seconds.

### For the owner to decide
I saw each of these. In the first six the verdict is free though there's work to do, and "What it
can miss" wouldn't warn a reader.
- **A relative path in a file that leads out of the folder.** A program linked with
  `-rpath '$ORIGIN/../../lib'` no longer started after the move. Only links are checked for that.
- **A location that a database splits between pages.** In SQLite, store 475 `#`s, then
  `\nhome=/srv/app/data\n`, padded to 4,200 bytes. Any of 7 positions at a page's end does it.
- **This machine's path in a URL,** which is taken for a tail: `ssh://git@localhost/srv/app/repo.git`,
  `:pserver:anon@localhost:2401/srv/app/cvs` and `jdbc:h2:tcp://localhost/srv/app/db`.
- **A link in the middle of a chain.** If `/opt/ledger` leads to `/opt/current` and that to
  `/data/ledger`, a survey of `/opt/ledger` doesn't look for `/opt/current`, or mention it.
- **An escaped space and then a word,** as in `run%20--home%20/srv/app%20start`, from Python's
  `quote`. With plain spaces it's a doubtful finding.
- **Other spellings:** `/srv/{app,web}/bin`, a manual's `\fB/srv/app/etc\fR`, and `/srv/bob's` as a
  shell or SQL quotes it.
- **Redis's append-only file** is easy text to edit, though `$12\r\n/srv/app/lib` has a length, as
  PHP's strings above do.
