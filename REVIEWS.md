# Reviews

## 2027-01-08, at fa40be3
Unless a case says otherwise, it's one file in a folder that's surveyed with
`--alias /srv/app --to /usr/local/app`. "Free" is "it can move as it is", with exit code 0.

### What I tried
- About 130 snippets of scripts, settings and serialized data, and compiled C programs.
- Seven system folders against a plain byte search. In text, the survey left out only tails,
  neighbors and the two forms marked "real" below.
- 28 odd names as the folder, an alias and a `--harmless` path, and each refusal of such a path.
- Zips from `zip` and `jar`, 300 random nested ones against the same files on disk, and 808 cut or
  damaged ones. None differed, and no damage passed in silence.
- Files and folders changed during a survey, a folder 3,000 deep, 100,000 files, 100 aliases, 2,000
  neighbors, a sparse file, and output to a full disk or into the surveyed folder.
- Most of the gaps that README.md and NOTES.md name. I didn't try mounts or unreadable files.

I found no panic, and no bug in `--harmless`.

### Bugs, worst first
1. **Some zlib files pass as searched, git's objects among them.**
   - Input: Python's `zlib.compress(b"home=/srv/app/data\n" * 20, 3)`, or level 2, 4 or 5. Or a
     repository with `core.compression` set to 3, and those lines as an object.
   - Right: not searched, with exit code 4, as at levels 1 and 6 to 9. NOTES.md has rule 6, and says
     that git's objects count as compressed.
   - Got: free, with nothing listed.
2. **A location is missed in a MessagePack or CBOR file that happens to have no control byte.**
   - Input: `\x81\xa4home\xad/srv/app/data`, which is `{"home": "/srv/app/data"}`. In CBOR it's
     `\xa1dhomem/srv/app/data`.
   - Right: a binary field at byte 7, or at least an unclear place. The location's exact bytes are
     there, and "What it can miss" has no such case. With one more key whose value is 1, the
     MessagePack file blocks the move.
   - Got: free, with nothing listed. Protobuf's `\n\r/srv/app/data` is found, but is called text to
     edit, though its `\r` is a length (rule 5).
3. **A folder that's renamed during the survey is skipped in silence.**
   - Input: a 3 GiB file `big`, and `conf/site.conf` with `home=/srv/app`. While `big` is being
     read, run `mv conf conf.new`.
   - Right: the finding, or `conf` as not searched (rule 6). The location was in the folder the
     whole time, and a file that's renamed in that way is listed as not searched.
   - Got: "Searched 1 file", and free. A second survey has the finding.
4. **A file that's replaced while it's read counts as searched.**
   - Input: while a 3 GiB file of zeros is being read, rename a file with `\0/srv/app\0` over it. Or
     write those bytes at its start and put its modification time back, as `cp -p` can.
   - Right: not searched, which README.md promises for what "changed while it was read". A plain
     write gets that answer.
   - Got: free. A file that now blocks the move isn't mentioned.
5. **An XML closing tag is blamed, if the location has one name.**
   - Input: `<data>1</data>`, with `--alias /data`. `</app>` and `/app` go the same way.
   - Right: no finding, or at most a doubtful one. It isn't a path, and changing it breaks the file.
   - Got: text to edit at byte 8, not marked doubtful. Between two zeros, the same bytes block the
     move, with exit code 3 and a limit of 5 bytes.
6. **A real neighbor is blamed if its name only adds punctuation.**
   - Input: a folder `app$` or `app!` that exists beside the old location `…/app`, and a file with
     `x="…/app$/x"` or `x="…/app!/x"`. So too with `app#`, `app=` and `app &`.
   - Right: no finding, by SPEC.md and rule 1, as for `app (2)` and `app,v`. NOTES.md has no such
     exception.
   - Got: text to edit, which is doubtful for `$` and `#`. In a binary file it blocks the move.
7. **A sparse file takes minutes.**
   - Input: `truncate -s 500G disk.img; printf '\0/srv/app/lib\0' >> disk.img`, which has 8 KB on
     disk. A virtual machine's disk or a `lastlog` is like that.
   - Right: the same answer in about a second, since it has only one block of data.
   - Got: the right answer after 3 minutes 36 seconds, with no output meanwhile.

### For the owner to decide
These follow from rules or gaps that README.md or NOTES.md gives, but could hurt a user. I saw each.

The verdict is free, though there's work to do:
- **An ordinary C program.** With `char home[] = "/srv/ledger";` in `main`, gcc 12 stores the path
  in two instructions, at `-O0` and `-O2`. A survey for `/srv/ledger` lists nothing. README.md's
  "assembled at run time" wouldn't make a reader think of that. This is the one I'd look at first.
- **Text where the location touches a name's character.** Each of these is taken for a tail or a
  neighbor, and "What it can miss" names none of them:
  - a form's `cmd=java+-jar+%2Fsrv%2Fapp%2Fapp.jar`, though README.md says that `+` is read as a
    space
  - systemd's `ReadWritePaths=-+/srv/app` and `ExecStartPre=+-/srv/app/bin/setup`
  - `sed "s~/srv/app/bin~$BIN~"`, and `file://127.0.0.1/srv/app/x`
  - a real pattern's `\s+/usr/share/man`, and a real shell test's `"X/usr/local/…"`, with the
    aliases `/usr/share` and `/usr/local`
  - a text pickle's `V/srv/app/data`, and bencode's `d4:home8:/srv/app4:user3:bobe`
- **A .NET string that's just the location.** I laid three out as .NET does, in UTF-16 with a length
  before each and one zero byte after. README.md warns only of strings "with no zero between".
- **Compressed parts:** a .jar in a .tar, a script with a base64 payload, and a zip behind a
  program. With `--open-zips`, the last is missed only if bytes follow it.
- **A log's name on something else.** `org.acme.log-1.2.zip` is neither opened nor listed. The live
  settings in `etc/logrotate.d/app.log` are harmless.
- **Under a `--harmless` path,** live settings are harmless. So is a link that `zip -y` stored,
  though a link on disk there is still work.
- **The other named gaps:** `/srv/./app`, a location after a color code or across a script's wrapped
  line, packed wide strings, and links to `a/../java` (where `a` leads to `.`) or `file:///srv/app`.

The grade or the place misleads:
- PHP's serialized `s:12:"/srv/app/lib";` is easy text to edit, but an edit leaves its length wrong.
- These block the move, though none is a fixed field: a `nohup.out` or a harmless `.bash_history`
  with a NUL in it, a stored `x.log.zip`, a script with a Ctrl-A for `cut -d`, and a jar's launch
  script.
- `/srv/appЖ` in UTF-16LE, at byte 5 of a binary file after zeros, is blamed at byte 4 and blocks
  the move. SPEC.md says that no neighbor is blamed, and that offsets are exact.
- The tail in `"/mnt/my\\-old/srv/app"` is text to edit.
