// These tests run the real main on a simulated machine.
import codec
import file_details
import sim
import tasks
import server/scenarios { CommandResult, run_command, start_command, write_file }
import ./real_zips
import ./samples { encode }
import ./surveys {
  deny_access, finding_lines, in_short, make_links, no_limit, old_output, paths_found, spans_of,
  survey, work_list,
}
import ./zip_samples { Form, Item, deflated, stored, zip_of }

fn with_app(scene: fn()) {
  scenarios.run(main, autostart: false, files: [("/opt/app/README", "/opt/app2\n")], scene)
}

test "the work list has the hardest changes first" with scenarios {
  with_app(() => {
    write_file("/opt/app/a.json", `{"home": "\/opt\/app"}`)
    write_file("/opt/app/app.log", "/opt/app\n".repeat(7))
    write_file("/opt/app/run", "#!/bin/sh\ncp -r /opt/app backup\n")
    write_file("/opt/app/server", "\0/opt/app/lib:/u01/lib\0\0\0\0\0\0\0\0")
    expect run_command("/opt/app --alias /u01/ --to /srv/new") == CommandResult {
      exit_code: 3,
      stdout: """
        Old location: /opt/app
        Old location: /u01
        New location: /srv/new (8 bytes)
        Searched 5 files (157 bytes) and 0 links.

        BLOCKED: binary fields too small for the new location (1)
          server
            byte 14, room 4, needs 8: /opt/app/lib:/u01/lib

        HARD: binary fields to patch without changing their size (1)
          server
            byte 1, room 8, needs 8: /opt/app/lib:/u01/lib

        EASY: text to edit (2)
          a.json
            byte 10, backslash-escaped: \{"home": "\\/opt\\/app"}
          run
            byte 16, doubtful: cp -r /opt/app backup

        HARMLESS: mentions in logs (7)
          app.log
            byte 0, 9, 18, 27, 36 and 2 more

        Longest new location: 4 bytes, set by server at byte 14.
        Verdict: it can't move there. The new location is too long for 1 binary field.

        """,
    }
  })
}

test "links and wide text have their places in the work list" with scenarios {
  with_app(() => {
    write_file("/opt/app/a.ini", encode("dir=/opt/app\n", :utf16be))
    write_file("/opt/app/a.log", "/opt/app\n")
    make_links([("/opt/app/current", "/opt/app/bin"), ("/opt/app/java", "../java")])
    expect run_command("/opt/app --to /srv/new").stdout.lines()[3..] == [
      "",
      "EASY: text to edit (1)",
      "  a.ini",
      "    byte 8, UTF-16BE: dir=/opt/app",
      "",
      "EASY: relative links that lead out of the folder, and would break (1)",
      "  java",
      "    byte 0: ../java",
      "",
      "EASY: links to point at the new location (1)",
      "  current",
      "    byte 0: /opt/app/bin",
      "",
      "HARMLESS: mentions in logs (1)",
      "  a.log",
      "    byte 0",
      "",
      "Longest new location: no binary field was found to limit it.",
      "Verdict: it can move after 3 changes.",
    ]
  })
}

test "--json has a line for each finding and gap, and a summary" with scenarios {
  with_app(() => {
    write_file("/opt/app/a.dll", encode("\0%2Fopt%2Fapp\0", :utf16le))
    write_file("/opt/app/a.jar", "PK\u{3}\u{4}")
    write_file("/opt/app/a.log", "/opt/app is up\n")
    result = run_command("/opt/app --to /srv --json")
    expect result.exit_code == 4
    expect result.stdout.lines() == [
      `{"type":"finding","path":"a.dll","offset":2,"size":24,"grade":"binary","encoding":"utf16le",`
        + `"escape":"percent","needs":12,"doubtful":false,"excerpt":"%2Fopt%2Fapp"}`,
      `{"type":"finding","path":"a.log","offset":0,"size":8,"grade":"log","encoding":"narrow",`
        + `"doubtful":true}`,
      `{"type":"not_searched","path":"a.jar",`
        + `"reason":"it's compressed, so unpack it and survey that"}`,
      `{"type":"summary","verdict":"incomplete","longest_new_location":6,`
        + `"old_locations":["/opt/app"],"new_location":"/srv","files":4,"links":0,"bytes":57}`,
    ]
  })
}

test "each verdict has its exit code" with scenarios {
  with_app(() => {
    for (contents, code, verdict) in [
      ("", 0, "it can move as it is."),
      ("/opt/app\0", 1, "it can move after 1 change."),
      ("PK\u{3}\u{4}", 4, "unknown, since not everything was searched. The rest needs 0 changes."),
    ] {
      write_file("/opt/app/file", contents)
      result = run_command("/opt/app --to /srv/new")
      expect result.exit_code == code
      expect result.stdout.ends_with("Verdict: {verdict}\n")
    }
  })
}

test "a limit that may be too strict says so" with scenarios {
  with_app(() => {
    write_file("/opt/app/file", "\0%2Fopt%2Fapp old\0")
    expect run_command("/opt/app --to /srv/new").stdout.lines().last_items(4) == [
      "Longest new location: 6 bytes, set by file at byte 1.",
      "  That finding is doubtful, so check it first.",
      "  That field escapes its slashes, so a longer location with few of them may fit too.",
      "Verdict: it can move after 1 change.",
    ]
  })
}

test "after a move, only the old location is looked for" with scenarios {
  with_app(() => {
    write_file("/opt/app/conf", "/opt/app\n/old/app\n")
    expect run_command("/opt/app --to /opt/app -a /old/app").stdout
      .contains("(1)\n  conf\n    byte 9: /old/app\n")
  })
}

test "a neighbor on this machine isn't blamed, whatever its name has in it" with scenarios {
  with_app(() => {
    for neighbor in [
      "/opt/app old", "/opt/app (2)", "/opt/app,v", "/opt/app:1", "/opt/app 旧", "/u01/app#2",
    ] {
      write_file("/opt/app/conf", "dir='{neighbor}/bin'\n")
      expect run_command("/opt/app -a /u01/app --to /srv").exit_code == 1
      write_file("{neighbor}/file", "")
      expect run_command("/opt/app -a /u01/app --to /srv").exit_code == 0
    }
  })
}

test "an alias's neighbor is still listed if it's inside another old location" with scenarios {
  with_app(() => {
    inner = each("/opt/app/v10", "/opt/app/v1 old")
    write_file("{inner}/conf", "home={inner}/bin\n")
    result = run_command("/opt/app -a /opt/app/v1 --to /srv --json")
    expect result.exit_code == 1
    expect result.stdout.contains(`"offset":5,"size":8,"grade":"text"`)
  })
}

test "every alias is looked for" with scenarios {
  with_app(() => {
    write_file("/opt/app/conf", "/u01\n/u02\n/u03\n")
    expect run_command("/opt/app -a /u01 -a /u02 -a /u03 --to /srv").stdout
      .ends_with("3 changes.\n")
  })
}

test "neighbors that can't be listed bring a warning, and the survey goes on" with scenarios {
  with_app(() => {
    write_file("/u01/app old/file", "")
    write_file("/opt/app/conf", "/u01/app old\n")
    deny_access("/u01")
    result = run_command("/opt/app -a /u01/app --to /srv")
    expect result.exit_code == 1
    expect result.stderr.starts_with(`can-move: warning: couldn't look at "/u01`)
  })
}

test "a stray name that ends in a delimiter hides nothing" with scenarios {
  with_app(() => {
    write_file("/opt/app\r", "")
    write_file("/opt/app/conf", "home=/opt/app\r\n")
    expect run_command("/opt/app --to /srv").exit_code == 1
  })
}

test "a shell variable's default or alternative value is text to edit" with scenarios {
  (lead, line, rest, offset) = each(
    ("#!/bin/sh\n", `APP_HOME=${APP_HOME-/opt/app}`, `exec "$APP_HOME/bin/server"` + "\n", 30),
    ("", `cd "${1-/opt/app/data}"`, "", 8),
    ("", `LIB=${USE_OWN_LIB+/opt/app/lib}`, "", 18),
    ("", `cc ${LDFLAGS:--L/opt/app/lib} x.c`, "", 16),
    ("", `${!name-/opt/app}`, "", 8),
  )
  with_app(() => {
    (exit_code, found) = finding_lines(survey([("start.sh", "{lead}{line}\n{rest}")], "--json"))
    expect exit_code == 1
    expect found == [
      `{"type":"finding","path":"start.sh","offset":`
        + "{offset}"
        + `,"size":8,"grade":"text","encoding":"narrow","doubtful":false,"excerpt":"`
        + line.replace(`"`, `\"`)
        + `"}`,
    ]
  })
}

test "a shell variable's default is harmless in a log, and a field in a binary file"
    with scenarios {
  (name, contents, exit_code, finding) = each(
    (
      "logs/run.log",
      `ran ${APP_HOME-/opt/app}/bin/server` + "\n",
      0,
      `{"type":"finding","path":"logs/run.log","offset":15,"size":8,"grade":"log",`
        + `"encoding":"narrow","doubtful":false}`,
    ),
    (
      "launcher",
      "\0" + `exec ${APP_HOME-/opt/app}/bin/server` + "\0",
      3,
      `{"type":"finding","path":"launcher","offset":17,"size":8,"grade":"blocked",`
        + `"encoding":"narrow","needs":11,"doubtful":false,`
        + `"excerpt":"exec ${APP_HOME-/opt/app}/bin/server"}`,
    ),
  )
  with_app(() => {
    expect finding_lines(survey([(name, contents)], "--json")) == (exit_code, [finding])
  })
}

test "a neighbor or a tail isn't blamed in a shell variable, nor after another - or +"
    with scenarios {
  line = each(
    `A=${A-/opt/app2}`,
    `B=${B-/opt/app.old/bin}`,
    `C=${C-/mnt/opt/app}`,
    `D=${D-backup/opt/app}`,
    `E=${E:-backup/opt/app}`,
    `A=${@:-backup/opt/app}`,
    `B=${list[0]:-backup/opt/app}`,
    "cp x old-/opt/app/x",
    "cp x /mnt/c++/opt/app/x",
  )
  with_app(() => {
    expect finding_lines(survey([("env.sh", "{line}\n")], "--json")) == (0, [])
  })
}

test "a .jar behind a launch script isn't passed off as searched" with scenarios {
  with_app(() => {
    jar = "#!/bin/sh\nexec java -jar \"$0\"\nPK\u{3}\u{4}\u{14}\0"
    expect finding_lines(survey([("service.jar", jar)], "--json")) == (4, [])
    expect run_command("/data/app --to /srv/ledger").stdout.contains(
      "NOT SEARCHED (1)\n  service.jar: it's a script with a payload, so unpack that and survey it\n"
    )
  })
}

test "a location in a pattern inside a quoted string is text to edit" with scenarios {
  (alias, line, size) =
    each(("/opt/app-1.2", `"^/opt/app-1\\.2/"`, 14), ("/opt/my app", `["/opt/my\\ app/run"]`, 13))
  with_app(() => {
    (exit_code, found) = finding_lines(survey([("rules.json", "{line}\n")], "--json", alias))
    expect exit_code == 1
    expect found is [one] and one.contains("\"offset\":2,\"size\":{size},\"grade\":\"text\"")
  })
}

test "a neighbor in a pattern inside a quoted string isn't blamed" with scenarios {
  rules = `["^/opt/app\\.old/", "^/opt/app\\-old/"]` + "\n"
  with_app(() => {
    expect finding_lines(survey([("rules.json", rules)], "--json")) == (0, [])
  })
}

test "a location that's packed between other strings is unclear" with scenarios {
  with_app(() => {
    result = survey([("server", "\0net/url/opt/appscavenge\0")])
    expect result.exit_code == 4
    expect result.stdout.lines()[4..] == [
      "",
      "UNCLEAR: may be this folder or another path (1)",
      "  server",
      "    byte 8: net/url/opt/appscavenge",
      "",
      "Longest new location: no binary field was found to limit it.",
      "Verdict: unknown, since there is 1 place to check. The rest needs 0 changes.",
    ]
  })
}

test "an unclear place is no change and sets no limit" with scenarios {
  with_app(() => {
    write_file("/data/app/site.db", "\0/data/ledger\0home/opt/appadmin\0")
    result = run_command("/data/app -a /opt/app -a /data/ledger --to /srv/ledger --json")
    expect result.exit_code == 4
    expect result.stdout.lines() is [field, unclear, summary]
      and field.contains(`"offset":1,"size":12,"grade":"binary"`)
      and unclear
        == `{"type":"unclear","path":"site.db","offset":18,"size":8,"excerpt":"home/opt/appadmin"}`
      and summary.contains(`"verdict":"incomplete","longest_new_location":12,`)
  })
}

test "a blocked move still has its unclear places listed" with scenarios {
  with_app(() => {
    result = survey([("server", "\0/opt/app/lib\0/etc/hosts/opt/app/etc\0")])
    expect result.exit_code == 3
    expect result.stdout.lines()[5..] == [
      "BLOCKED: binary fields too small for the new location (1)",
      "  server",
      "    byte 1, room 8, needs 11: /opt/app/lib",
      "",
      "UNCLEAR: may be this folder or another path (1)",
      "  server",
      "    byte 24: /etc/hosts/opt/app/etc",
      "",
      "Longest new location: 8 bytes, set by server at byte 1.",
      "Verdict: it can't move there. The new location is too long for 1 binary field. "
        + "Also, there is 1 place to check.",
    ]
  })
}

test "unclear places come by file, just before what wasn't searched" with scenarios {
  with_app(() => {
    write_file("/opt/app/a", "\0/opt/appDeadlock\0home/opt/appadmin")
    write_file("/opt/app/a.log", "/opt/app\n")
    write_file("/opt/app/b.jar", "PK\u{3}\u{4}/opt/apple")
    write_file("/opt/app/conf", "/opt/app\n")
    expect run_command("/opt/app --to /srv").stdout.lines()[10..] == [
      "    byte 0",
      "",
      "UNCLEAR: may be this folder or another path (3)",
      "  a",
      "    byte 1: /opt/appDeadlock",
      "    byte 22: home/opt/appadmin",
      "  b.jar",
      "    byte 4: /opt/apple",
      "",
      "NOT SEARCHED (1)",
      "  b.jar: it's compressed, so unpack it and survey that",
      "",
      "Longest new location: no binary field was found to limit it.",
      "Verdict: unknown, since not everything was searched and there are 3 places to check. "
        + "The rest needs 1 change.",
    ]
  })
}

test "text has no unclear places" with scenarios {
  notes = "home/opt/appadmin /etc/hosts/opt/app/etc\n"
  with_app(() => {
    expect finding_lines(survey([("notes.txt", notes)], "--json")) == (0, [])
  })
}

test "only a real neighbor's whole path leaves a place unlisted" with scenarios {
  (path, is_unclear) = each(("app2/lib", false), ("app2nd", true), ("app3/lib", true))
  with_app(() => {
    write_file("/opt/app2/file", "")
    write_file("/opt/app/file", "\0/opt/{path}\0")
    result = run_command("/opt/app --to /srv --json")
    expect result.exit_code == if is_unclear { 4 } else { 0 }
    expect spans_of(:unclear, result) == if is_unclear { [(1, 8)] } else { [] }
  })
}

test "a neighbor that's an alias too is unclear like any other" with scenarios {
  with_app(() => {
    write_file("/opt/app2/file", "")
    write_file("/opt/app/file", "\0/mnt/opt/app2\0")
    result = run_command("/opt/app -a /opt/app2 --to /srv --json")
    expect spans_of(:unclear, result) == [(5, 9)]
  })
}

// These overlap in every way. Each real neighbor is paired with the alias that it's beside.
const overlapping_aliases: List<Text> = ["/opt/app", "/opt/app/v1", "/app/opt", "/v1"]

const real_neighbors: List<(Text, Text)> = [
  ("/opt/app", "/opt/app2"),
  ("/opt/app", "/opt/app old"),
  ("/opt/app/v1", "/opt/app/v12"),
]

table Fragment | written: Str {
  home         | "/opt/app"
  version      | "/opt/app/v1"
  opt          | "/opt"
  v1           | "/v1"
  digit        | "2"
  letter       | "x"
  word         | " old"
  zero         | "\0"
}

// A slow model of the unclear places: an old location's bytes, where no finding, earlier place or
// real neighbor accounts for them. Of the fragments, only two go on with a name.
fn unclear_by_byte_search(file: Str, found: [(Int, Int)]) -> List<(Int, Int)> {
  var listed = List<(Int, Int)>()
  for at in 0..file.size {
    for alias in overlapping_aliases.sorted_by(path => -path.size) {
      is_taken = (found + listed).any(((from, size)) => from < at + alias.size and at < from + size)
      is_neighbor = real_neighbors.any(
        ((beside, path)) => beside == alias
          and file[at..].strip_prefix(path) is some(rest)
          and rest.get(0) is not some('2' | 'x')
      )
      if file[at..].starts_with(alias) and not is_taken and not is_neighbor {
        listed.push((at, alias.size))
      }
    }
  }

  listed
}

test "all that a byte search finds in a binary file is a finding, unclear or a real neighbor" (
  fragments: List<Fragment>,
  is_binary: Bool,
) with scenarios {
  text = fragments.map(fragment => fragment.written).join("")
  file = if is_binary { "\0\0{text}" } else { text.replace("\0", "\n") }
  with_app(() => {
    for (_, path) in real_neighbors { write_file("{path}/file", "") }
    write_file("/data/app/file", file)
    result = run_command("/data/app --to /s --json -a {overlapping_aliases.join(" -a ")}")
    unclear = spans_of(:unclear, result)
    found = spans_of(:finding, result)
    expect unclear == if is_binary { unclear_by_byte_search(file, found) } else { [] }
    expect result.exit_code == if not unclear.is_empty() { 4 } else { min(found.size, 1) }
  })
}

test "a survey that can't run says why" with scenarios {
  with_app(() => {
    for (arguments, message) in [
      ("/opt/app --to srv", "--to must start with /: srv"),
      ("/opt/app --to /srv -a /a/../b", "--alias must not have .. in it: /a/../b"),
      ("/ --to /srv", "the folder must not be / itself: /"),
      (
        "/opt/app --to /opt/app/",
        "the folder is already there, so name its old location with --alias",
      ),
      ("/opt/gone --to /srv", `"/opt/gone": no such file or folder`),
    ] {
      expect run_command(arguments)
        == CommandResult { exit_code: 2, stderr: "can-move: {message}\n" }
    }
  })
}

test "a reader that goes away ends the tool with 141" with scenarios {
  with_app(() => {
    process = start_command("/opt/app --to /srv")
    process.close_output()
    expect process.wait_for_exit(1m) == 141
  })
}

fn write_signed_war() {
  core = zip_of([
    deflated("M.class", "\0/opt/app\0/opt/apple"),
    deflated("site.xml", "/opt/app"),
    deflated("run.log", "/opt/app"),
    Item { ..stored("key\n", "secret"), flags: 1 },
    stored("META-INF/SHOP.SF", ""),
  ])
  war = zip_of([deflated("core.jar", core), deflated("web.xml", "/opt/app")], Form {
    comment: "/opt/apple",
  })

  write_file("/opt/app/shop.war", war)
}

test "a member is named in every section, and marked among the findings if it's signed"
    with scenarios {
  with_app(() => {
    write_signed_war()
    expect run_command("/opt/app --to /srv/ledger --open-zips").stdout.lines()[2..] == [
      "Searched 2 files (774 bytes) and 0 links.",
      "Opened 2 zips with 7 members.",
      "",
      "BLOCKED: binary fields too small for the new location (1)",
      "  shop.war!/core.jar!/M.class (signed, so sign it again)",
      "    byte 1, room 8, needs 11: /opt/app",
      "",
      "EASY: text to edit (2)",
      "  shop.war!/core.jar!/site.xml (signed, so sign it again)",
      "    byte 0: /opt/app",
      "  shop.war!/web.xml",
      "    byte 0: /opt/app",
      "",
      "HARMLESS: mentions in logs (1)",
      "  shop.war!/core.jar!/run.log",
      "    byte 0",
      "",
      "UNCLEAR: may be this folder or another path (2)",
      "  shop.war!/core.jar!/M.class",
      "    byte 10: /opt/apple",
      "  shop.war",
      "    byte 754: /opt/apple",
      "",
      "NOT SEARCHED (1)",
      `  shop.war!/core.jar!/key\x0a: it's encrypted`,
      "",
      "Longest new location: 8 bytes, set by shop.war!/core.jar!/M.class at byte 1.",
      "Verdict: it can't move there. The new location is too long for 1 binary field. "
        + "Also, there are 2 places to check.",
    ]
  })
}

test "--json says what a member is inside, and whether that's signed" with scenarios {
  with_app(() => {
    write_signed_war()
    lines = run_command("/opt/app --to /srv/ledger --open-zips --json").stdout
      .lines()
      .map(line => "{line}")
    expect lines[..7].map(line => "{line.cut_text(`,"offset"`).0}") == [
      `{"type":"finding","path":"shop.war!/core.jar!/M.class",`
        + `"inside":["shop.war","core.jar","M.class"],"signed":true`,
      `{"type":"finding","path":"shop.war!/core.jar!/site.xml",`
        + `"inside":["shop.war","core.jar","site.xml"],"signed":true`,
      `{"type":"finding","path":"shop.war!/core.jar!/run.log",`
        + `"inside":["shop.war","core.jar","run.log"],"signed":true`,
      `{"type":"finding","path":"shop.war!/web.xml","inside":["shop.war","web.xml"],"signed":false`,
      `{"type":"unclear","path":"shop.war!/core.jar!/M.class",`
        + `"inside":["shop.war","core.jar","M.class"],"signed":true`,
      `{"type":"unclear","path":"shop.war"`,
      `{"type":"not_searched","path":"shop.war!/core.jar!/key\n",`
        + `"inside":["shop.war","core.jar","key\n"],"signed":true,"reason":"it's encrypted"}`,
    ]
    expect lines[7].ends_with(`"files":2,"links":0,"bytes":774,"zips":2,"members":7}`)
  })
}

test "a jar's settings are text to edit, and are listed once" with scenarios {
  with_app(() => {
    expect work_list(
      survey([("core.jar", each(real_zips.deflated_jar(), real_zips.stored_jar()))], "--open-zips")
    )
      == (
        1,
        [
          "Opened 1 zip with 1 member.",
          "EASY: text to edit (1)",
          "  core.jar!/site.properties",
          "    byte 5: home=/opt/app",
          no_limit,
        ],
      )
    expect spans_of(:finding, run_command("/data/app -a /opt/app --to /s --open-zips --json"))
      == [(5, 8)]
  })
}

test "a jar isn't opened without the option" with scenarios {
  with_app(() => {
    expect work_list(survey([("core.jar", real_zips.deflated_jar())]))
      == (
        4,
        ["NOT SEARCHED (1)", "  core.jar: it's compressed, so unpack it and survey that", no_limit],
      )
  })
}

test "a field in a jar in a war blocks the move" with scenarios {
  with_app(() => {
    expect work_list(survey([("shop.war", real_zips.war())], "--open-zips"))
      == (
        3,
        [
          "Opened 2 zips with 2 members.",
          "BLOCKED: binary fields too small for the new location (1)",
          "  shop.war!/lib/core.jar!/M.class",
          "    byte 2, room 8, needs 11: /opt/app/conf",
          "Longest new location: 8 bytes, set by shop.war!/lib/core.jar!/M.class at byte 2.",
        ],
      )
    expect run_command("/data/app -a /opt/app --to /srv/ledger --open-zips --json").stdout
      .contains(`"inside":["shop.war","lib/core.jar","M.class"]`)
  })
}

test "a jar behind a launch script can be free to move" with scenarios {
  with_app(() => {
    expect work_list(survey([("service.jar", real_zips.launched_jar())], "--open-zips"))
      == (
        0,
        [
          "Opened 1 zip with 2 members.",
          "HARMLESS: mentions in logs (1)",
          "  service.jar!/run.log",
          "    byte 4",
          no_limit,
        ],
      )
  })
}

test "a wrong checksum leaves just its own member unsearched" with scenarios {
  with_app(() => {
    expect work_list(survey([("core.jar", real_zips.jar_with_wrong_checksum())], "--open-zips"))
      == (
        4,
        [
          "Opened 1 zip with 2 members.",
          "EASY: text to edit (1)",
          "  core.jar!/b.txt",
          "    byte 5: home=/opt/app",
          "NOT SEARCHED (1)",
          "  core.jar!/a.txt: its checksum is wrong",
          no_limit,
        ],
      )
  })
}

test "a location in a jar's comment is a binary field" with scenarios {
  with_app(() => {
    expect work_list(survey([("core.jar", real_zips.jar_with_comment())], "--open-zips"))
      == (
        3,
        [
          "Opened 1 zip with 1 member.",
          "BLOCKED: binary fields too small for the new location (1)",
          "  core.jar",
          "    byte 191, room 8, needs 11: built in /opt/app",
          "Longest new location: 8 bytes, set by core.jar at byte 191.",
        ],
      )
  })
}

test "the fifth zip down isn't searched" with scenarios {
  with_app(() => {
    expect work_list(survey([("1.zip", real_zips.five_deep())], "--open-zips"))
      == (
        4,
        [
          "Opened 4 zips with 4 members.",
          "NOT SEARCHED (1)",
          "  1.zip!/2.zip!/3.zip!/4.zip!/5.zip: it's a zip inside four others",
          no_limit,
        ],
      )
  })
}

test "the option is answered even if there's no zip" with scenarios {
  with_app(() => {
    expect work_list(survey([("a", "PK")], "--open-zips"))
      == (0, ["Opened 0 zips with 0 members.", no_limit])
  })
}

test "a zip behind a program is not searched with the option, and passes without it"
    with scenarios {
  with_app(() => {
    expect work_list(survey([("tool", real_zips.zip_behind_program())], "--open-zips"))
      == (
        4,
        [
          "Opened 0 zips with 0 members.",
          "NOT SEARCHED (1)",
          "  tool: it's a zip that can't be opened",
          no_limit,
        ],
      )
    expect work_list(survey([("tool", real_zips.zip_behind_program())])) == (0, [no_limit])
  })
}

const wrapped_class_path = "Manifest-Version: 1.0\r\n"
  + "Class-Path: /usr/share/java/commons-io.jar /usr/share/java/guava.jar /op\r\n"
  + " t/app/lib/dep.jar\r\nX: 14\r\n"

test "a location that wraps in a jar's manifest is text to edit" with scenarios {
  with_app(() => {
    expect work_list(
      survey(
        [("app.jar", zip_of([stored("META-INF/MANIFEST.MF", wrapped_class_path)]))],
        "--open-zips",
      )
    )
      == (
        1,
        [
          "Opened 1 zip with 1 member.",
          "EASY: text to edit (1)",
          "  app.jar!/META-INF/MANIFEST.MF",
          "    byte 92: sr/share/java/guava.jar /opt/app/lib/dep.jar",
          no_limit,
        ],
      )
    expect spans_of(:finding, run_command("/data/app -a /opt/app --to /s --open-zips --json"))
      == [(92, 11)]
  })
}

test "a neighbor or a tail isn't blamed where a manifest wraps" with scenarios {
  manifest = "Class-Path: /opt/app\r\n 2/lib/a.jar /mnt\r\n /opt/app/lib/b.jar\r\n"
  with_app(() => {
    expect finding_lines(survey([("META-INF/MANIFEST.MF", manifest)], "--json")) == (0, [])
  })
}

test "a finding in a manifest has its stored bytes, and is judged on the joined text"
    with scenarios {
  (name, manifest, alias, finding) = each(
    (
      "manifest.mf",
      "Class-Path: file:/o\r pt/my%2\n 0app/lib/a.jar\n",
      "/opt/my app",
      `"offset":17,"size":17,"grade":"text","encoding":"narrow","escape":"percent",`
        + `"doubtful":false,"excerpt":"Class-Path: file:/opt/my%20app/lib/a.jar"}`,
    ),
    (
      "META-INF/MANIFEST.MF",
      "Class-Path: /opt/app\r\n  2.jar\r\n",
      "/opt/app",
      `"offset":12,"size":8,"grade":"text","encoding":"narrow",`
        + `"doubtful":true,"excerpt":"Class-Path: /opt/app 2.jar"}`,
    ),
    (
      "META-INF/MANIFEST.MF",
      "Class-Path: \r\n /opt/app\r\n /lib/a.jar\r\n",
      "/opt/app",
      `"offset":15,"size":8,"grade":"text","encoding":"narrow",`
        + `"doubtful":false,"excerpt":"Class-Path: /opt/app/lib/a.jar"}`,
    ),
  )
  with_app(() => {
    expect finding_lines(survey([(name, manifest)], "--json", alias))
      == (1, [`{"type":"finding","path":"` + "{name}\",{finding}"])
  })
}

test "the lines of a file with another name aren't joined" with scenarios {
  with_app(() => {
    expect work_list(survey([("notes.txt", wrapped_class_path)], "--open-zips"))
      == (0, ["Opened 0 zips with 0 members.", no_limit])
  })
}

test "a mention at any depth under a harmless folder is no change" with scenarios {
  with_app(() => {
    write_file("/data/app/var/reports/2026/03.txt", old_output)
    expect survey(options: "--harmless var/reports") == CommandResult {
      exit_code: 0,
      stdout: """
        Old location: /data/app
        Old location: /opt/app
        New location: /srv/ledger (11 bytes)
        Taken as harmless: var/reports
        Searched 1 file (23 bytes) and 0 links.

        HARMLESS: mentions in logs (1)
          var/reports/2026/03.txt
            byte 4

        Longest new location: no binary field was found to limit it.
        Verdict: it can move as it is.

        """,
    }
  })
}

test "a harmless path is printed once in its plain form, and matches whole names" with scenarios {
  with_app(() => {
    for folder in ["var/reports", "var/reports2", "etc/var/reports"] {
      write_file("/data/app/{folder}/a.txt", old_output)
    }

    result = survey(options: "--harmless ./var//reports/ --harmless var/reports")
    expect result.exit_code == 1
    expect result.stdout.lines()[3..] == [
      "Taken as harmless: var/reports",
      "Searched 3 files (69 bytes) and 0 links.",
      "",
      "EASY: text to edit (2)",
      "  etc/var/reports/a.txt",
      "    byte 4: ran /opt/app/bin/close",
      "  var/reports2/a.txt",
      "    byte 4: ran /opt/app/bin/close",
      "",
      "HARMLESS: mentions in logs (1)",
      "  var/reports/a.txt",
      "    byte 4",
      "",
      no_limit,
      "Verdict: it can move after 2 changes.",
    ]
  })
}

test "harmless paths may be files and may overlap, and are listed in the order given"
    with scenarios {
  with_app(() => {
    write_file("/data/app/.bash_history", "cd /opt/app\n")
    write_file("/data/app/logs/audit.csv", "1,/opt/app/a\n2,x,/opt/app/b\n")
    options = "--harmless logs/audit.csv --harmless .bash_history --harmless logs"
    result = survey(options: "{options} --json")
    as_log = `"size":8,"grade":"log","encoding":"narrow","doubtful":false}`
    expect result.exit_code == 0
    expect result.stdout.lines() == [
      `{"type":"finding","path":".bash_history","offset":3,` + as_log,
      `{"type":"finding","path":"logs/audit.csv","offset":2,` + as_log,
      `{"type":"finding","path":"logs/audit.csv","offset":17,` + as_log,
      `{"type":"summary","verdict":"free","old_locations":["/data/app","/opt/app"],`
        + `"new_location":"/srv/ledger","harmless":["logs/audit.csv",".bash_history","logs"],`
        + `"files":2,"links":0,"bytes":40}`,
    ]
    expect survey(options: options).stdout.lines()[3..6] == [
      "Taken as harmless: logs/audit.csv",
      "Taken as harmless: .bash_history",
      "Taken as harmless: logs",
    ]
  })
}

test "a script under a harmless path is still text to edit" with scenarios {
  with_app(() => {
    write_file("/data/app/var/rerun", "#!/bin/sh\nexec /opt/app/bin/close\n")
    write_file("/data/app/var/a.txt", old_output)
    result = survey(options: "--harmless var")
    expect result.exit_code == 1
    expect result.stdout.lines()[6..] == [
      "EASY: text to edit (1)",
      "  var/rerun",
      "    byte 15: exec /opt/app/bin/close",
      "",
      "HARMLESS: mentions in logs (1)",
      "  var/a.txt",
      "    byte 4",
      "",
      no_limit,
      "Verdict: it can move after 1 change.",
    ]
  })
}

test "a zip under a harmless path is harmless only once it's opened" with scenarios {
  with_app(() => {
    zip = zip_of([deflated("03.txt", old_output)])
    searched = "Searched 1 file ({zip.size} bytes) and 0 links."
    expect work_list(survey([("var/2025.zip", zip)], "--harmless var --open-zips"))
      == (
        0,
        [
          searched,
          "Opened 1 zip with 1 member.",
          "HARMLESS: mentions in logs (1)",
          "  var/2025.zip!/03.txt",
          "    byte 4",
          no_limit,
        ],
      )
    expect work_list(survey([("var/2025.zip", zip)], "--harmless var"))
      == (
        4,
        [
          searched,
          "NOT SEARCHED (1)",
          "  var/2025.zip: it's compressed, so unpack it and survey that",
          no_limit,
        ],
      )
  })
}

test "a harmless path that the walk wouldn't come to is refused" with scenarios {
  with_app(() => {
    for file in ["var/reports/a.txt", "etc/site.conf", "locked/a"] {
      write_file("/data/app/{file}", old_output)
    }

    write_file("/data/app/a.zip", zip_of([deflated("a", old_output)]))
    make_links([("/data/app/var/latest", "reports"), ("/data/app/dangling", "gone")])
    deny_access("/data/app/locked")

    refusals: List<(Text, List<Text>)> = [
      ("must not be empty", [""]),
      ("must be relative to the surveyed folder", ["/data/app/var", "/var", "/"]),
      ("must not have .. in it", ["var/../etc", "..", "../app/var", "var/reports/.."]),
      ("must not be the surveyed folder itself", [".", ".//./"]),
      ("must exist in the surveyed folder", ["var/report", "Var", "etc/site.conf/a", "a.zip!/a"]),
      (
        "must not be a link, or pass through one",
        ["var/latest", "var/latest/", "var/latest/.", "var/latest/a.txt", "dangling", "dangling/a"],
      ),
      ("couldn't be looked up (access is denied)", ["locked/a"]),
    ]
    for (problem, paths) in refusals {
      for path in paths {
        expect survey(options: "--open-zips --harmless etc --harmless '{path}'")
          == CommandResult { exit_code: 2, stderr: "can-move: --harmless {problem}: {path}\n" }
      }
    }
  })
}

test "a relative link is judged from where the new location really is" with scenarios {
  (link, folder) = each(("/srv/big", "/mnt/disk"), ("/srv/big/app", "/mnt/disk/app"))
  parent = if link == "/srv/big" { "/srv" } else { "/srv/big" }
  with_app(() => {
    make_links(
      [("/srv/old/app/jre", "../../java"), (link, folder)],
      ["/srv/old/app", parent, folder],
    )
    result = run_command("/srv/old/app --to /srv/big/app")
    expect result.exit_code == 1
    expect result.stdout.lines()[1..6] == [
      "New location: /srv/big/app (12 bytes)",
      "Searched 0 files (0 bytes) and 1 link.",
      "",
      "EASY: relative links that lead out of the folder, and would break (1)",
      "  jre",
    ]
    expect run_command("/srv/old/app --to /srv/new/app").exit_code == 0
  })
}

// Returns relative targets that climb by up to three folders, and then go down by up to three.
fn relative_targets() -> List<Text> {
  var targets: List<Text> = [".", "..", "../..", "../../.."], last = copy targets
  for _ in 0..3 {
    last = last.flat_map(start => ["srv", "big", "app"].map(name => "{start}/{name}"))
    targets.extend(last)
  }

  targets
}

test "however the way is spelled, a link is listed just if it is as written or for the real path"
    with scenarios {
  // The ways to /srv/big/app. Each has the links on it, the folder that exists, and the real path.
  ways: List<(List<(Text, Text)>, Text, Text)> = [
    ([("/srv/big", "/mnt/disk")], "/mnt/disk", "/mnt/disk/app"),
    ([("/srv/big", "../mnt")], "/mnt/app", "/mnt/app"),
    ([("/srv/big", "old/x")], "/srv/old/x", "/srv/old/x/app"),
    ([("/srv/big", "/")], "/mnt", "/app"),
    ([("/srv/big", "other"), ("/srv/other", "/mnt/disk")], "/mnt/disk", "/mnt/disk/app"),
    ([("/srv/big", "/mnt"), ("/mnt/app", "/srv/disk/new")], "/srv/disk/new", "/srv/disk/new"),
    // What can't be reached is taken as written.
    ([("/srv/big", "/gone")], "/mnt", "/srv/big/app"),
    ([("/srv/big", "big")], "/mnt", "/srv/big/app"),
    ([("/srv/big", "/mnt"), ("/mnt/app", "/gone")], "/mnt", "/mnt/app"),
  ]

  (links, folder, real) = ways[each(0..ways.size)]
  arguments = "/srv/old/app --json --alias {each("/u01", "/srv/big/app")} --to"
  with_app(() => {
    var inside: List<(Text, Text)> = [("/srv/old/app/absolute", "/srv/big/app/lib")]
    for at, target in relative_targets() { inside.push(("/srv/old/app/{at}", target)) }
    make_links(inside, ["/srv/old/app", "/mnt", folder])
    as_written = paths_found(run_command("{arguments} /srv/big/app"))

    make_links(links)
    var for_real_path = paths_found(run_command("{arguments} {real}"))
    for_real_path.retain(path => path != "absolute")
    expect paths_found(run_command("{arguments} /srv/big/app")) == as_written.union(for_real_path)
  })
}

test "a location that ends at an @ is doubtful text to edit" with scenarios {
  with_app(() => {
    expect in_short(
      survey(
        [
          ("setup.sh", "sed -i 's@^HOME=.*@HOME=/opt/app@' conf\n"),
          ("requirements.txt", "-e git+file:///opt/app@v1.2#egg=app\n"),
        ],
        "--json",
      )
    ) == (1, ["text requirements.txt 14+8 doubtful", "text setup.sh 24+8 doubtful"])
  })
}

test "a location that ends at an @ is a doubtful field, and isn't unclear" with scenarios {
  with_app(() => {
    expect in_short(survey([("tool", "\0/opt/app@v1\0")], "--json"))
      == (3, ["blocked tool 1+8 doubtful"])
  })
}

test "a real neighbor with an @ isn't blamed, and hides nothing else" with scenarios {
  with_app(() => {
    write_file("/opt/app@tmp/a", "")
    expect in_short(survey([("f", "x=/opt/app@tmp/a\ny=/opt/app@v1\n")], "--json"))
      == (1, ["text f 19+8 doubtful"])
  })
}

test "whatever follows its @, a real neighbor isn't blamed, and sed's s@…@…@ is still sure"
    with scenarios {
  neighbor = "/opt/app@{each("", "tmp", "2", "é", "_", "@", "/x", " (2)")}"
  with_app(() => {
    files: List<(Str, [u8])> = [("a", "x={neighbor}/a\n"), ("b", "s@/opt/app@/y@\n")]
    expect in_short(survey(files, "--json")) == (1, ["text a 2+8 doubtful", "text b 2+8"])
    write_file("{neighbor}/a", "")
    expect in_short(survey(files, "--json")) == (1, ["text b 2+8"])
  })
}

test "a location after an option that follows a slash is doubtful" with scenarios {
  with_app(() => {
    expect in_short(survey([("build.sh", `sed 's/@LDFLAGS@/-L\/opt\/app\/lib/'` + "\n")], "--json"))
      == (1, ["text build.sh 19+10 doubtful"])
  })
}

test "a location after an option is found in a patch, and after a byte-order mark" with scenarios {
  with_app(() => {
    expect in_short(
      survey(
        [
          ("fix.patch", "--L/opt/app/old\n+-L/opt/app/lib\n"),
          ("flags.rsp", "\u{feff}-I/opt/app/include\n"),
        ],
        "--json",
      )
    ) == (1, ["text fix.patch 3+8", "text fix.patch 19+8", "text flags.rsp 5+8"])
  })
}

test "what only looks like an option, or a compressed file, isn't listed" with scenarios {
  with_app(() => {
    expect in_short(
      survey(
        [
          ("tails.txt", "old-L/opt/app /mnt/x-L/opt/app /mnt/opt/app@v1\n"),
          ("neighbors.txt", "/opt/app2@v1 +-L/opt/app-old/lib\n"),
          ("sum.txt", "x^2 + 1\n"),
          ("example.com.br", "www IN A 192.0.2.1\n"),
        ],
        "--json",
      )
    ) == (0, [])
    expect run_command("/data/app --to /srv/ledger").stdout.contains("Searched 4 files")
  })
}

test "zlib at levels 2 to 5, a split zip, Brotli and lzma aren't passed off as searched"
    with scenarios {
  zlib = "785e0228233f3715205b7d00017020000000000044607f1005507e41094000010420180e0400000000022030"
    + "3f082c7d00017020000000000044607f1005506241014000010420180e04000000000220303f082c7d000170"
    + "20000000000044607f1005504a624922174000291b7029282800060070650769"
  split = "504b0708504b0304140000000800000021284b165148490000001100000009000000736974652e636f6e6602"
    + "28233f3715205b7d00017020000000000044607f1005507e41094000010420180e04000000000220303f082c"
    + "7d00017020000000000044607f100550624101174000291b71010600504b0102140014000000080000002128"
    + "4b1651484900000011000000090000000000000000000000000004000000736974652e636f6e66504b050600"
    + "0000000100010037000000740000000000"

  // This is from `xz --format=lzma --lzma1=dict=64k`.
  lzma =
    "5d00000100ffffffffffffffff00341bc9f2e8989a928700c4169ef150f8b4645e24c452b7cc94971ffffffade0000"
  (name, hex) = each(
    ("object", zlib),
    ("a.zip", split),
    ("site.js.br", "50001068656c6c6f0a03"),
    ("site.conf.lzma", lzma),
  )
  with_app(() => {
    result = survey([("{name}", codec.from_hex(hex) else panic("it's hex"))])
    expect result.exit_code == 4
    expect result.stdout.contains(
      "NOT SEARCHED (1)\n  {name}: it's compressed, so unpack it and survey that\n"
    )
  })
}

type LeftBehind = nothing | empty_folder | file | link

fn rename_meanwhile(from: Str, left_behind: LeftBehind) {
  (path, renamed) = (system.any_path(from), system.any_path("{from}.new"))
  io.rename(path, renamed)
  match left_behind {
    :nothing => {}
    :empty_folder => io.make_folders(path)
    :file => io.save(path, "")
    :link => file_details.make_symlink("elsewhere", path)
  }
}

test "whenever a folder is renamed, what it holds is found or it's listed as not searched"
    with scenarios {
  (folder, left_behind) = (each("conf", "conf/site"), each(LeftBehind.all))
  operation = each(1..=90)
  with_app(() => {
    for name in ["a", "conf/a", "z"] { write_file("/data/app/{name}", "") }
    write_file("/data/app/conf/site/home", "/opt/app\n")
    ((_, listed), renamed) = sim.pause_at_file_operation(
      operation,
      1m,
      () => in_short(survey([], "--json")),
      _ => rename_meanwhile("/data/app/{folder}", left_behind),
    )

    if operation == 90 { expect renamed is none }  // So no operation was left out.
    gaps = listed.filter(line => line.starts_with("not_searched"))
    expect gaps == ["not_searched {folder}"]
      or (gaps == [] and listed.any(line => line.ends_with("/home 0+8")))
  })
}

test "folders that have gone are listed in their turn, just as files are" with scenarios {
  is_folder = each(false, true)
  names = ["c/d", "c/f", "c.d", "e"]
  with_app(() => {
    for name in ["a.jar", "c/e.jar", "d.jar"] { write_file("/data/app/{name}", "PK\u{3}\u{4}") }
    for name in names {
      write_file("/data/app/{name}{if is_folder { "/x" } else { "" }}", "")
    }

    write_file("/data/app/c/big", "")
    scenarios.main_host().edit_disk((edit disk) => { _ = disk.stall("/data/app/c/big") })
    process = start_command("/data/app --to /srv")
    _ = tasks.sleep(1s)
    for name in names { io.remove_tree(system.any_path("/data/app/{name}")) }
    scenarios.main_host().edit_disk((edit disk) => { _ = disk.stall(none) })
    expect process.wait_for_exit(1m) == 4
    (gone, compressed) = ("no such file or folder", "it's compressed, so unpack it and survey that")
    expect process.stdout().lines().filter(line => line.starts_with("  ")) == [
      "  a.jar: {compressed}",
      "  c/d: {gone}",
      "  c/e.jar: {compressed}",
      "  c/f: {gone}",
      "  c.d: {gone}",
      "  d.jar: {compressed}",
      "  e: {gone}",
    ]
  })
}

test "wide text is measured in bytes" with scenarios {
  with_app(() => {
    result = survey([("site.ini", encode("dir=/opt/app\r\n", :utf16le))], "--json")
    expect result.exit_code == 1
    expect result.stdout.lines() is [finding, _]
      and finding.contains(`"site.ini","offset":8,"size":16,"grade":"text","encoding":"utf16le"`)
  })
}

test "a second location in one binary string is a doubtful field, and isn't unclear"
    with scenarios {
  with_app(() => {
    write_file("/data/app/mod.pyc", "\0/opt/app/includezF/opt/app/lib\0")
    result = run_command("/data/app --alias /opt/app --to /srv/new")
    expect result.exit_code == 1
    expect result.stdout.lines()[5..] == [
      "HARD: binary fields to patch without changing their size (2)",
      "  mod.pyc",
      "    byte 1, room 8, needs 8: /opt/app/includezF/opt/app/lib",
      "    byte 19, room 8, needs 8, doubtful: /opt/app/includezF/opt/app/lib",
      "",
      "Longest new location: 8 bytes, set by mod.pyc at byte 1.",
      "Verdict: it can move after 2 changes.",
    ]
  })
}

test "a percent-encoded field needs room for the new location's escapes" with scenarios {
  with_app(() => {
    write_file("/data/app/tool", "\0%2Fopt%2Fapp\0\0\0\0")
    result = run_command("/data/app --alias /opt/app --to /a/b/cd")
    expect result.exit_code == 3
    expect result.stdout.lines()[5..10] == [
      "BLOCKED: binary fields too small for the new location (1)",
      "  tool",
      "    byte 1, percent-encoded, room 12, needs 13: %2Fopt%2Fapp",
      "",
      "Longest new location: 6 bytes, set by tool at byte 1.",
    ]
  })
}

test "a PDF that's all text has binary fields" with scenarios {
  with_app(() => {
    expect in_short(survey([("manual.pdf", "%PDF-1.1\n(/opt/app)\n")], "--json"))
      == (3, ["blocked manual.pdf 10+8"])
  })
}

test "a log's mention is harmless, and a compressed log isn't listed" with scenarios {
  with_app(() => {
    expect in_short(
      survey(
        [
          ("logs/server.out", old_output),
          ("app.log.1.bz2", "BZh91AY&SY\0"),
          ("app.log.br", "P\0\u{10}hello\n\u{3}"),
        ],
        "--json",
      )
    ) == (0, ["log logs/server.out 4+8"])
  })
}

test "text with the name of a log in Brotli is text to edit" with scenarios {
  with_app(() => {
    expect in_short(survey([("example.log.br", "home=/opt/app\n")], "--json"))
      == (1, ["text example.log.br 5+8"])
  })
}

test "an alias that equals the new location isn't looked for" with scenarios {
  with_app(() => {
    result = survey([("site.conf", "home=/srv/ledger/data\n")], "--alias /srv/ledger")
    expect result.exit_code == 0
    expect result.stdout.lines()[4..] == ["", no_limit, "Verdict: it can move as it is."]
  })
}

test "a relative new location is refused, with the path that was given" with scenarios {
  with_app(() => {
    write_file("/data/app/site.conf", "home=/opt/app\n")
    expect run_command("/data/app --alias /opt/app --to srv/ledger")
      == CommandResult { exit_code: 2, stderr: "can-move: --to must start with /: srv/ledger\n" }
  })
}
