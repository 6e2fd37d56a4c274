// The work list and --json.
import server/scenarios { CommandResult, run_command, write_file }
import /src/main { with_app }
import /src/samples { encode }
import ./surveys { make_links, survey }

test "the work list has the hardest changes first" with scenarios {
  with_app(() => {
    write_file("/opt/app/a.json", `{"home": "\/opt\/app"}`)
    write_file("/opt/app/app.log", "/opt/app\n".repeat(7))
    write_file("/opt/app/run", "#!/bin/sh\ncp -r /opt/app backup\n")
    write_file("/opt/app/server", "\0/opt/app/lib:/u01/lib\0\0\0\0\0\0\0\0")
    expect run_command("/opt/app --alias /u01/ --to /srv/new") == CommandResult {
      exit_code: 3,
      stdout: """
        Old location: /opt/app
        Old location: /u01
        New location: /srv/new (8 bytes)
        Searched 5 files (157 bytes) and 0 links.

        BLOCKED: binary fields too small for the new location (1)
          server
            byte 14, room 4, needs 8: /opt/app/lib:/u01/lib

        HARD: binary fields to patch without changing their size (1)
          server
            byte 1, room 8, needs 8: /opt/app/lib:/u01/lib

        EASY: text to edit (2)
          a.json
            byte 10, backslash-escaped: \{"home": "\\/opt\\/app"}
          run
            byte 16, doubtful: cp -r /opt/app backup

        HARMLESS: mentions in logs (7)
          app.log
            byte 0, 9, 18, 27, 36 and 2 more

        Longest new location: 4 bytes, set by server at byte 14.
        Verdict: it can't move there. The new location is too long for 1 binary field.

        """,
    }
  })
}

test "links and wide text have their places in the work list" with scenarios {
  with_app(() => {
    write_file("/opt/app/a.ini", encode("dir=/opt/app\n", :utf16be))
    write_file("/opt/app/a.log", "/opt/app\n")
    make_links([("/opt/app/current", "/opt/app/bin"), ("/opt/app/java", "../java")])
    expect run_command("/opt/app --to /srv/new").stdout.lines()[3..] == [
      "",
      "EASY: text to edit (1)",
      "  a.ini",
      "    byte 8, UTF-16BE: dir=/opt/app",
      "",
      "EASY: relative links that lead out of the folder, and would break (1)",
      "  java",
      "    byte 0: ../java",
      "",
      "EASY: links to point at the new location (1)",
      "  current",
      "    byte 0: /opt/app/bin",
      "",
      "HARMLESS: mentions in logs (1)",
      "  a.log",
      "    byte 0",
      "",
      "Longest new location: no binary field was found to limit it.",
      "Verdict: it can move after 3 changes.",
    ]
  })
}

test "--json has a line for each finding and gap, and a summary" with scenarios {
  with_app(() => {
    write_file("/opt/app/a.dll", encode("\0%2Fopt%2Fapp\0", :utf16le))
    write_file("/opt/app/a.jar", "PK\u{3}\u{4}")
    write_file("/opt/app/a.log", "/opt/app is up\n")
    result = run_command("/opt/app --to /srv --json")
    expect result.exit_code == 4
    expect result.stdout.lines() == [
      `{"type":"finding","path":"a.dll","offset":2,"size":24,"grade":"binary","encoding":"utf16le",`
        + `"escape":"percent","needs":12,"doubtful":false,"excerpt":"%2Fopt%2Fapp"}`,
      `{"type":"finding","path":"a.log","offset":0,"size":8,"grade":"log","encoding":"narrow",`
        + `"doubtful":true}`,
      `{"type":"not_searched","path":"a.jar",`
        + `"reason":"it's compressed, so unpack it and survey that"}`,
      `{"type":"summary","verdict":"incomplete","longest_new_location":6,`
        + `"old_locations":["/opt/app"],"new_location":"/srv","files":4,"links":0,"bytes":57}`,
    ]
  })
}

test "wide text is measured in bytes" with scenarios {
  with_app(() => {
    result = survey([("site.ini", encode("dir=/opt/app\r\n", :utf16le))], "--json")
    expect result.exit_code == 1
    expect result.stdout.lines() is [finding, _]
      and finding.contains(`"site.ini","offset":8,"size":16,"grade":"text","encoding":"utf16le"`)
  })
}
