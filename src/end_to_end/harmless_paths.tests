// Old output that's marked with --harmless.
import server/scenarios { CommandResult, write_file }
import /src/main { with_app }
import /src/zip_samples { deflated, zip_of }
import ./surveys { deny_access, make_links, no_limit, old_output, survey, work_list }

test "a mention at any depth under a harmless folder is no change" with scenarios {
  with_app(() => {
    write_file("/data/app/var/reports/2026/03.txt", old_output)
    expect survey(options: "--harmless var/reports") == CommandResult {
      exit_code: 0,
      stdout: """
        Old location: /data/app
        Old location: /opt/app
        New location: /srv/ledger (11 bytes)
        Taken as harmless: var/reports
        Searched 1 file (23 bytes) and 0 links.

        HARMLESS: mentions in logs (1)
          var/reports/2026/03.txt
            byte 4

        Longest new location: no binary field was found to limit it.
        Verdict: it can move as it is.

        """,
    }
  })
}

test "a harmless path is printed once in its plain form, and matches whole names" with scenarios {
  with_app(() => {
    for folder in ["var/reports", "var/reports2", "etc/var/reports"] {
      write_file("/data/app/{folder}/a.txt", old_output)
    }

    result = survey(options: "--harmless ./var//reports/ --harmless var/reports")
    expect result.exit_code == 1
    expect result.stdout.lines()[3..] == [
      "Taken as harmless: var/reports",
      "Searched 3 files (69 bytes) and 0 links.",
      "",
      "EASY: text to edit (2)",
      "  etc/var/reports/a.txt",
      "    byte 4: ran /opt/app/bin/close",
      "  var/reports2/a.txt",
      "    byte 4: ran /opt/app/bin/close",
      "",
      "HARMLESS: mentions in logs (1)",
      "  var/reports/a.txt",
      "    byte 4",
      "",
      no_limit,
      "Verdict: it can move after 2 changes.",
    ]
  })
}

test "harmless paths may be files and may overlap, and are listed in the order given"
    with scenarios {
  with_app(() => {
    write_file("/data/app/.bash_history", "cd /opt/app\n")
    write_file("/data/app/logs/audit.csv", "1,/opt/app/a\n2,x,/opt/app/b\n")
    options = "--harmless logs/audit.csv --harmless .bash_history --harmless logs"
    result = survey(options: "{options} --json")
    as_log = `"size":8,"grade":"log","encoding":"narrow","doubtful":false}`
    expect result.exit_code == 0
    expect result.stdout.lines() == [
      `{"type":"finding","path":".bash_history","offset":3,` + as_log,
      `{"type":"finding","path":"logs/audit.csv","offset":2,` + as_log,
      `{"type":"finding","path":"logs/audit.csv","offset":17,` + as_log,
      `{"type":"summary","verdict":"free","old_locations":["/data/app","/opt/app"],`
        + `"new_location":"/srv/ledger","harmless":["logs/audit.csv",".bash_history","logs"],`
        + `"files":2,"links":0,"bytes":40}`,
    ]
    expect survey(options: options).stdout.lines()[3..6] == [
      "Taken as harmless: logs/audit.csv",
      "Taken as harmless: .bash_history",
      "Taken as harmless: logs",
    ]
  })
}

test "a script under a harmless path is still text to edit" with scenarios {
  with_app(() => {
    write_file("/data/app/var/rerun", "#!/bin/sh\nexec /opt/app/bin/close\n")
    write_file("/data/app/var/a.txt", old_output)
    result = survey(options: "--harmless var")
    expect result.exit_code == 1
    expect result.stdout.lines()[6..] == [
      "EASY: text to edit (1)",
      "  var/rerun",
      "    byte 15: exec /opt/app/bin/close",
      "",
      "HARMLESS: mentions in logs (1)",
      "  var/a.txt",
      "    byte 4",
      "",
      no_limit,
      "Verdict: it can move after 1 change.",
    ]
  })
}

test "a zip under a harmless path is harmless only once it's opened" with scenarios {
  with_app(() => {
    zip = zip_of([deflated("03.txt", old_output)])
    searched = "Searched 1 file ({zip.size} bytes) and 0 links."
    expect work_list(survey([("var/2025.zip", zip)], "--harmless var --open-zips"))
      == (
        0,
        [
          searched,
          "Opened 1 zip with 1 member.",
          "HARMLESS: mentions in logs (1)",
          "  var/2025.zip!/03.txt",
          "    byte 4",
          no_limit,
        ],
      )
    expect work_list(survey([("var/2025.zip", zip)], "--harmless var"))
      == (
        4,
        [
          searched,
          "NOT SEARCHED (1)",
          "  var/2025.zip: it's compressed, so unpack it and survey that",
          no_limit,
        ],
      )
  })
}

test "a harmless path that the walk wouldn't come to is refused" with scenarios {
  with_app(() => {
    for file in ["var/reports/a.txt", "etc/site.conf", "locked/a"] {
      write_file("/data/app/{file}", old_output)
    }

    write_file("/data/app/a.zip", zip_of([deflated("a", old_output)]))
    make_links([("/data/app/var/latest", "reports"), ("/data/app/dangling", "gone")])
    deny_access("/data/app/locked")

    refusals: List<(Text, List<Text>)> = [
      ("must not be empty", [""]),
      ("must be relative to the surveyed folder", ["/data/app/var", "/var", "/"]),
      ("must not have .. in it", ["var/../etc", "..", "../app/var", "var/reports/.."]),
      ("must not be the surveyed folder itself", [".", ".//./"]),
      ("must exist in the surveyed folder", ["var/report", "Var", "etc/site.conf/a", "a.zip!/a"]),
      (
        "must not be a link, or pass through one",
        ["var/latest", "var/latest/", "var/latest/.", "var/latest/a.txt", "dangling", "dangling/a"],
      ),
      ("couldn't be looked up (access is denied)", ["locked/a"]),
    ]
    for (problem, paths) in refusals {
      for path in paths {
        expect survey(options: "--open-zips --harmless etc --harmless '{path}'")
          == CommandResult { exit_code: 2, stderr: "can-move: --harmless {problem}: {path}\n" }
      }
    }
  })
}
