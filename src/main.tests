// These tests run the real main on a simulated machine. Here are those of the command line and the
// exit codes. The rest are in end_to_end/, by subject.
import server/scenarios { CommandResult, run_command, start_command, write_file }
import ./end_to_end/surveys { no_limit, survey }

pub fn with_app(scene: fn()) {
  scenarios.run(main, autostart: false, files: [("/opt/app/README", "/opt/app2\n")], scene)
}

test "each verdict has its exit code" with scenarios {
  with_app(() => {
    for (contents, code, verdict) in [
      ("", 0, "it can move as it is."),
      ("/opt/app\0", 1, "it can move after 1 change."),
      ("PK\u{3}\u{4}", 4, "unknown, since not everything was searched. The rest needs 0 changes."),
    ] {
      write_file("/opt/app/file", contents)
      result = run_command("/opt/app --to /srv/new")
      expect result.exit_code == code
      expect result.stdout.ends_with("Verdict: {verdict}\n")
    }
  })
}

test "a survey that can't run says why" with scenarios {
  with_app(() => {
    for (arguments, message) in [
      ("/opt/app --to srv", "--to must start with /: srv"),
      ("/opt/app --to /srv -a /a/../b", "--alias must not have .. in it: /a/../b"),
      ("/ --to /srv", "the folder must not be / itself: /"),
      (
        "/opt/app --to /opt/app/",
        "the folder is already there, so name its old location with --alias",
      ),
      ("/opt/gone --to /srv", `"/opt/gone": no such file or folder`),
    ] {
      expect run_command(arguments)
        == CommandResult { exit_code: 2, stderr: "can-move: {message}\n" }
    }
  })
}

test "a relative new location is refused, with the path that was given" with scenarios {
  with_app(() => {
    write_file("/data/app/site.conf", "home=/opt/app\n")
    expect run_command("/data/app --alias /opt/app --to srv/ledger")
      == CommandResult { exit_code: 2, stderr: "can-move: --to must start with /: srv/ledger\n" }
  })
}

test "a reader that goes away ends the tool with 141" with scenarios {
  with_app(() => {
    process = start_command("/opt/app --to /srv")
    process.close_output()
    expect process.wait_for_exit(1m) == 141
  })
}

test "every alias is looked for" with scenarios {
  with_app(() => {
    write_file("/opt/app/conf", "/u01\n/u02\n/u03\n")
    expect run_command("/opt/app -a /u01 -a /u02 -a /u03 --to /srv").stdout
      .ends_with("3 changes.\n")
  })
}

test "after a move, only the old location is looked for" with scenarios {
  with_app(() => {
    write_file("/opt/app/conf", "/opt/app\n/old/app\n")
    expect run_command("/opt/app --to /opt/app -a /old/app").stdout
      .contains("(1)\n  conf\n    byte 9: /old/app\n")
  })
}

test "an alias that equals the new location isn't looked for" with scenarios {
  with_app(() => {
    result = survey([("site.conf", "home=/srv/ledger/data\n")], "--alias /srv/ledger")
    expect result.exit_code == 0
    expect result.stdout.lines()[4..] == ["", no_limit, "Verdict: it can move as it is."]
  })
}
