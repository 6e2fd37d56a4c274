// Binary fields, their room and the limit that they set.
import server/scenarios { run_command, write_file }
import /src/main { with_app }
import ./surveys { in_short, survey }

test "a PDF that's all text has binary fields" with scenarios {
  with_app(() => {
    expect in_short(survey([("manual.pdf", "%PDF-1.1\n(/opt/app)\n")], "--json"))
      == (3, ["blocked manual.pdf 10+8"])
  })
}

test "a second location in one binary string is a doubtful field, and isn't unclear"
    with scenarios {
  with_app(() => {
    write_file("/data/app/mod.pyc", "\0/opt/app/includezF/opt/app/lib\0")
    result = run_command("/data/app --alias /opt/app --to /srv/new")
    expect result.exit_code == 1
    expect result.stdout.lines()[5..] == [
      "HARD: binary fields to patch without changing their size (2)",
      "  mod.pyc",
      "    byte 1, room 8, needs 8: /opt/app/includezF/opt/app/lib",
      "    byte 19, room 8, needs 8, doubtful: /opt/app/includezF/opt/app/lib",
      "",
      "Longest new location: 8 bytes, set by mod.pyc at byte 1.",
      "Verdict: it can move after 2 changes.",
    ]
  })
}

test "a percent-encoded field needs room for the new location's escapes" with scenarios {
  with_app(() => {
    write_file("/data/app/tool", "\0%2Fopt%2Fapp\0\0\0\0")
    result = run_command("/data/app --alias /opt/app --to /a/b/cd")
    expect result.exit_code == 3
    expect result.stdout.lines()[5..10] == [
      "BLOCKED: binary fields too small for the new location (1)",
      "  tool",
      "    byte 1, percent-encoded, room 12, needs 13: %2Fopt%2Fapp",
      "",
      "Longest new location: 6 bytes, set by tool at byte 1.",
    ]
  })
}

test "a limit that may be too strict says so" with scenarios {
  with_app(() => {
    write_file("/opt/app/file", "\0%2Fopt%2Fapp old\0")
    expect run_command("/opt/app --to /srv/new").stdout.lines().last_items(4) == [
      "Longest new location: 6 bytes, set by file at byte 1.",
      "  That finding is doubtful, so check it first.",
      "  That field escapes its slashes, so a longer location with few of them may fit too.",
      "Verdict: it can move after 1 change.",
    ]
  })
}
