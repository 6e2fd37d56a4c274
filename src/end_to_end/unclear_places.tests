// An old location's bytes in a binary file, where they're no finding.
import server/scenarios { run_command, write_file }
import /src/main { with_app }
import ./surveys { finding_lines, spans_of, survey }

test "a location that's packed between other strings is unclear" with scenarios {
  with_app(() => {
    result = survey([("server", "\0net/url/opt/appscavenge\0")])
    expect result.exit_code == 4
    expect result.stdout.lines()[4..] == [
      "",
      "UNCLEAR: may be this folder or another path (1)",
      "  server",
      "    byte 8: net/url/opt/appscavenge",
      "",
      "Longest new location: no binary field was found to limit it.",
      "Verdict: unknown, since there is 1 place to check. The rest needs 0 changes.",
    ]
  })
}

test "an unclear place is no change and sets no limit" with scenarios {
  with_app(() => {
    write_file("/data/app/site.db", "\0/data/ledger\0home/opt/appadmin\0")
    result = run_command("/data/app -a /opt/app -a /data/ledger --to /srv/ledger --json")
    expect result.exit_code == 4
    expect result.stdout.lines() is [field, unclear, summary]
      and field.contains(`"offset":1,"size":12,"grade":"binary"`)
      and unclear
        == `{"type":"unclear","path":"site.db","offset":18,"size":8,"excerpt":"home/opt/appadmin"}`
      and summary.contains(`"verdict":"incomplete","longest_new_location":12,`)
  })
}

test "a blocked move still has its unclear places listed" with scenarios {
  with_app(() => {
    result = survey([("server", "\0/opt/app/lib\0/etc/hosts/opt/app/etc\0")])
    expect result.exit_code == 3
    expect result.stdout.lines()[5..] == [
      "BLOCKED: binary fields too small for the new location (1)",
      "  server",
      "    byte 1, room 8, needs 11: /opt/app/lib",
      "",
      "UNCLEAR: may be this folder or another path (1)",
      "  server",
      "    byte 24: /etc/hosts/opt/app/etc",
      "",
      "Longest new location: 8 bytes, set by server at byte 1.",
      "Verdict: it can't move there. The new location is too long for 1 binary field. "
        + "Also, there is 1 place to check.",
    ]
  })
}

test "unclear places come by file, just before what wasn't searched" with scenarios {
  with_app(() => {
    write_file("/opt/app/a", "\0/opt/appDeadlock\0home/opt/appadmin")
    write_file("/opt/app/a.log", "/opt/app\n")
    write_file("/opt/app/b.jar", "PK\u{3}\u{4}/opt/apple")
    write_file("/opt/app/conf", "/opt/app\n")
    expect run_command("/opt/app --to /srv").stdout.lines()[10..] == [
      "    byte 0",
      "",
      "UNCLEAR: may be this folder or another path (3)",
      "  a",
      "    byte 1: /opt/appDeadlock",
      "    byte 22: home/opt/appadmin",
      "  b.jar",
      "    byte 4: /opt/apple",
      "",
      "NOT SEARCHED (1)",
      "  b.jar: it's compressed, so unpack it and survey that",
      "",
      "Longest new location: no binary field was found to limit it.",
      "Verdict: unknown, since not everything was searched and there are 3 places to check. "
        + "The rest needs 1 change.",
    ]
  })
}

test "text has no unclear places" with scenarios {
  notes = "home/opt/appadmin /etc/hosts/opt/app/etc\n"
  with_app(() => {
    expect finding_lines(survey([("notes.txt", notes)], "--json")) == (0, [])
  })
}

test "only a real neighbor's whole path leaves a place unlisted" with scenarios {
  (path, is_unclear) = each(("app2/lib", false), ("app2nd", true), ("app3/lib", true))
  with_app(() => {
    write_file("/opt/app2/file", "")
    write_file("/opt/app/file", "\0/opt/{path}\0")
    result = run_command("/opt/app --to /srv --json")
    expect result.exit_code == if is_unclear { 4 } else { 0 }
    expect spans_of(:unclear, result) == if is_unclear { [(1, 8)] } else { [] }
  })
}

test "a neighbor that's an alias too is unclear like any other" with scenarios {
  with_app(() => {
    write_file("/opt/app2/file", "")
    write_file("/opt/app/file", "\0/mnt/opt/app2\0")
    result = run_command("/opt/app -a /opt/app2 --to /srv --json")
    expect spans_of(:unclear, result) == [(5, 9)]
  })
}

// These overlap in every way. Each real neighbor is paired with the alias that it's beside.
const overlapping_aliases: List<Text> = ["/opt/app", "/opt/app/v1", "/app/opt", "/v1"]

const real_neighbors: List<(Text, Text)> = [
  ("/opt/app", "/opt/app2"),
  ("/opt/app", "/opt/app old"),
  ("/opt/app/v1", "/opt/app/v12"),
]

table Fragment | written: Str {
  home         | "/opt/app"
  version      | "/opt/app/v1"
  opt          | "/opt"
  v1           | "/v1"
  digit        | "2"
  letter       | "x"
  word         | " old"
  zero         | "\0"
}

// A slow model of the unclear places: an old location's bytes, where no finding, earlier place or
// real neighbor accounts for them. Of the fragments, only two go on with a name.
fn unclear_by_byte_search(file: Str, found: [(Int, Int)]) -> List<(Int, Int)> {
  var listed = List<(Int, Int)>()
  for at in 0..file.size {
    for alias in overlapping_aliases.sorted_by(path => -path.size) {
      is_taken = (found + listed).any(((from, size)) => from < at + alias.size and at < from + size)
      is_neighbor = real_neighbors.any(
        ((beside, path)) => beside == alias
          and file[at..].strip_prefix(path) is some(rest)
          and rest.get(0) is not some('2' | 'x')
      )
      if file[at..].starts_with(alias) and not is_taken and not is_neighbor {
        listed.push((at, alias.size))
      }
    }
  }

  listed
}

test "all that a byte search finds in a binary file is a finding, unclear or a real neighbor" (
  fragments: List<Fragment>,
  is_binary: Bool,
) with scenarios {
  text = fragments.map(fragment => fragment.written).join("")
  file = if is_binary { "\0\0{text}" } else { text.replace("\0", "\n") }
  with_app(() => {
    for (_, path) in real_neighbors { write_file("{path}/file", "") }
    write_file("/data/app/file", file)
    result = run_command("/data/app --to /s --json -a {overlapping_aliases.join(" -a ")}")
    unclear = spans_of(:unclear, result)
    found = spans_of(:finding, result)
    expect unclear == if is_binary { unclear_by_byte_search(file, found) } else { [] }
    expect result.exit_code == if not unclear.is_empty() { 4 } else { min(found.size, 1) }
  })
}
