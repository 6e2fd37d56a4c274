// Relative links, when a link is on the way to the new location.
import server/scenarios { run_command }
import /src/main { with_app }
import ./surveys { make_links, paths_found }

test "a relative link is judged from where the new location really is" with scenarios {
  (link, folder) = each(("/srv/big", "/mnt/disk"), ("/srv/big/app", "/mnt/disk/app"))
  parent = if link == "/srv/big" { "/srv" } else { "/srv/big" }
  with_app(() => {
    make_links(
      [("/srv/old/app/jre", "../../java"), (link, folder)],
      ["/srv/old/app", parent, folder],
    )
    result = run_command("/srv/old/app --to /srv/big/app")
    expect result.exit_code == 1
    expect result.stdout.lines()[1..6] == [
      "New location: /srv/big/app (12 bytes)",
      "Searched 0 files (0 bytes) and 1 link.",
      "",
      "EASY: relative links that lead out of the folder, and would break (1)",
      "  jre",
    ]
    expect run_command("/srv/old/app --to /srv/new/app").exit_code == 0
  })
}

// Returns relative targets that climb by up to three folders, and then go down by up to three.
fn relative_targets() -> List<Text> {
  var targets: List<Text> = [".", "..", "../..", "../../.."], last = copy targets
  for _ in 0..3 {
    last = last.flat_map(start => ["srv", "big", "app"].map(name => "{start}/{name}"))
    targets.extend(last)
  }

  targets
}

test "however the way is spelled, a link is listed just if it is as written or for the real path"
    with scenarios {
  // The ways to /srv/big/app. Each has the links on it, the folder that exists, and the real path.
  ways: List<(List<(Text, Text)>, Text, Text)> = [
    ([("/srv/big", "/mnt/disk")], "/mnt/disk", "/mnt/disk/app"),
    ([("/srv/big", "../mnt")], "/mnt/app", "/mnt/app"),
    ([("/srv/big", "old/x")], "/srv/old/x", "/srv/old/x/app"),
    ([("/srv/big", "/")], "/mnt", "/app"),
    ([("/srv/big", "other"), ("/srv/other", "/mnt/disk")], "/mnt/disk", "/mnt/disk/app"),
    ([("/srv/big", "/mnt"), ("/mnt/app", "/srv/disk/new")], "/srv/disk/new", "/srv/disk/new"),
    // What can't be reached is taken as written.
    ([("/srv/big", "/gone")], "/mnt", "/srv/big/app"),
    ([("/srv/big", "big")], "/mnt", "/srv/big/app"),
    ([("/srv/big", "/mnt"), ("/mnt/app", "/gone")], "/mnt", "/mnt/app"),
  ]

  (links, folder, real) = ways[each(0..ways.size)]
  arguments = "/srv/old/app --json --alias {each("/u01", "/srv/big/app")} --to"
  with_app(() => {
    var inside: List<(Text, Text)> = [("/srv/old/app/absolute", "/srv/big/app/lib")]
    for at, target in relative_targets() { inside.push(("/srv/old/app/{at}", target)) }
    make_links(inside, ["/srv/old/app", "/mnt", folder])
    as_written = paths_found(run_command("{arguments} /srv/big/app"))

    make_links(links)
    var for_real_path = paths_found(run_command("{arguments} {real}"))
    for_real_path.retain(path => path != "absolute")
    expect paths_found(run_command("{arguments} /srv/big/app")) == as_written.union(for_real_path)
  })
}
