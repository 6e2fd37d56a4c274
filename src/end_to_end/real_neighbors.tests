// Neighbors that exist on the machine.
import server/scenarios { run_command, write_file }
import /src/main { with_app }
import ./surveys { deny_access, in_short, survey }

test "a neighbor on this machine isn't blamed, whatever its name has in it" with scenarios {
  with_app(() => {
    for neighbor in [
      "/opt/app old", "/opt/app (2)", "/opt/app,v", "/opt/app:1", "/opt/app 旧", "/u01/app#2",
    ] {
      write_file("/opt/app/conf", "dir='{neighbor}/bin'\n")
      expect run_command("/opt/app -a /u01/app --to /srv").exit_code == 1
      write_file("{neighbor}/file", "")
      expect run_command("/opt/app -a /u01/app --to /srv").exit_code == 0
    }
  })
}

test "an alias's neighbor is still listed if it's inside another old location" with scenarios {
  with_app(() => {
    inner = each("/opt/app/v10", "/opt/app/v1 old")
    write_file("{inner}/conf", "home={inner}/bin\n")
    result = run_command("/opt/app -a /opt/app/v1 --to /srv --json")
    expect result.exit_code == 1
    expect result.stdout.contains(`"offset":5,"size":8,"grade":"text"`)
  })
}

test "a real neighbor with an @ isn't blamed, and hides nothing else" with scenarios {
  with_app(() => {
    write_file("/opt/app@tmp/a", "")
    expect in_short(survey([("f", "x=/opt/app@tmp/a\ny=/opt/app@v1\n")], "--json"))
      == (1, ["text f 19+8 doubtful"])
  })
}

test "whatever follows its @, a real neighbor isn't blamed, and sed's s@…@…@ is still sure"
    with scenarios {
  neighbor = "/opt/app@{each("", "tmp", "2", "é", "_", "@", "/x", " (2)")}"
  with_app(() => {
    files: List<(Str, [u8])> = [("a", "x={neighbor}/a\n"), ("b", "s@/opt/app@/y@\n")]
    expect in_short(survey(files, "--json")) == (1, ["text a 2+8 doubtful", "text b 2+8"])
    write_file("{neighbor}/a", "")
    expect in_short(survey(files, "--json")) == (1, ["text b 2+8"])
  })
}

test "a stray name that ends in a delimiter hides nothing" with scenarios {
  with_app(() => {
    write_file("/opt/app\r", "")
    write_file("/opt/app/conf", "home=/opt/app\r\n")
    expect run_command("/opt/app --to /srv").exit_code == 1
  })
}

test "neighbors that can't be listed bring a warning, and the survey goes on" with scenarios {
  with_app(() => {
    write_file("/u01/app old/file", "")
    write_file("/opt/app/conf", "/u01/app old\n")
    deny_access("/u01")
    result = run_command("/opt/app -a /u01/app --to /srv")
    expect result.exit_code == 1
    expect result.stderr.starts_with(`can-move: warning: couldn't look at "/u01`)
  })
}
