// Where a location begins and ends: shell variables, patterns, options and an @.
import server/scenarios { run_command }
import /src/main { with_app }
import ./surveys { finding_lines, in_short, survey }

test "a shell variable's default or alternative value is text to edit" with scenarios {
  (lead, line, rest, offset) = each(
    ("#!/bin/sh\n", `APP_HOME=${APP_HOME-/opt/app}`, `exec "$APP_HOME/bin/server"` + "\n", 30),
    ("", `cd "${1-/opt/app/data}"`, "", 8),
    ("", `LIB=${USE_OWN_LIB+/opt/app/lib}`, "", 18),
    ("", `cc ${LDFLAGS:--L/opt/app/lib} x.c`, "", 16),
    ("", `${!name-/opt/app}`, "", 8),
  )
  with_app(() => {
    (exit_code, found) = finding_lines(survey([("start.sh", "{lead}{line}\n{rest}")], "--json"))
    expect exit_code == 1
    expect found == [
      `{"type":"finding","path":"start.sh","offset":`
        + "{offset}"
        + `,"size":8,"grade":"text","encoding":"narrow","doubtful":false,"excerpt":"`
        + line.replace(`"`, `\"`)
        + `"}`,
    ]
  })
}

test "a shell variable's default is harmless in a log, and a field in a binary file"
    with scenarios {
  (name, contents, exit_code, finding) = each(
    (
      "logs/run.log",
      `ran ${APP_HOME-/opt/app}/bin/server` + "\n",
      0,
      `{"type":"finding","path":"logs/run.log","offset":15,"size":8,"grade":"log",`
        + `"encoding":"narrow","doubtful":false}`,
    ),
    (
      "launcher",
      "\0" + `exec ${APP_HOME-/opt/app}/bin/server` + "\0",
      3,
      `{"type":"finding","path":"launcher","offset":17,"size":8,"grade":"blocked",`
        + `"encoding":"narrow","needs":11,"doubtful":false,`
        + `"excerpt":"exec ${APP_HOME-/opt/app}/bin/server"}`,
    ),
  )
  with_app(() => {
    expect finding_lines(survey([(name, contents)], "--json")) == (exit_code, [finding])
  })
}

test "a neighbor or a tail isn't blamed in a shell variable, nor after another - or +"
    with scenarios {
  line = each(
    `A=${A-/opt/app2}`,
    `B=${B-/opt/app.old/bin}`,
    `C=${C-/mnt/opt/app}`,
    `D=${D-backup/opt/app}`,
    `E=${E:-backup/opt/app}`,
    `A=${@:-backup/opt/app}`,
    `B=${list[0]:-backup/opt/app}`,
    "cp x old-/opt/app/x",
    "cp x /mnt/c++/opt/app/x",
  )
  with_app(() => {
    expect finding_lines(survey([("env.sh", "{line}\n")], "--json")) == (0, [])
  })
}

test "a location in a pattern inside a quoted string is text to edit" with scenarios {
  (alias, line, size) =
    each(("/opt/app-1.2", `"^/opt/app-1\\.2/"`, 14), ("/opt/my app", `["/opt/my\\ app/run"]`, 13))
  with_app(() => {
    (exit_code, found) = finding_lines(survey([("rules.json", "{line}\n")], "--json", alias))
    expect exit_code == 1
    expect found is [one] and one.contains("\"offset\":2,\"size\":{size},\"grade\":\"text\"")
  })
}

test "a neighbor in a pattern inside a quoted string isn't blamed" with scenarios {
  rules = `["^/opt/app\\.old/", "^/opt/app\\-old/"]` + "\n"
  with_app(() => {
    expect finding_lines(survey([("rules.json", rules)], "--json")) == (0, [])
  })
}

test "a location after an option that follows a slash is doubtful" with scenarios {
  with_app(() => {
    expect in_short(survey([("build.sh", `sed 's/@LDFLAGS@/-L\/opt\/app\/lib/'` + "\n")], "--json"))
      == (1, ["text build.sh 19+10 doubtful"])
  })
}

test "a location after an option is found in a patch, and after a byte-order mark" with scenarios {
  with_app(() => {
    expect in_short(
      survey(
        [
          ("fix.patch", "--L/opt/app/old\n+-L/opt/app/lib\n"),
          ("flags.rsp", "\u{feff}-I/opt/app/include\n"),
        ],
        "--json",
      )
    ) == (1, ["text fix.patch 3+8", "text fix.patch 19+8", "text flags.rsp 5+8"])
  })
}

test "a location that ends at an @ is doubtful text to edit" with scenarios {
  with_app(() => {
    expect in_short(
      survey(
        [
          ("setup.sh", "sed -i 's@^HOME=.*@HOME=/opt/app@' conf\n"),
          ("requirements.txt", "-e git+file:///opt/app@v1.2#egg=app\n"),
        ],
        "--json",
      )
    ) == (1, ["text requirements.txt 14+8 doubtful", "text setup.sh 24+8 doubtful"])
  })
}

test "a location that ends at an @ is a doubtful field, and isn't unclear" with scenarios {
  with_app(() => {
    expect in_short(survey([("tool", "\0/opt/app@v1\0")], "--json"))
      == (3, ["blocked tool 1+8 doubtful"])
  })
}

test "what only looks like an option, or a compressed file, isn't listed" with scenarios {
  with_app(() => {
    expect in_short(
      survey(
        [
          ("tails.txt", "old-L/opt/app /mnt/x-L/opt/app /mnt/opt/app@v1\n"),
          ("neighbors.txt", "/opt/app2@v1 +-L/opt/app-old/lib\n"),
          ("sum.txt", "x^2 + 1\n"),
          ("example.com.br", "www IN A 192.0.2.1\n"),
        ],
        "--json",
      )
    ) == (0, [])
    expect run_command("/data/app --to /srv/ledger").stdout.contains("Searched 4 files")
  })
}
