// Zips that are searched with --open-zips.
import server/scenarios { run_command, write_file }
import /src/main { with_app }
import /src/real_zips
import /src/zip_samples { Form, Item, deflated, stored, zip_of }
import ./surveys { no_limit, spans_of, survey, work_list }

test "a jar's settings are text to edit, and are listed once" with scenarios {
  with_app(() => {
    expect work_list(
      survey([("core.jar", each(real_zips.deflated_jar(), real_zips.stored_jar()))], "--open-zips")
    )
      == (
        1,
        [
          "Opened 1 zip with 1 member.",
          "EASY: text to edit (1)",
          "  core.jar!/site.properties",
          "    byte 5: home=/opt/app",
          no_limit,
        ],
      )
    expect spans_of(:finding, run_command("/data/app -a /opt/app --to /s --open-zips --json"))
      == [(5, 8)]
  })
}

test "a field in a jar in a war blocks the move" with scenarios {
  with_app(() => {
    expect work_list(survey([("shop.war", real_zips.war())], "--open-zips"))
      == (
        3,
        [
          "Opened 2 zips with 2 members.",
          "BLOCKED: binary fields too small for the new location (1)",
          "  shop.war!/lib/core.jar!/M.class",
          "    byte 2, room 8, needs 11: /opt/app/conf",
          "Longest new location: 8 bytes, set by shop.war!/lib/core.jar!/M.class at byte 2.",
        ],
      )
    expect run_command("/data/app -a /opt/app --to /srv/ledger --open-zips --json").stdout
      .contains(`"inside":["shop.war","lib/core.jar","M.class"]`)
  })
}

test "a jar behind a launch script can be free to move" with scenarios {
  with_app(() => {
    expect work_list(survey([("service.jar", real_zips.launched_jar())], "--open-zips"))
      == (
        0,
        [
          "Opened 1 zip with 2 members.",
          "HARMLESS: mentions in logs (1)",
          "  service.jar!/run.log",
          "    byte 4",
          no_limit,
        ],
      )
  })
}

test "a wrong checksum leaves just its own member unsearched" with scenarios {
  with_app(() => {
    expect work_list(survey([("core.jar", real_zips.jar_with_wrong_checksum())], "--open-zips"))
      == (
        4,
        [
          "Opened 1 zip with 2 members.",
          "EASY: text to edit (1)",
          "  core.jar!/b.txt",
          "    byte 5: home=/opt/app",
          "NOT SEARCHED (1)",
          "  core.jar!/a.txt: its checksum is wrong",
          no_limit,
        ],
      )
  })
}

test "a location in a jar's comment is a binary field" with scenarios {
  with_app(() => {
    expect work_list(survey([("core.jar", real_zips.jar_with_comment())], "--open-zips"))
      == (
        3,
        [
          "Opened 1 zip with 1 member.",
          "BLOCKED: binary fields too small for the new location (1)",
          "  core.jar",
          "    byte 191, room 8, needs 11: built in /opt/app",
          "Longest new location: 8 bytes, set by core.jar at byte 191.",
        ],
      )
  })
}

test "the fifth zip down isn't searched" with scenarios {
  with_app(() => {
    expect work_list(survey([("1.zip", real_zips.five_deep())], "--open-zips"))
      == (
        4,
        [
          "Opened 4 zips with 4 members.",
          "NOT SEARCHED (1)",
          "  1.zip!/2.zip!/3.zip!/4.zip!/5.zip: it's a zip inside four others",
          no_limit,
        ],
      )
  })
}

test "the option is answered even if there's no zip" with scenarios {
  with_app(() => {
    expect work_list(survey([("a", "PK")], "--open-zips"))
      == (0, ["Opened 0 zips with 0 members.", no_limit])
  })
}

test "a zip behind a program is not searched with the option, and passes without it"
    with scenarios {
  with_app(() => {
    expect work_list(survey([("tool", real_zips.zip_behind_program())], "--open-zips"))
      == (
        4,
        [
          "Opened 0 zips with 0 members.",
          "NOT SEARCHED (1)",
          "  tool: it's a zip that can't be opened",
          no_limit,
        ],
      )
    expect work_list(survey([("tool", real_zips.zip_behind_program())])) == (0, [no_limit])
  })
}

fn write_signed_war() {
  core = zip_of([
    deflated("M.class", "\0/opt/app\0/opt/apple"),
    deflated("site.xml", "/opt/app"),
    deflated("run.log", "/opt/app"),
    Item { ..stored("key\n", "secret"), flags: 1 },
    stored("META-INF/SHOP.SF", ""),
  ])
  war = zip_of([deflated("core.jar", core), deflated("web.xml", "/opt/app")], Form {
    comment: "/opt/apple",
  })

  write_file("/opt/app/shop.war", war)
}

test "a member is named in every section, and marked among the findings if it's signed"
    with scenarios {
  with_app(() => {
    write_signed_war()
    expect run_command("/opt/app --to /srv/ledger --open-zips").stdout.lines()[2..] == [
      "Searched 2 files (774 bytes) and 0 links.",
      "Opened 2 zips with 7 members.",
      "",
      "BLOCKED: binary fields too small for the new location (1)",
      "  shop.war!/core.jar!/M.class (signed, so sign it again)",
      "    byte 1, room 8, needs 11: /opt/app",
      "",
      "EASY: text to edit (2)",
      "  shop.war!/core.jar!/site.xml (signed, so sign it again)",
      "    byte 0: /opt/app",
      "  shop.war!/web.xml",
      "    byte 0: /opt/app",
      "",
      "HARMLESS: mentions in logs (1)",
      "  shop.war!/core.jar!/run.log",
      "    byte 0",
      "",
      "UNCLEAR: may be this folder or another path (2)",
      "  shop.war!/core.jar!/M.class",
      "    byte 10: /opt/apple",
      "  shop.war",
      "    byte 754: /opt/apple",
      "",
      "NOT SEARCHED (1)",
      `  shop.war!/core.jar!/key\x0a: it's encrypted`,
      "",
      "Longest new location: 8 bytes, set by shop.war!/core.jar!/M.class at byte 1.",
      "Verdict: it can't move there. The new location is too long for 1 binary field. "
        + "Also, there are 2 places to check.",
    ]
  })
}

test "--json says what a member is inside, and whether that's signed" with scenarios {
  with_app(() => {
    write_signed_war()
    lines = run_command("/opt/app --to /srv/ledger --open-zips --json").stdout
      .lines()
      .map(line => "{line}")
    expect lines[..7].map(line => "{line.cut_text(`,"offset"`).0}") == [
      `{"type":"finding","path":"shop.war!/core.jar!/M.class",`
        + `"inside":["shop.war","core.jar","M.class"],"signed":true`,
      `{"type":"finding","path":"shop.war!/core.jar!/site.xml",`
        + `"inside":["shop.war","core.jar","site.xml"],"signed":true`,
      `{"type":"finding","path":"shop.war!/core.jar!/run.log",`
        + `"inside":["shop.war","core.jar","run.log"],"signed":true`,
      `{"type":"finding","path":"shop.war!/web.xml","inside":["shop.war","web.xml"],"signed":false`,
      `{"type":"unclear","path":"shop.war!/core.jar!/M.class",`
        + `"inside":["shop.war","core.jar","M.class"],"signed":true`,
      `{"type":"unclear","path":"shop.war"`,
      `{"type":"not_searched","path":"shop.war!/core.jar!/key\n",`
        + `"inside":["shop.war","core.jar","key\n"],"signed":true,"reason":"it's encrypted"}`,
    ]
    expect lines[7].ends_with(`"files":2,"links":0,"bytes":774,"zips":2,"members":7}`)
  })
}
