// What's compressed and isn't opened, and the logs that are excused.
import codec
import server/scenarios { run_command }
import /src/main { with_app }
import /src/real_zips
import ./surveys { finding_lines, in_short, no_limit, old_output, survey, work_list }

test "zlib at levels 2 to 5, a split zip, Brotli and lzma aren't passed off as searched"
    with scenarios {
  zlib = "785e0228233f3715205b7d00017020000000000044607f1005507e41094000010420180e0400000000022030"
    + "3f082c7d00017020000000000044607f1005506241014000010420180e04000000000220303f082c7d000170"
    + "20000000000044607f1005504a624922174000291b7029282800060070650769"
  split = "504b0708504b0304140000000800000021284b165148490000001100000009000000736974652e636f6e6602"
    + "28233f3715205b7d00017020000000000044607f1005507e41094000010420180e04000000000220303f082c"
    + "7d00017020000000000044607f100550624101174000291b71010600504b0102140014000000080000002128"
    + "4b1651484900000011000000090000000000000000000000000004000000736974652e636f6e66504b050600"
    + "0000000100010037000000740000000000"

  // This is from `xz --format=lzma --lzma1=dict=64k`.
  lzma =
    "5d00000100ffffffffffffffff00341bc9f2e8989a928700c4169ef150f8b4645e24c452b7cc94971ffffffade0000"
  (name, hex) = each(
    ("object", zlib),
    ("a.zip", split),
    ("site.js.br", "50001068656c6c6f0a03"),
    ("site.conf.lzma", lzma),
  )
  with_app(() => {
    result = survey([("{name}", codec.from_hex(hex) else panic("it's hex"))])
    expect result.exit_code == 4
    expect result.stdout.contains(
      "NOT SEARCHED (1)\n  {name}: it's compressed, so unpack it and survey that\n"
    )
  })
}

test "a .jar behind a launch script isn't passed off as searched" with scenarios {
  with_app(() => {
    jar = "#!/bin/sh\nexec java -jar \"$0\"\nPK\u{3}\u{4}\u{14}\0"
    expect finding_lines(survey([("service.jar", jar)], "--json")) == (4, [])
    expect run_command("/data/app --to /srv/ledger").stdout.contains(
      "NOT SEARCHED (1)\n  service.jar: it's a script with a payload, so unpack that and survey it\n"
    )
  })
}

test "a jar isn't opened without the option" with scenarios {
  with_app(() => {
    expect work_list(survey([("core.jar", real_zips.deflated_jar())]))
      == (
        4,
        ["NOT SEARCHED (1)", "  core.jar: it's compressed, so unpack it and survey that", no_limit],
      )
  })
}

test "a log's mention is harmless, and a compressed log isn't listed" with scenarios {
  with_app(() => {
    expect in_short(
      survey(
        [
          ("logs/server.out", old_output),
          ("app.log.1.bz2", "BZh91AY&SY\0"),
          ("app.log.br", "P\0\u{10}hello\n\u{3}"),
        ],
        "--json",
      )
    ) == (0, ["log logs/server.out 4+8"])
  })
}

test "text with the name of a log in Brotli is text to edit" with scenarios {
  with_app(() => {
    expect in_short(survey([("example.log.br", "home=/opt/app\n")], "--json"))
      == (1, ["text example.log.br 5+8"])
  })
}
