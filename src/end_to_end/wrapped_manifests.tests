// Manifests, whose wrapped lines are joined.
import server/scenarios { run_command }
import /src/main { with_app }
import /src/zip_samples { stored, zip_of }
import ./surveys { finding_lines, no_limit, spans_of, survey, work_list }

const wrapped_class_path = "Manifest-Version: 1.0\r\n"
  + "Class-Path: /usr/share/java/commons-io.jar /usr/share/java/guava.jar /op\r\n"
  + " t/app/lib/dep.jar\r\nX: 14\r\n"

test "a location that wraps in a jar's manifest is text to edit" with scenarios {
  with_app(() => {
    expect work_list(
      survey(
        [("app.jar", zip_of([stored("META-INF/MANIFEST.MF", wrapped_class_path)]))],
        "--open-zips",
      )
    )
      == (
        1,
        [
          "Opened 1 zip with 1 member.",
          "EASY: text to edit (1)",
          "  app.jar!/META-INF/MANIFEST.MF",
          "    byte 92: sr/share/java/guava.jar /opt/app/lib/dep.jar",
          no_limit,
        ],
      )
    expect spans_of(:finding, run_command("/data/app -a /opt/app --to /s --open-zips --json"))
      == [(92, 11)]
  })
}

test "a neighbor or a tail isn't blamed where a manifest wraps" with scenarios {
  manifest = "Class-Path: /opt/app\r\n 2/lib/a.jar /mnt\r\n /opt/app/lib/b.jar\r\n"
  with_app(() => {
    expect finding_lines(survey([("META-INF/MANIFEST.MF", manifest)], "--json")) == (0, [])
  })
}

test "a finding in a manifest has its stored bytes, and is judged on the joined text"
    with scenarios {
  (name, manifest, alias, finding) = each(
    (
      "manifest.mf",
      "Class-Path: file:/o\r pt/my%2\n 0app/lib/a.jar\n",
      "/opt/my app",
      `"offset":17,"size":17,"grade":"text","encoding":"narrow","escape":"percent",`
        + `"doubtful":false,"excerpt":"Class-Path: file:/opt/my%20app/lib/a.jar"}`,
    ),
    (
      "META-INF/MANIFEST.MF",
      "Class-Path: /opt/app\r\n  2.jar\r\n",
      "/opt/app",
      `"offset":12,"size":8,"grade":"text","encoding":"narrow",`
        + `"doubtful":true,"excerpt":"Class-Path: /opt/app 2.jar"}`,
    ),
    (
      "META-INF/MANIFEST.MF",
      "Class-Path: \r\n /opt/app\r\n /lib/a.jar\r\n",
      "/opt/app",
      `"offset":15,"size":8,"grade":"text","encoding":"narrow",`
        + `"doubtful":false,"excerpt":"Class-Path: /opt/app/lib/a.jar"}`,
    ),
  )
  with_app(() => {
    expect finding_lines(survey([(name, manifest)], "--json", alias))
      == (1, [`{"type":"finding","path":"` + "{name}\",{finding}"])
  })
}

test "the lines of a file with another name aren't joined" with scenarios {
  with_app(() => {
    expect work_list(survey([("notes.txt", wrapped_class_path)], "--open-zips"))
      == (0, ["Opened 0 zips with 0 members.", no_limit])
  })
}
