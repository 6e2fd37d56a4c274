fn survey_of(findings: [(Grade, Size)]) -> Survey {
  Survey {
    entries: findings.map(((kind, size)) => Entry {
      name: Name { path: "{kind}{size}".into_bytes() },
      findings: [Finding { grade: kind, found: Match { offset: 0, size } }],
    }),
  }
}

test "only text is excused by a log's name" {
  found = Match { offset: 0, size: 8 }
  short = Location("/srv/app")
  long = Location("/srv/apps")
  expect grade(:text(:narrow), true, found, long) == :log
  expect grade(:text(:narrow), false, found, long) == :text
  expect grade(:script, true, found, long) == :text
  expect grade(:binary, true, found, short) == :binary
  expect grade(:binary, true, found, long) == :blocked
}

test "the tightest binary field sets the limit, and text has no say" {
  limit = survey_of([(:text, 2), (:binary, 12), (:blocked, 5), (:log, 3), (:binary, 9)]).limit()
  expect limit?.length == 5
  expect limit?.name.path == "blocked5".bytes
  expect survey_of([(:text, 2), (:link, 4)]).limit() is none
}

test "the verdict goes by the worst thing found" {
  expect survey_of([]).verdict() == :free
  expect survey_of([(:log, 8)]).verdict() == :free
  expect survey_of([(:log, 8), (each(Grade.binary, :text, :link, :outward_link), 8)]).verdict()
    == :needs_work

  gaps: List<Gap> = [Gap { name: Name { path: ['a'] }, reason: "permission denied" }]
  expect Survey { ..survey_of([(:text, 8)]), gaps }.verdict() == :incomplete
  expect Survey { ..survey_of([(:blocked, 8)]), gaps }.verdict() == :blocked
}
