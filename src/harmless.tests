import file_details
import io
import system { FakeDisk }
import ./findings { Survey }
import ./sample_moves { harmless_of, sample_move, survey_app }
import ./samples { encode }
import ./zip_samples { Item, deflated, stored, zip_of }

with Fs, Disk, FileInfo, FileControl = FakeDisk.new()

test "a path has one form, however it was typed" {
  expect plain_form(each("var/a", "var/a/", "./var//a//", "var/./a/.")) == "var/a".bytes
  expect plain_form(".../..a/.b") == ".../..a/.b".bytes
}

test "a path covers itself and what's under it, by whole names from the top" {
  harmless = harmless_of(["var/reports", ".bash_history"])
  for file in ["var/reports", "var/reports/a", "var/reports/2026/03.txt", ".bash_history"] {
    expect harmless.covers(file)
  }

  for file in [
    "var", "var/a", "var/report", "var/reports2/a", "var/reports.txt", "var/Reports/a",
    "etc/var/reports/a", "home/.bash_history",
  ] {
    expect not harmless.covers(file)
  }
}

fn grades_of(survey: Survey) -> List<Text> {
  survey.entries.flat_map(
    entry => entry.findings.map(finding => "{finding.grade} {entry.name.joined().utf8_lossy()}")
  )
}

const mention = "ran /opt/app/bin/close\n"

test "text is harmless there, but a binary file, a script and a link aren't" {
  Fs.write_file("app/var/MANIFEST.MF", "/op\n t/app\n")
  Fs.write_file("app/var/a.db", "{mention}\0")
  Fs.write_file("app/var/a.txt", mention)
  Fs.write_file("app/var/rerun", "#!/bin/sh\n{mention}")
  Fs.write_file("app/var/wide.txt", encode(mention, :utf16le))
  file_details.make_symlink("/opt/app/bin", "app/var/x")
  file_details.make_symlink("../../java", "app/var/y")
  expect grades_of(survey_app(sample_move(harmless_paths: ["var"]), opens_zips: true)) == [
    "log var/MANIFEST.MF",
    "blocked var/a.db",
    "log var/a.txt",
    "text var/rerun",
    "log var/wide.txt",
    "link var/x",
    "outward_link var/y",
  ]
}

test "a member is covered by where its zip is, and not by its own name" {
  inner = zip_of([deflated("b", mention), deflated("c", "#!{mention}")])
  outer = zip_of([deflated("var/a", mention), stored("inner", inner)])
  for path in ["lib/z", "var/z"] { Fs.write_file("app/{path}", outer) }
  move = sample_move(harmless_paths: [each("var", "var/z")])
  expect grades_of(survey_app(move, opens_zips: true)) == [
    "text lib/z!/var/a",
    "text lib/z!/inner!/b",
    "text lib/z!/inner!/c",
    "log var/z!/var/a",
    "log var/z!/inner!/b",
    "text var/z!/inner!/c",
  ]
}

test "a compressed file there is still not searched, though a compressed log isn't listed" {
  for name in ["a.bz2", "a.log.bz2"] { Fs.write_file("app/var/{name}", "BZh") }
  survey = survey_app(sample_move(harmless_paths: ["var"]), each(false, true))
  expect survey.gaps.map(gap => gap.name.path.utf8_lossy()) == ["var/a.bz2"]
}

// Names that are easy to take for each other.
table Word | written: Str {
  short    | "a"
  longer   | "aa"
  capital  | "A"
}

type Kind = text | log | script | binary | compressed | zip | link | unreadable

fn make_file(folder: Path, kind: Kind) {
  bytes: List<u8> = match kind {
    :text | :log | :unreadable => copy mention.repeat(2).bytes
    :script => copy "#!{mention}".bytes
    :binary => copy "\0/opt/app\0/opt/apple".bytes
    :compressed => copy "BZh {mention}".bytes
    :zip => zip_of([
      deflated("a/a", mention),
      deflated("script", "#!{mention}"),
      stored("binary", "\0/opt/app\0/opt/apple"),
      Item { ..stored("encrypted", mention), flags: 1 },
    ])
    :link => return file_details.make_symlink("/opt/app", "{folder}/link")
  }

  file: Path = "{folder}/x.{kind.name}"
  io.save(file, bytes)
  if kind is :unreadable { file_details.chmod(file, 0) }
}

test "the option only turns text under its paths into a log's mentions" (
  files: List<(Word, Word, Kind)>,
  given: List<(Word, Word?, Kind?)>,
  opens_zips: Bool,
) {
  io.make_folders("app")
  for (outer, inner, kind) in Set.of(files) {
    folder: Path = "app/{outer.written}/{inner.written}"
    io.make_folders(folder)
    make_file(folder, kind)
  }

  paths: List<Text> = given.map(path => match path {
    (outer, none, _) => "{outer.written}"
    (outer, some(inner), none) => "{outer.written}/{inner.written}"
    (outer, some(inner), some(kind)) => "{outer.written}/{inner.written}/x.{kind.name}"
  })

  var expected = survey_app(sample_move(), opens_zips)
  for edit entry in expected.entries {
    is_under = paths.any(path => (entry.name.path + ['/']).starts_with("{path}/"))
    if not is_under or entry.name.own().ends_with("script") { continue }
    for edit finding in entry.findings {
      if finding.grade is :text {
        finding = findings.Finding { grade: :log, found: finding.found }
      }
    }
  }

  expect survey_app(sample_move(harmless_paths: paths), opens_zips) == expected
}
