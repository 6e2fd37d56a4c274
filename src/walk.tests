import codec
import system { FakeDisk }
import ./encoding { Encoding }
import ./sample_moves { sample_move, survey_app }
import ./samples { encode }

with Fs, Disk, FileInfo, FileControl = FakeDisk.new()

// It's as long as the old location, so each plain field fits.
const new = "/srv/app"

fn work_list() -> List<Text> {
  survey_app(sample_move(new)).entries.flat_map(entry => entry.findings.map(finding => {
    "{finding.grade} {entry.name.path.utf8_lossy()} {finding.found.offset} {finding.excerpt.utf8_lossy()}"
  }))
}

fn gap_paths() -> List<Text> {
  survey_app(sample_move(new)).gaps.map(gap => gap.name.path.utf8_lossy())
}

test "files and links are searched and graded" {
  Fs.write_file("app/bin/server", "\0\0/opt/app/lib\0\0\0\0")
  Fs.write_file("app/data/000003.log", "\u{1}/opt/app\0")
  Fs.write_file("app/etc/app.conf", "# x\n  home=/opt/app\nother=/opt/app2\n")
  Fs.write_file("app/logs/app.log", "started /opt/app\n")
  file_details.make_symlink("/opt/app/bin", "app/current")
  file_details.make_symlink("../../java", "app/etc/java")
  file_details.make_symlink(".", "app/loop")
  expect work_list() == [
    "binary bin/server 2 /opt/app/lib",
    "link current 0 /opt/app/bin",
    "binary data/000003.log 1 /opt/app",
    "text etc/app.conf 11 home=/opt/app",
    "outward_link etc/java 0 ../../java",
    "log logs/app.log 8 ",
  ]
  expect gap_paths().is_empty()
}

test "wide text is editable, and is shown as ordinary text" {
  encoding = each(Encoding.all)
  Fs.write_file("app/a.ini", encode("a\r\ndir=/opt/app/é\r\n", encoding))
  expect work_list() == ["text a.ini {7 * encoding.unit_size} dir=/opt/app/é"]
}

// From a byte earlier, and in the other order, the same bytes read as /opt/app and then 」.
test "wide text isn't read in the other byte order, to blame a neighbor" {
  Fs.write_file("app/a.ini", encode("dir=/opt/apば\r\n", :utf16le))
  expect work_list() == []
}

test "a C string after two small numbers is a binary field, though they could begin wide text" {
  Fs.write_file("app/record", concat([[65, 0, 13, 0], "/opt/app/bin2\0"]))
  expect work_list() == ["binary record 4 /opt/app/bin2"]
}

test "a file with strings of two widths is binary throughout, whatever its name" {
  (outer, inner) = (each(Encoding.all), each(Encoding.all))
  if outer.unit_size == inner.unit_size { return }

  lead = encode(each("\u{feff}a =", "dir=") + "/opt/app/ab\n", outer)
  Fs.write_file(each("app/a", "app/a.log"), concat([lead, encode("dir=/opt/app/ab\n", inner)]))
  expect survey_app(sample_move(new)).entries
      .flat_map(entry => entry.findings.map(finding => finding.grade))
    == [:binary, :binary]
}

test "a letter before the path is a relative path in text, but may be a length in a binary file" {
  Fs.write_file("app/binary", "\0A/opt/app/lib")
  Fs.write_file("app/text", " A/opt/app/lib")
  expect work_list() == ["binary binary 2 A/opt/app/lib"]
}

test "what can't be read is a gap, and the survey goes on" {
  for name in ["a", "b/inner", "c"] { Fs.write_file("app/{name}", "/opt/app") }
  file_details.chmod("app/a", 0)
  file_details.chmod("app/b", 0)
  expect gap_paths() == ["a", "b"]
  expect work_list() == ["text c 0 /opt/app"]
}

test "a mount and an archive are gaps, but a compressed log isn't" {
  for name in ["a.jar", "a.log.zip"] { Fs.write_file("app/{name}", "PK\u{3}\u{4}") }
  Fs.write_file("app/mounted/x", "/opt/app")
  Fs.mount("app/mounted")
  expect gap_paths() == ["a.jar", "mounted"]
  expect work_list().is_empty()
}

test "an lzma file is a gap too, unless it's a log" {
  packed = "5d00008000ffffffffffffffff00341bc9f2e8989a928700c4169ef0f421ddbfffff66040000"
  for name in ["a.conf.lzma", "a.log.lzma"] {
    Fs.write_file("app/{name}", codec.from_hex(packed) else panic("it's hex"))
  }

  expect gap_paths() == ["a.conf.lzma"]
}

test "a script with a payload is a gap whatever its name, and what shows in it is listed" {
  name = each("setup.run", "a.log", "a.log.gz")
  Fs.write_file("app/{name}", "#!/bin/sh\ncd /opt/app\n\0")
  Fs.write_file("app/z.pdf", "%PDF-1.1\n\0PK\u{3}\u{4}")
  expect gap_paths() == [name]
  expect work_list() == ["binary {name} 13 cd /opt/app"]
}

fn unclear_list() -> List<Text> {
  survey_app(sample_move(new)).unclear.flat_map(file => file.places.map(unclear => {
    "{file.name.path.utf8_lossy()} {unclear.place.offset} {unclear.excerpt.utf8_lossy()}"
  }))
}

test "a packed string is unclear in any binary file, however late that shows, and never in text" {
  text = "\n/opt/appDeadlock\n" + "filler\n".repeat(each(0, 200_000))
  Fs.write_file("app/a.log", "{text}\0")
  Fs.write_file("app/b.pdf", "%PDF-{text}")
  Fs.write_file("app/c.run", "#!{text}\0")
  Fs.write_file("app/d.sh", "#!{text}")
  Fs.write_file("app/e.txt", text)
  expect unclear_list()
    == ["a.log 1 /opt/appDeadlock", "b.pdf 6 /opt/appDeadlock", "c.run 3 /opt/appDeadlock"]
  expect work_list().is_empty()
}

test "whichever call fails, each finding is either made or covered by a gap" {
  for name in ["a", "b/inner"] { Fs.write_file("app/{name}", "/opt/app") }
  file_details.make_symlink("/opt/app", "app/c")
  Fs.write_file("app/manifest.mf", "/opt/a\n pp")
  call = each(0..=80)
  Fs.failing_calls = [call]
  result = survey_app(sample_move(new)) catch io.Error(_) { return }
  if call == 80 { expect Fs.failing_calls != [] }  // So no call was left out.
  for name in ["a", "b/inner", "c", "manifest.mf"] {
    expect result.entries.any(entry => entry.name.path == name.bytes)
      or result.gaps.any(gap => name.bytes.starts_with(gap.name.path))
  }
}
