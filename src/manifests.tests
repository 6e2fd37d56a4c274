import ./location { Location }

fn found_in(pieces: [[u8]]) -> List<(Size, Size, Text)> {
  targets = Targets { locations: [Location("/opt/app")] }
  var searcher = ManifestSearch(targets)
  for piece in pieces { searcher.add(piece) }
  searcher.finish().matches.map(one => (one.found.offset, one.found.size, one.excerpt.utf8_lossy()))
}

test "the reads may be cut anywhere, even inside a wrap" {
  line = "a: \r\n /o\r\n \n pt/a\r pp\r\n /lib /opt/app\r\n 2 /mnt\n /opt/app\r\n"
  shown: Text = "a: /opt/app/lib /opt/app2 /mnt/opt/app"
  file = line.repeat(200)
  expect found_in(file.bytes.chunks(each(1, 2, 3, 7, 1000, 100_000)).list())
    == List.filled_by(200, at => (Size(at * line.size + 6), Size(15), shown))
}

test "any number of wraps may come before, inside and after a location" {
  many = "\r\n ".repeat(10_000)
  file = "a: {many}/opt{many}/app{many}/lib{many}"
  expect found_in(file.bytes.chunks(999).list()) == [(30_003, 30_008, "a: /opt/app/lib")]
}

test "a line break at the very end is a real one" {
  expect found_in(["/opt/ap\n p{each("", "\r", "\n", "\r\n", "\r\n ")}".bytes])
    == [(0, 10, "/opt/app")]
}

test "neither text, nor wraps, nor a tail that isn't listed is held for long" {
  piece = each("a: b\r\n", "\r\n ", "\n", "x/opt/app /mnt\n /opt/app ", "N").repeat(100)
  targets = Targets { locations: [Location("/opt/app")] }
  var searcher = ManifestSearch(targets)
  searcher.add(each("", `${`))
  for _ in 0..200 { searcher.add(piece) }
  expect searcher.joiner.text.size <= targets.reach_after() + matching.reach_before + 3
  expect searcher.found.matches.is_empty() and searcher.searcher.take_matches().is_empty()
}
