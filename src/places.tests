import ./samples { Style, spell }

fn scan(bytes: [u8], piece_size: Int, neighbor: Str = "/opt/app2") -> List<Place> {
  locations: List<Location> = [Location("/opt/app"), Location("/app")]
  neighbors = Neighbors([Location(neighbor)])
  var state = Scan(locations, neighbors)
  for piece in bytes.chunks(piece_size) { state.add(piece) }
  state.finish()
}

fn at(offset: Size, size: Size) -> Place { Place { offset, size } }

test "exact bytes are found wherever they are, and however the reads fall" {
  text = "/appx{"/".repeat(500)}a/opt/appb%2Fapp/app"
  expect scan(text, each(1..=20)) == [at(0, 4), at(506, 8), at(510, 4), at(521, 4)]
  expect scan("", 1).is_empty()
}

test "a real neighbor is left out, even if it has the longest name and that's all escaped" {
  (ending, piece_size) = ("n".repeat(252), each(1, 7, 9000))
  style = each(Style.plain, :unicode)
  text = "@/opt/app{spell(ending, style)}"
  for (after, is_neighbor) in [("\0", true), ("@", true), (".", true), (".b", false)] {
    found = scan(text + spell(after, style) + " ".repeat(3000), piece_size, "/opt/app{ending}")
    expect found.has(at(1, 8)) != is_neighbor
  }
}

test "a place that shares a byte with a match isn't unclear, but one that touches it is" {
  places = [at(0, 4), at(0, 5), at(5, 2), at(7, 4), at(8, 2)]
  expect unclear_among(places, [Match { offset: 4, size: 4 }]) == [at(0, 4), at(8, 2)]
}

test "of places that overlap, the earliest and longest is unclear, and so is one that's clear of it" {
  places = [at(0, 2), at(0, 4), at(0, 3), at(3, 9), at(4, 2)]
  expect unclear_among(places, []) == [at(0, 4), at(4, 2)]
}
