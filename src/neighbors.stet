// Tells whether a real neighbor's path, such as /opt/app2, is written where an old location's
// bytes are. It looks names up, so it's as fast with many neighbors as with one.
import ./encoding { Cursor }
import ./location { Location }
import ./matching
import ./symbols { read_doubled, read_literal, read_symbol }

pub type Neighbors { paths: Set<List<u8>>, longest: Size }

pub fn Neighbors.new(paths: [Location]) -> Neighbors {
  Neighbors {
    paths: Set.of(paths.map(path => path.bytes)),
    longest: paths.map(path => path.bytes.size).max() else 0,
  }
}

// How many bytes `has_one` may need after a location.
pub fn Neighbors.reach(self) -> Size {
  @longest * symbols.max_units_per_byte + matching.units_after
}

// Whether `after` goes on from a location to the end of one of its neighbors' names. `delimiter` is
// the byte before the location.
pub fn Neighbors.has_one(self, delimiter: u8?, path: [u8], after: [u8]) -> Bool {
  // A name may look like an escape, so it's tried as it's written too.
  [false, true].any(is_escaped => @reads_one(delimiter, path, after, is_escaped))
}

fn Neighbors.reads_one(self, delimiter: u8?, path: [u8], after: [u8], is_escaped: Bool) -> Bool {
  var cursor = Cursor { bytes: after, encoding: :narrow, at: 0 }, name = copy path
  while name.size < @longest {
    next = if is_escaped {
      read_doubled(edit cursor) else read_symbol(edit cursor)
    } else {
      read_literal(edit cursor)
    }

    symbol = next else break
    if symbol is :byte('/' | 0) { break }
    symbol.add_to(edit name)
    if @paths.has(name) and matching.ends_path(cursor, delimiter) { return true }
  }

  false
}
