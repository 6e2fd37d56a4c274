// Tells whether a real neighbor's path, such as /opt/app2, is written where an old location's
// bytes are. It looks names up, so it's as fast with many neighbors as with one.
import ./encoding { Cursor }
import ./location { Location }
import ./matching
import ./symbols { read_doubled, read_literal, read_symbol }

// A path on this machine, in an old location's own folder, whose name begins with the location's.
pub data Neighbor { path: Location, beside: Location }

pub type Neighbors {
  paths: Set<List<u8>>,
  longest: Size,
  pub readonly reach: Size,  // how many bytes `has_one` may need after a location
}

pub fn Neighbors.new(paths: [Location]) -> Neighbors {
  longest = paths.map(path => path.bytes.size).max() else 0
  Neighbors {
    paths: Set.of(paths.map(path => path.bytes)),
    longest,
    reach: longest * symbols.max_units_per_byte + matching.units_after,
  }
}

// Whether `after` goes on from a location to the end of one of its neighbors' names.
pub fn Neighbors.has_one(self, path: [u8], after: [u8]) -> Bool {
  claim if result {
    any size in 1..after.size + 1 { @is_written(path, after, size) }
  }

  claim never panics
  claim terminates

  // A name may look like an escape, so it's tried as it's written too.
  [false, true].any(is_escaped => @reads_one(path, after, is_escaped))
}

fn Neighbors.reads_one(self, path: [u8], after: [u8], is_escaped: Bool) -> Bool {
  claim if result {
    any size in 1..after.size + 1 { @is_written(path, after, size) }
  }

  claim never panics
  claim terminates

  var cursor = Cursor { bytes: after, encoding: :narrow, at: 0 }, name = copy path
  while name.size < @longest {
    invariant name == path + after[..cursor.at] or may_have_escape(after, cursor.at)

    next = if is_escaped {
      read_doubled(edit cursor) else read_symbol(edit cursor)
    } else {
      read_literal(edit cursor)
    }

    symbol = next else break
    if symbol is :byte('/' | 0) { break }
    symbol.add_to(edit name)
    if @paths.has(name) and matching.ends_path(cursor) { return true }
  }

  false
}

// Whether a path ends after `size` more bytes, and is a neighbor's. What escapes mean is left out.
spec fn Neighbors.is_written(self, path: [u8], after: [u8], size: Int) -> Bool {
  0 < size <= after.size
    and matching.is_boundary(Cursor { bytes: after, encoding: :narrow, at: size })
    and ((any neighbor in @paths { neighbor == path + after[..size] })
      or may_have_escape(after, size))
}

spec fn may_have_escape(bytes: [u8], end: Int) -> Bool {
  any at in 0..end { bytes.get(at) is some('\\' | '%' | '&') }
}
