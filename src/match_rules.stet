// What has to be true of each match, in the terms that the claims use.
part of matching

// No neighbor is blamed: the name doesn't go on, either in the units or once escapes are undone.
pub spec fn ends_at_boundary(bytes: [u8], found: Match) -> Bool {
  at = found.offset + found.size
  at <= bytes.size
    and found.certainty is not :other_path
    and is_boundary(Cursor { bytes, encoding: found.spelling.encoding, at })
}

pub spec fn is_boundary(end: Cursor) -> Bool {
  require 0 <= end.at <= end.bytes.size

  not is_alphanumeric(end.unit(0))
    and end.unit(0) is not some(0x5f | 0x2d | 0x2b | 0x7e)  // _-+~
    and not (end.unit(0) == Int('.') and is_alphanumeric(end.unit(1)))
    and not boundary.goes_on_as_name(symbols.unescape(text_after(end, end.at), reads_doubled: true))
}

spec fn is_alphanumeric(unit: Int?) -> Bool {
  unit is some(0x30..=0x39 | 0x41..=0x5a | 0x61..=0x7a)
}

// The tail of a longer path, such as /mnt/opt/app or backup/opt/app, never counts in text.
spec fn is_tail(start: Cursor, word: Word?) -> Bool {
  require 0 <= start.at <= start.bytes.size

  before = symbols.unescape(word_before(start, word))
  boundary.is_relative_name(before)
    or any from in 0..before.size { boundary.ends_in_folder(before, from) }
}

spec fn is_between_delimiters(start: Cursor, word: Word?, end: Int) -> Bool {
  require 0 <= start.at <= end <= start.bytes.size

  boundary.is_clear_start(symbols.unescape(word_before(start, word)))
    and boundary.is_clear_end(symbols.unescape(text_after(start, end), reads_doubled: true))
}

spec fn is_well_judged(bytes: [u8], word: Word?, found: Match) -> Bool {
  start = Cursor { bytes, encoding: found.spelling.encoding, at: found.offset }
  ends_at_boundary(bytes, found)
    and (not is_tail(start, word) or found.certainty is :doubtful_if_binary)
    and (not is_between_delimiters(start, word, found.offset + found.size)
      or found.certainty is :sure)
}

// A match with no escapes covers an old location and no more, so no other byte is counted as room.
// In wide text, that's claimed of locations that are ASCII.
pub spec fn Targets.is_exact(self, bytes: [u8], found: Match) -> Bool {
  opaque
  start = Cursor { bytes, encoding: found.spelling.encoding, at: found.offset }
  any path in @locations {
    covers(start, found.offset + found.size, found.spelling, path.bytes)
  }
}

spec fn covers(start: Cursor, end: Int, spelling: Spelling, path: [u8]) -> Bool {
  opaque
  spelling.escape is not none
    or (start.encoding is not :narrow and not is_ascii(path))
    or spells(start, end, path)
}

spec fn is_ascii(path: [u8]) -> Bool {
  every byte in path { byte < 0x80 }
}

// Whether the units up to `end` are the path's, apart from doubled slashes.
spec fn spells(start: Cursor, end: Int, path: [u8]) -> Bool {
  decreases end - start.at

  if end <= start.at { return end == start.at and path.is_empty() }
  last = path.last() else return false
  at = end - start.encoding.unit_size
  start.encoding.unit_in(start.bytes, at) == Int(last)
    and (spells(start, at, path[..path.size - 1]) or (last == '/' and spells(start, at, path)))
}

// Whether an old location is written at `at` in 8-bit text with no escapes, between delimiters, as
// in `home="/opt/app/bin"` or a C string, and isn't the start of a real neighbor's path.
pub spec fn Targets.is_plainly_at(self, bytes: [u8], at: Size, path: Location) -> Bool {
  start = Cursor { bytes, encoding: :narrow, at }
  @locations.has(path)
    and appears_at(bytes, path.bytes, at)
    and boundary.is_clear_start(bytes[..at])
    and boundary.is_clear_end(bytes[at + path.bytes.size..])
    and (every byte in path.bytes { byte is not 0 | '\\' | '%' | '&' })
    and (every neighbor in @lookalikes { read_path(start, neighbor.bytes) is none })
    // Otherwise, after a zero, the same bytes could be another location in wide text.
    and (every known in @locations { known.bytes[1] < 0x80 })
}
