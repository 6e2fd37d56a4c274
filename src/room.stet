// Measures what a binary field can hold. Its room is the bytes of the old location and no more: the
// rest of the path has to stay, and zeros after the string may belong to something else.
import ./location { Location }
import ./matching { Match, Spelling }

pub fn fits(field: Match, new: Location) -> Bool {
  // In a plain field, a new location fits exactly if it's no longer than what it replaces.
  claim if field.spelling == Spelling {} { result == (new.bytes.size <= field.size) }

  claim if is_ordinary_path(new) and new.bytes.size <= longest_for(field) { result }

  bytes_needed(field.spelling, new) <= field.size
}

// The size of the new location, once it's spelled as the old one was. That's exact without escapes.
// With them, it supposes that every character that might be escaped is.
pub fn bytes_needed(spelling: Spelling, new: Location) -> Int {
  units_needed(spelling, new.bytes) * spelling.encoding.unit_size
}

fn units_needed(spelling: Spelling, path: [u8]) -> Int {
  slashes = path.count(byte => byte == '/')
  unusual = path.count(byte => not is_ordinary(byte))
  if spelling.escape is some(escape) {
    unusual_units = max(Int(escape.units_per_byte), spelling.slash_units)
    return path.size + slashes * (spelling.slash_units - 1) + unusual * (unusual_units - 1)
  }

  if unusual == 0 or spelling.encoding is :narrow { return path.size }
  text = path.utf8() else return path.size  // In an older character set, a byte is at most a unit.
  pairs = if spelling.encoding.unit_size == 2 { path.count(byte => byte >= 0xf0) } else { 0 }
  text.char_count() + pairs
}

// The length up to which every ordinary location fits the field. Where slashes are escaped, the
// worst is one like /a/b/c, so a longer one with fewer slashes may fit too.
pub fn longest_for(field: Match) -> Size {
  // Nothing beyond the existing string is counted on, and no more of it is wasted than has to be.
  claim worst_bytes(field.spelling, result) <= field.size < worst_bytes(field.spelling, result + 1)

  units = field.size / field.spelling.encoding.unit_size
  slash_and_letter = field.spelling.slash_units + 1
  2 * (units / slash_and_letter) + min(units % slash_and_letter, 1)
}

spec fn worst_bytes(spelling: Spelling, length: Int) -> Int {
  (length + length / 2 * (spelling.slash_units - 1)) * spelling.encoding.unit_size
}

// No spelling has to escape these, apart from the slash.
fn is_ordinary(byte: u8) -> Bool {
  byte.is_letter() or byte.is_digit() or byte is '/' | '.' | '_' | '-'
}

pub spec fn is_ordinary_path(path: Location) -> Bool {
  every byte in path.bytes {
    byte is 'a'..='z' | 'A'..='Z' | '0'..='9' | '/' | '.' | '_' | '-'
  }
}
