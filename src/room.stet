// Measures what a binary field can hold. Its room is the bytes of the old location and no more: the
// rest of the path has to stay, and zeros after the string may belong to something else.
import ./location { Location }
import ./matching { Match, SlashUnits, Spelling }
import ./symbols { Escape }

pub fn fits(field: Match, new: Location) -> Bool {
  claim result == (written_size(new.bytes, field.spelling) <= field.size)

  // In a plain field, a new location fits exactly if it's no longer than what it replaces.
  claim if field.spelling == Spelling {} { result == (new.bytes.size <= field.size) }

  claim if is_ordinary_path(new) and new.bytes.size <= longest_for(field) { result }

  bytes_needed(field.spelling, new) <= field.size
}

// The size of the new location, once it's spelled as the old one was. That's exact without escapes.
// With them, it supposes that every character that might be escaped is.
pub fn bytes_needed(spelling: Spelling, new: Location) -> Int {
  claim result == written_size(new.bytes, spelling)

  units_needed(spelling, new.bytes) * spelling.encoding.unit_size
}

// The same, from the formats themselves. It shares no count and no table with the code.
pub spec fn written_size(path: [u8], spelling: Spelling) -> Int {
  units = written_units(path, spelling)
  match spelling.encoding {
    :narrow => units
    :utf16le | :utf16be => 2 * units
    :utf32le | :utf32be => 4 * units
  }
}

spec fn written_units(path: [u8], spelling: Spelling) -> Int {
  if spelling.escape is some(escape) {
    path.sum(byte => escaped_size(byte, escape, spelling.slash_units))
  } else if spelling.encoding is :narrow or not is_utf8(path) {
    path.size
  } else if spelling.encoding is :utf16le | :utf16be {
    utf16_of_utf8(path).size
  } else {
    utf8_chars(path).size
  }
}

// A long slash, as in %252F, shows that everything is escaped twice.
spec fn escaped_size(byte: u8, escape: Escape, slash_units: Int) -> Int {
  if byte == '/' { return slash_units }
  if is_ordinary_byte(byte) { return 1 }
  sample = match escape {
    :backslash => `\u00e9`
    :percent => "%E9"
    :entity => "&#233;"
  }

  max(sample.size, slash_units)
}

fn units_needed(spelling: Spelling, path: [u8]) -> Int {
  claim result == written_units(path, spelling)

  slashes = path.count(byte => byte == '/')
  unusual = path.count(byte => not is_ordinary(byte))
  if spelling.escape is some(escape) {
    proof escapes_add_up(path, escape, spelling.slash_units)
    unusual_units = max(Int(escape.units_per_byte), spelling.slash_units)
    return path.size + slashes * (spelling.slash_units - 1) + unusual * (unusual_units - 1)
  }

  proof if is_utf8(path) { characters_add_up(path) }
  if unusual == 0 or spelling.encoding is :narrow { return path.size }
  text = path.utf8() else return path.size  // In an older character set, a byte is at most a unit.
  pairs = if spelling.encoding.unit_size == 2 { path.count(byte => byte >= 0xf0) } else { 0 }
  text.char_count() + pairs
}

// The length up to which every ordinary location fits the field. Where slashes are escaped, the
// worst is one like /a/b/c, so a longer one with fewer slashes may fit too.
pub fn longest_for(field: Match) -> Size {
  // Nothing beyond the existing string is counted on, and no more of it is wasted than has to be.
  claim worst_bytes(field.spelling, result) <= field.size < worst_bytes(field.spelling, result + 1)

  units = field.size / field.spelling.encoding.unit_size
  slash_and_letter = field.spelling.slash_units + 1
  2 * (units / slash_and_letter) + min(units % slash_and_letter, 1)
}

spec fn worst_bytes(spelling: Spelling, length: Int) -> Int {
  (length + length / 2 * (spelling.slash_units - 1)) * spelling.encoding.unit_size
}

// No spelling has to escape these, apart from the slash.
fn is_ordinary(byte: u8) -> Bool {
  byte.is_letter() or byte.is_digit() or byte is '/' | '.' | '_' | '-'
}

pub spec fn is_ordinary_path(path: Location) -> Bool {
  every byte in path.bytes { is_ordinary_byte(byte) }
}

spec fn is_ordinary_byte(byte: u8) -> Bool {
  byte is 'a'..='z' | 'A'..='Z' | '0'..='9' | '/' | '.' | '_' | '-'
}

proof fn escapes_add_up(path: [u8], escape: Escape, slash_units: SlashUnits) {
  claim path.sum(byte => escaped_size(byte, escape, slash_units))
    == path.size
      + path.count(byte => byte == '/') * (slash_units - 1)
      + path.count(byte => not is_ordinary(byte)) * (
        max(Int(escape.units_per_byte), slash_units) - 1
      )

  if not path.is_empty() { escapes_add_up(path[..path.size - 1], escape, slash_units) }
}

proof fn characters_add_up(path: [u8]) {
  require is_utf8(path)
  decreases path.size
  claim utf8_chars(path).size == path.char_count()
  claim utf16_of_utf8(path).size == utf8_chars(path).size + path.count(byte => byte >= 0xf0)
  claim if path.all(byte => byte < 0x80) { utf8_chars(path).size == path.size }

  unfold utf16_of_utf8(path)
  if not path.is_empty() { characters_add_up(path[utf8_width(path[0])..]) }
}
