// Cuts out the text around a match, so that a person can recognize it.
import ./encoding { Cursor, Encoding }
import ./matching { Match }
import ./source { Source }
import ./symbols

pub data Excerpted { found: Match, excerpt: List<u8> }

pub spec fn matches_of(all: [Excerpted]) -> [Match] { all.map(one => one.found) }

pub fn read(edit source: Source, found: Match) -> List<u8> {
  (start, end) = span(found)
  known_end = max(source.size(), found.offset + found.size)
  excerpt(source.read(start, min(end, known_end) - start), found)
}

const units_before = 24
const units_after = 40

// Returns the offsets between which `excerpt` wants a file's bytes. The file may end sooner.
pub fn span(found: Match) -> (Size, Size) {
  unit = found.spelling.encoding.unit_size
  (
    found.offset - min(found.offset / unit, units_before) * unit,
    found.offset + found.size + units_after * unit,
  )
}

// `bytes` are those of the match's span. Escapes are kept as they're written.
pub fn excerpt(bytes: [u8], found: Match) -> List<u8> {
  encoding = found.spelling.encoding
  start = found.offset - span(found).0
  before = narrowed(bytes[..start], encoding)
  rest = narrowed(bytes[start..], encoding)
  from = if before.find_last_where(ends_string) is some(at) { at + 1 } else { 0 }
  concat([before[from..].trim_start(), rest[..rest.find_where(ends_string) else rest.size]])
}

const not_a_character: u8 = 0xff

fn ends_string(byte: u8) -> Bool { byte < 0x20 or byte == not_a_character }

fn narrowed(bytes: [u8], encoding: Encoding) -> List<u8> {
  var cursor = Cursor { bytes, encoding, at: 0 }, text = List<u8>()
  while cursor.peek() is not none {
    (symbols.read_literal(edit cursor) else :byte(not_a_character)).add_to(edit text)
  }

  text
}
