// The ways that a file stores characters: as bytes, or as wide units in either byte order.

part proofs/encoding

pub type UnitSize = Int where 1 <= it <= 4

pub table Encoding | unit_size: UnitSize | is_big_endian: Bool | title: Str {
  narrow           | 1                   | false               | "8-bit"
  utf16le          | 2                   | false               | "UTF-16LE"
  utf16be          | 2                   | true                | "UTF-16BE"
  utf32le          | 4                   | false               | "UTF-32LE"
  utf32be          | 4                   | true                | "UTF-32BE"
}

// Returns the unit at a byte offset, or none if it isn't all there.
pub fn Encoding.unit_at(self, bytes: [u8], at: Int) -> u32? {
  claim result == @unit_in(bytes, at)

  match self {
    :narrow => u32(try bytes.get(at))
    :utf16le => u32(try bytes.le16(at))
    :utf16be => u32(try bytes.be16(at))
    :utf32le => bytes.le32(at)
    :utf32be => bytes.be32(at)
  }
}

// The same, as arithmetic on the bytes.
pub spec fn Encoding.unit_in(self, bytes: [u8], at: Int) -> Int? {
  if at < 0 or at + @unit_size > bytes.size { return none }
  match self {
    :narrow => Int(bytes[at])
    :utf16le => pair(bytes[at + 1], bytes[at])
    :utf16be => pair(bytes[at], bytes[at + 1])
    :utf32le => 0x1_0000 * pair(bytes[at + 3], bytes[at + 2]) + pair(bytes[at + 1], bytes[at])
    :utf32be => 0x1_0000 * pair(bytes[at], bytes[at + 1]) + pair(bytes[at + 2], bytes[at + 3])
  }
}

spec fn pair(high: Int, low: Int) -> Int { 0x100 * high + low }

// Where an ASCII character's own byte is in its unit.
pub fn Encoding.ascii_offset(self) -> Int {
  if @is_big_endian { @unit_size - 1 } else { 0 }
}

// Reads forward through bytes, a unit at a time.
pub data Cursor { bytes: [u8], encoding: Encoding, at: Int }

pub fn Cursor.peek(self) -> u32? { @encoding.unit_at(@bytes, @at) }

pub fn Cursor.next(edit self) -> u32? {
  unit = try @peek()
  @at += @encoding.unit_size
  unit
}

// Passes over this ASCII text if it comes next, and otherwise doesn't move.
pub fn Cursor.accept(edit self, text: Str) -> Bool {
  claim every at in old @at..@at { @bytes[at] == 0 or text.bytes.has(@bytes[at]) }
  claim result == (old self).is_at(text)
  claim if result { @has_moved(old self, text.size, text.size) } else { self == old self }

  start = @at
  for byte in text.bytes {
    if @next() != u32(byte) {
      @at = start
      return false
    }
  }

  true
}

// An ASCII character in wide text has a zero beside it. This is only for speed.
pub fn may_be_wide(bytes: [u8], anchor: Size) -> Bool {
  bytes.get(anchor + 1) == 0 or bytes.get(anchor - 1) == 0
}

// Returns the first wide reading that `is_wanted` accepts, of a unit whose only nonzero byte is at
// `anchor`. Among zeros, wide text also reads as the other byte order, from a few bytes away, so
// the aligned reading goes first.
pub fn wide_start(bytes: [u8], anchor: Size, is_wanted: fn(Cursor) -> Bool) -> Cursor? {
  for (little, big) in [(Encoding.utf32le, Encoding.utf32be), (:utf16le, :utf16be)] {
    is_big_aligned = (anchor + 1) % big.unit_size == 0
    for encoding in if is_big_aligned { [big, little] } else { [little, big] } {
      start = Cursor { bytes, encoding, at: anchor - encoding.ascii_offset() }
      if is_wanted(start) { return start }
    }
  }

  none
}

pub fn is_high_surrogate(unit: u32) -> Bool { unit is 0xd800..=0xdbff }

// Returns the character that UTF-16 writes as these two units.
pub fn join_surrogates(high: u32, low: u32) -> Char? {
  if not is_high_surrogate(high) or low is not 0xdc00..=0xdfff { return none }
  Char.of(0x10000 + (high - 0xd800) * 0x400 + (low - 0xdc00))
}
