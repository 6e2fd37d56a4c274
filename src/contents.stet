// Works out from a file's bytes whether it's text, whose length may change, or binary.
import ./encoding { Encoding }

pub type Contents =
  | text
  | script
  | binary
  | packed  // Compressed, so a search of its bytes doesn't see what it holds.

// Is given a whole file in pieces, since a script may have a binary payload far from its start.
pub type Sniffer { head: List<u8> = [], unchecked: List<u8> = [], has_binary_unit: Bool = false }

// Enough for each signature below.
const head_size = 8

pub fn Sniffer.new() -> Sniffer { Sniffer {} }

pub fn Sniffer.add(edit self, piece: [u8]) {
  if @has_binary_unit { return }
  @head.extend(piece.first_items(head_size - @head.size))
  @unchecked.extend(piece)
  if @head.size == head_size { @check_whole_units() }
}

pub fn Sniffer.finish(take self) -> Contents {
  @check_whole_units()
  if packed_signatures.any(signature => @head.starts_with(signature)) { return :packed }

  // A PDF or a static library may be all text, but it records the offsets of its parts.
  has_offsets = @head.starts_with("%PDF-") or @head.starts_with("!<arch>")
  if @has_binary_unit or has_offsets or not @unchecked.is_empty() { return :binary }
  if @head.starts_with("#!") { :script } else { :text }
}

fn Sniffer.check_whole_units(edit self) {
  encoding = guess_encoding(@head)
  if has_binary_unit(@unchecked, encoding) { @has_binary_unit = true }
  @unchecked.remove_range(0, @unchecked.size - @unchecked.size % encoding.unit_size)
}

// Wide text has to begin with a byte-order mark, or with two Latin characters.
fn guess_encoding(head: [u8]) -> Encoding {
  for encoding in [Encoding.utf32le, :utf32be, :utf16le, :utf16be] {
    first = encoding.unit_at(head, 0)
    second = encoding.unit_at(head, encoding.unit_size)
    if first == 0xfeff or (first is some(1..=0xff) and second is some(1..=0xff)) { return encoding }
  }

  :narrow
}

// The control characters, but for those that old text has: bell to CR, DOS's end of file and
// escape.
const binary_bytes = ascii_set_where(byte => byte < 0x20 and byte is not 7..=13 | 0x1a | 0x1b)

fn has_binary_unit(bytes: [u8], encoding: Encoding) -> Bool {
  if encoding is :narrow { return bytes.find_in(binary_bytes) is not none }
  for at in 0..bytes.size by encoding.unit_size {
    unit = encoding.unit_at(bytes, at) else break
    if unit == 0xffff or unit > 0x10ffff or (unit < 0x20 and binary_bytes.has(u8(unit))) {
      return true
    }
  }

  false
}

const packed_signatures: List<List<u8>> = [
  ['P', 'K', 3, 4],               // zip, jar and war
  [0x1f, 0x8b],                   // gzip
  [0x1f, 0x9d],                   // compress
  ['B', 'Z', 'h'],                // bzip2
  [0xfd, '7', 'z', 'X', 'Z', 0],  // xz
  [0x28, 0xb5, 0x2f, 0xfd],       // zstd
  [0x04, 0x22, 0x4d, 0x18],       // lz4
  ['7', 'z', 0xbc, 0xaf],         // 7-Zip
  ['R', 'a', 'r', '!', 0x1a],     // RAR
  [0xed, 0xab, 0xee, 0xdb],       // RPM
]
