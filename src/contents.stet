// Works out from a file's bytes whether it's text, whose length may change, or binary.
import ./encoding { Encoding }
import ./zlib

pub type Contents =
  | text(Encoding)
  | script
  | binary
  | packed(Packing)  // Compressed, so a search of its bytes doesn't see what it holds.

// A payload is what follows a script, as a .jar does its launcher.
pub type Packing = whole_file | payload

// Returns none unless it's text.
pub fn Contents.encoding(self) -> Encoding? {
  match self {
    :text(encoding) => encoding
    :script => :narrow
    :binary | :packed(_) => none
  }
}

// Is given a whole file in pieces, since a script may have a binary payload far from its start.
pub type Sniffer {
  head: List<u8> = [],
  unchecked: List<u8> = [],
  pub readonly has_binary_unit: Bool = false,
  has_zero: Bool = false,
  pub readonly file: ProofOnly<List<u8>> = proof_only([]),  // all the pieces so far
}
  claim @head == head_of(@file)
  claim @has_zero == @file.has(0)
  // Each whole unit has been checked, once the head has shown how wide a unit is.
  claim if @has_binary_unit {
    @head.size == head_size and has_control(@file, guess_encoding(@head))
  } else if @head.size == head_size {
    encoding = guess_encoding(@head)
    not has_control(@file, encoding)
      and @unchecked == @file[@file.size - @file.size % encoding.unit_size..]
  } else {
    @unchecked == @file
  }

// Enough for each signature below.
const head_size = 16

pub fn Sniffer.new() -> Sniffer {
  claim result.file.is_empty()

  Sniffer {}
}

pub fn Sniffer.add(edit self, piece: [u8]) {
  claim @file == old @file + piece

  @file = proof_only(@file + piece)
  @has_zero = @has_zero or piece.find(0) is not none
  if @has_binary_unit { return }
  @head.extend(piece.first_items(head_size - @head.size))
  @unchecked.extend(piece)
  if @head.size == head_size and check_whole_units(edit @unchecked, guess_encoding(@head)) {
    @has_binary_unit = true
  }
}

pub fn Sniffer.is_wide(self) -> Bool { guess_encoding(@head) is not :narrow }

pub fn Sniffer.finish(take self) -> Contents {
  // The judgment is that of the whole file, wherever a binary byte and the cuts fall.
  claim (result is :binary | :packed(_)) == is_binary(@file)
  claim (result is :packed(:whole_file)) == is_packed(@file)
  claim (result is :packed(:payload)) == has_payload(@file)
  claim if not is_binary(@file) { (result is :script) == @file.starts_with("#!") }
  claim if not is_binary(@file) { result.encoding() == encoding_of(@file) }

  has_binary = check_whole_units(edit @unchecked, guess_encoding(@head)) or @has_binary_unit
  if packed_signatures.any(signature => @head.starts_with(signature))
      or (has_binary and @head.starts_with(zlib.text_like_header)) {
    return :packed(:whole_file)
  }

  if @has_zero and @head.starts_with("#!") { return :packed(:payload) }

  // A PDF or a static library may be all text, but it records the offsets of its parts.
  has_offsets = @head.starts_with("%PDF-") or @head.starts_with("!<arch>")
  if has_binary or has_offsets or not @unchecked.is_empty() { return :binary }
  if @head.starts_with("#!") { :script } else { :text(guess_encoding(@head)) }
}

// What makes a whole file binary, with no thought of pieces.
pub spec fn is_binary(file: [u8]) -> Bool {
  encoding = encoding_of(file)
  has_control(file, encoding)
    or file.size % encoding.unit_size != 0
    or file.starts_with("%PDF-")
    or file.starts_with("!<arch>")
    or is_packed(file)
}

pub spec fn is_packed(file: [u8]) -> Bool {
  (any signature in packed_signatures { file.starts_with(signature) })
    or (file.starts_with("x^") and has_control(file, encoding_of(file)))
}

pub spec fn has_payload(file: [u8]) -> Bool { file.starts_with("#!") and file.has(0) }

pub spec fn encoding_of(file: [u8]) -> Encoding { guess_encoding(head_of(file)) }

spec fn head_of(file: [u8]) -> [u8] { file[..min(file.size, head_size)] }

spec fn has_control(file: [u8], encoding: Encoding) -> Bool {
  any at in 0..file.size { is_control_at(file, at, encoding) }
}

// A wide unit that can't be a character counts too.
spec fn is_control_at(file: [u8], at: Int, encoding: Encoding) -> Bool {
  at % encoding.unit_size == 0
    and encoding.unit_in(file, at) is some(unit)
    and (unit is 0..=6 | 0x0e..=0x19 | 0x1c..=0x1f | 0xffff or unit > 0x10ffff)
}

// An executable or a script begins with two ASCII characters, so it can't pass for wide text.
pub proof fn a_zero_byte_is_binary(file: [u8]) {
  require file.size >= 2, file[0] is 1..=0x7f, file[1] is 1..=0x7f
  claim if file.has(0) { is_binary(file) }
}

// Removes the whole units, and returns whether any of them was binary.
fn check_whole_units(edit bytes: List<u8>, encoding: Encoding) -> Bool {
  claim result == has_control(old bytes, encoding)
  claim bytes == (old bytes)[old bytes.size - old bytes.size % encoding.unit_size..]

  is_found = has_binary_unit(bytes, encoding)
  bytes.remove_range(0, bytes.size - bytes.size % encoding.unit_size)
  is_found
}

// Wide text has to begin with a byte-order mark, or with two Latin characters.
fn guess_encoding(head: [u8]) -> Encoding {
  claim result is :narrow or begins_as(head, result)
  claim if result is :narrow {
    every wide in Encoding.all { wide is :narrow or not begins_as(head, wide) }
  }

  for encoding in [Encoding.utf32le, :utf32be, :utf16le, :utf16be] {
    first = encoding.unit_at(head, 0)
    second = encoding.unit_at(head, encoding.unit_size)
    if first == 0xfeff or (first is some(1..=0xff) and second is some(1..=0xff)) { return encoding }
  }

  :narrow
}

spec fn begins_as(head: [u8], encoding: Encoding) -> Bool {
  (first, second) = (encoding.unit_in(head, 0), encoding.unit_in(head, encoding.unit_size))
  first == 0xfeff or (first is some(1..=0xff) and second is some(1..=0xff))
}

// The control characters, but for those that old text has: bell to CR, DOS's end of file and
// escape.
const binary_bytes = ascii_set_where(byte => byte < 0x20 and byte is not 7..=13 | 0x1a | 0x1b)

fn has_binary_unit(bytes: [u8], encoding: Encoding) -> Bool {
  claim result == has_control(bytes, encoding)

  if encoding is :narrow { return bytes.find_in(binary_bytes) is not none }
  for at in 0..bytes.size by encoding.unit_size {
    invariant at % encoding.unit_size == 0

    unit = encoding.unit_at(bytes, at) else break
    if unit == 0xffff or unit > 0x10ffff or (unit < 0x20 and binary_bytes.has(u8(unit))) {
      return true
    }
  }

  false
}

const packed_signatures: List<List<u8>> = [
  ['P', 'K', 3, 4],               // zip, jar and war
  [0x1f, 0x8b],                   // gzip
  [0x1f, 0x9d],                   // compress
  ['B', 'Z', 'h'],                // bzip2
  [0xfd, '7', 'z', 'X', 'Z', 0],  // xz
  [0x28, 0xb5, 0x2f, 0xfd],       // zstd
  [0x04, 0x22, 0x4d, 0x18],       // lz4
  ['7', 'z', 0xbc, 0xaf],         // 7-Zip
  ['R', 'a', 'r', '!', 0x1a],     // RAR
  [0xed, 0xab, 0xee, 0xdb],       // RPM
  copy "!<arch>\ndebian-".bytes,  // deb
  ['J', 'M', 1, 0, 'P', 'K'],     // jmod
  ['M', 'S', 'C', 'F', 0],        // cabinet
  ['P', 'A', 'C', 'K', 0, 0, 0],  // git's packs
  ['L', 'Z', 'I', 'P', 1],        // lzip
  [0x89, 'L', 'Z', 'O'],          // lzop
  [0x02, 0x21, 0x4c, 0x18],       // lz4's old format
  [0x50, 0x2a, 0x4d, 0x18],       // pzstd
  [0x1f, 0x1e],                   // pack
  [0x78, 0x01],                   // zlib, at its fastest. Levels 2 to 5 begin like text.
  [0x78, 0x9c],                   // zlib, by default
  [0x78, 0xda],                   // zlib, at its best
  // A split zip's first part, which may be marked as the only one.
  ['P', 'K', 7, 8, 'P', 'K', 3, 4],
  ['P', 'K', '0', '0', 'P', 'K', 3, 4],
  // lzma has no signature, so these are its settings at each level.
  [0x5d, 0, 0, 0x04, 0],
  [0x5d, 0, 0, 0x10, 0],
  [0x5d, 0, 0, 0x20, 0],
  [0x5d, 0, 0, 0x40, 0],
  [0x5d, 0, 0, 0x80, 0],
  [0x5d, 0, 0, 0x00, 1],
  [0x5d, 0, 0, 0x00, 2],
  [0x5d, 0, 0, 0x00, 4],
]
