// Works out from a file's bytes whether it's text, whose length may change, or binary.
import ./compression
import ./encoding { Encoding }

pub type Contents = text(Encoding) | script | binary

// Returns none unless it's text.
pub fn Contents.encoding(self) -> Encoding? {
  match self {
    :text(encoding) => encoding
    :script => :narrow
    :binary => none
  }
}

// What a file's bytes show of whether it's compressed.
pub type Clues {
  pub readonly head: List<u8> = [],
  pub readonly has_signature: Bool = false,
  pub readonly has_control: Bool = false,
  pub readonly has_zero: Bool = false,
  pub readonly file: ProofOnly<List<u8>> = proof_only([]),
}
  claim @head == head_of(@file)
  claim @has_signature == compression.begins_with_signature(@file)
  claim @has_control == has_control(@file, encoding_of(@file))
  claim @has_zero == @file.has(0)

// For bytes that aren't a whole file, such as a zip's own.
pub fn Clues.of_no_bytes() -> Clues { Clues {} }

// Is given a whole file in pieces, since a script may have a binary payload far from its start.
pub type Sniffer {
  head: List<u8> = [],
  unchecked: List<u8> = [],
  pub readonly has_binary_unit: Bool = false,
  has_zero: Bool = false,
  pub readonly file: ProofOnly<List<u8>> = proof_only([]),  // all the pieces so far
}
  claim @head == head_of(@file)
  claim @has_zero == @file.has(0)
  // Each whole unit has been checked, once the head has shown how wide a unit is.
  claim if @has_binary_unit {
    @head.size == head_size and has_control(@file, guess_encoding(@head))
  } else if @head.size == head_size {
    encoding = guess_encoding(@head)
    not has_control(@file, encoding)
      and @unchecked == @file[@file.size - @file.size % encoding.unit_size..]
  } else {
    @unchecked == @file
  }

// Enough for each compressor's signature.
const head_size = 16

pub fn Sniffer.new() -> Sniffer {
  claim result.file.is_empty()

  Sniffer {}
}

pub fn Sniffer.add(edit self, piece: [u8]) {
  claim @file == old @file + piece

  @file = proof_only(@file + piece)
  @has_zero = @has_zero or piece.find(0) is not none
  if @has_binary_unit { return }
  @head.extend(piece.first_items(head_size - @head.size))
  @unchecked.extend(piece)
  if @head.size == head_size and check_whole_units(edit @unchecked, guess_encoding(@head)) {
    @has_binary_unit = true
  }
}

pub fn Sniffer.is_wide(self) -> Bool { guess_encoding(@head) is not :narrow }

pub fn Sniffer.finish(take self) -> (Contents, Clues) {
  // The judgment is that of the whole file, wherever a binary byte and the cuts fall.
  claim (result.0 is :binary) == is_binary(@file)
  claim if not is_binary(@file) { (result.0 is :script) == @file.starts_with("#!") }
  claim if not is_binary(@file) { result.0.encoding() == encoding_of(@file) }
  claim result.1.file == @file

  encoding = guess_encoding(@head)
  has_binary = check_whole_units(edit @unchecked, encoding) or @has_binary_unit
  has_signature = compression.has_signature(@head)

  // A PDF or a static library may be all text, but it records the offsets of its parts.
  has_offsets = @head.starts_with("%PDF-") or @head.starts_with("!<arch>")
  is_text = not (has_binary or has_offsets or has_signature) and @unchecked.is_empty()
  judged: Contents = if not is_text {
    :binary
  } else if @head.starts_with("#!") {
    :script
  } else {
    :text(encoding)
  }

  (
    judged,
    Clues { head: @head, has_signature, has_control: has_binary, has_zero: @has_zero, file: @file },
  )
}

// What makes a whole file binary, with no thought of pieces.
pub spec fn is_binary(file: [u8]) -> Bool {
  encoding = encoding_of(file)
  has_control(file, encoding)
    or file.size % encoding.unit_size != 0
    or file.starts_with("%PDF-")
    or file.starts_with("!<arch>")
    or compression.is_packed(file)
}

pub spec fn encoding_of(file: [u8]) -> Encoding { guess_encoding(head_of(file)) }

spec fn head_of(file: [u8]) -> [u8] { file[..min(file.size, head_size)] }

pub spec fn has_control(file: [u8], encoding: Encoding) -> Bool {
  any at in 0..file.size { is_control_at(file, at, encoding) }
}

// A wide unit that can't be a character counts too.
spec fn is_control_at(file: [u8], at: Int, encoding: Encoding) -> Bool {
  at % encoding.unit_size == 0
    and encoding.unit_in(file, at) is some(unit)
    and (unit is 0..=6 | 0x0e..=0x19 | 0x1c..=0x1f | 0xffff or unit > 0x10ffff)
}

// An executable or a script begins with two ASCII characters, so it can't pass for wide text.
pub proof fn a_zero_byte_is_binary(file: [u8]) {
  require file.size >= 2, file[0] is 1..=0x7f, file[1] is 1..=0x7f
  claim if file.has(0) { is_binary(file) }
}

// Removes the whole units, and returns whether any of them was binary.
fn check_whole_units(edit bytes: List<u8>, encoding: Encoding) -> Bool {
  claim result == has_control(old bytes, encoding)
  claim bytes == (old bytes)[old bytes.size - old bytes.size % encoding.unit_size..]

  is_found = has_binary_unit(bytes, encoding)
  bytes.remove_range(0, bytes.size - bytes.size % encoding.unit_size)
  is_found
}

// Wide text has to begin with a byte-order mark, or with two Latin characters.
fn guess_encoding(head: [u8]) -> Encoding {
  claim result is :narrow or begins_as(head, result)
  claim if result is :narrow {
    every wide in Encoding.all { wide is :narrow or not begins_as(head, wide) }
  }

  for encoding in [Encoding.utf32le, :utf32be, :utf16le, :utf16be] {
    first = encoding.unit_at(head, 0)
    second = encoding.unit_at(head, encoding.unit_size)
    if first == 0xfeff or (first is some(1..=0xff) and second is some(1..=0xff)) { return encoding }
  }

  :narrow
}

spec fn begins_as(head: [u8], encoding: Encoding) -> Bool {
  (first, second) = (encoding.unit_in(head, 0), encoding.unit_in(head, encoding.unit_size))
  first == 0xfeff or (first is some(1..=0xff) and second is some(1..=0xff))
}

// The control characters, but for those that old text has: bell to CR, DOS's end of file and
// escape.
const binary_bytes = ascii_set_where(byte => byte < 0x20 and byte is not 7..=13 | 0x1a | 0x1b)

fn has_binary_unit(bytes: [u8], encoding: Encoding) -> Bool {
  claim result == has_control(bytes, encoding)

  if encoding is :narrow { return bytes.find_in(binary_bytes) is not none }
  for at in 0..bytes.size by encoding.unit_size {
    invariant at % encoding.unit_size == 0

    unit = encoding.unit_at(bytes, at) else break
    if unit == 0xffff or unit > 0x10ffff or (unit < 0x20 and binary_bytes.has(u8(unit))) {
      return true
    }
  }

  false
}
