// Reads one character of a path, whether it's written as itself or as an escape.
import ./encoding { Cursor, is_high_surrogate, join_surrogates }

part proofs/symbols

// `units_per_byte` is the most that this kind of escape usually takes for a byte of a path.
pub table Escape | units_per_byte: u8 | title: Str {
  backslash      | 6                  | "backslash-escaped"
  percent        | 3                  | "percent-encoded"
  entity         | 6                  | "XML-escaped"
}

// No escape that's read here takes more units for a byte than `\U0000002f` does.
pub const max_units_per_byte = 10

// Narrow text and escapes such as %C3 give a byte at a time. The others give whole characters.
pub type Symbol = byte(u8) | char(Char)

// ASCII is always a byte, so that `==` works on it.
fn symbol_of(char: Char) -> Symbol {
  if Int(char) < 0x80 { :byte(u8(Int(char))) } else { :char(char) }
}

pub fn Symbol.add_to(self, edit bytes: List<u8>) {
  match self {
    :byte(byte) => bytes.push(byte)
    :char(char) => bytes.extend("{char}")
  }
}

// Returns how many bytes of the path this stands for at `at`, or none if something else is there.
pub fn Symbol.size_in(self, path: [u8], at: Int) -> Size? {
  match self {
    :byte(byte) => if path.get(at) == byte { 1 } else { none }
    :char(char) => if path.decode_char(at) is some((found, size)) and found == char {
      size
    } else {
      none
    }
  }
}

// Reads what comes next as itself. After none, the cursor may have moved.
pub inline fn read_literal(edit cursor: Cursor) -> Symbol? {
  claim cursor.has_moved(old cursor, if (old cursor).peek() is none { 0 } else { 1 }, 2)
  claim result is none or (old cursor).peek() is not none
  claim never panics
  claim terminates

  unit = try cursor.next()
  if cursor.encoding is :narrow { return :byte(u8(unit)) }
  if cursor.encoding.unit_size == 2 and is_high_surrogate(unit) {
    return :char(try join_surrogates(unit, try cursor.next()))
  }

  symbol_of(try Char.of(unit))
}

// Reads the escape that comes next. If there's none, the cursor doesn't move.
pub fn read_escape(edit cursor: Cursor) -> (Symbol, Escape)? {
  claim if result is some((meaning, _)) { hides_no_delimiter(old cursor, cursor, meaning) }
  claim if result is some((meaning, _)) {
    (old cursor).unit(0) is some(0x5c | 0x25 | 0x26)
      and may_come_second((old cursor).unit(1), meaning)
  }

  claim if result is some((meaning, _)) {
    cursor.has_moved(old cursor, 2, most_units(meaning))
  } else {
    cursor == old cursor
  }

  claim never panics
  claim terminates

  escape = try escape_begun_by(try cursor.peek())
  start = cursor.at
  _ = cursor.next()
  meaning = match escape {
    :backslash => after_backslash(edit cursor)
    :percent => after_percent(edit cursor)
    :entity => after_ampersand(edit cursor)
  }

  if meaning is none { cursor.at = start }
  (try meaning, escape)
}

// Reads what comes next, whether or not it's escaped. After none, the cursor may have moved.
pub inline fn read_symbol(edit cursor: Cursor) -> Symbol? {
  claim if result is some(:byte(byte)) { cursor.has_passed_only(old cursor, byte) }
  claim if result is some(:char(_)) and cursor.encoding is :narrow {
    cursor.has_passed_only(old cursor, 0)
  }

  claim cursor.has_moved(old cursor, if (old cursor).peek() is none { 0 } else { 1 }, 12)
  claim result is none or (old cursor).peek() is not none
  claim never panics
  claim terminates

  if read_escape(edit cursor) is some((meaning, _)) { meaning } else { read_literal(edit cursor) }
}

// A quoted string doubles the backslash before these in a pattern or a command, as in "app\\.old".
pub const doubled_before = ascii_set(".-+ ")

// Reads such an escape. If none comes next, the cursor doesn't move.
pub fn read_doubled(edit cursor: Cursor) -> Symbol? {
  start = cursor.at
  if not cursor.accept(`\\`) { return none }
  if cursor.next() is some(unit) and u8.of(unit) is some(byte) and doubled_before.has(byte) {
    return :byte(byte)
  }

  cursor.at = start
  none
}

// Returns all that's left as UTF-8, with its escapes undone. A wide unit that isn't a character
// becomes a byte that isn't UTF-8.
pub fn unescape(start: Cursor, reads_doubled: Bool = false) -> List<u8> {
  require 0 <= start.at and start.bytes.size - start.at <= 1 << 16
  claim result.size <= 1 << 18
  claim if first_symbol(start, reads_doubled) is some(:byte(first)) { result.first() == first }
  claim if start.encoding is :narrow
      and start.at < start.bytes.size
      and start.bytes[start.bytes.size - 1] is '"' | '\'' | ':' | '=' {
    result.last() == start.bytes.last()
  }

  claim result.is_empty() == (start.unit(0) is none)
  claim if is_plain(start.unit(0)) {
    start.unit(0) == Int(result[0])
      and (not is_plain(start.unit(1)) or (result.size >= 2 and start.unit(1) == Int(result[1])))
  }

  claim never panics
  claim terminates

  var cursor = start, text = List<u8>()
  while cursor.peek() is not none {
    invariant text.size <= 4 * (cursor.at - start.at) and cursor.at - start.at <= 1 << 16
    invariant text.is_empty() == (cursor.at == start.at)
      and (text.is_empty() or start.unit(0) is not none)
    invariant if first_symbol(start, reads_doubled) is some(:byte(first)) {
      text.is_empty() or text[0] == first
    }

    invariant if is_plain(start.unit(0)) and not text.is_empty() {
      start.unit(0) == Int(text[0])
        and (text.size > 1 or cursor.at == start.at + start.encoding.unit_size)
        and (text.size == 1 or not is_plain(start.unit(1)) or start.unit(1) == Int(text[1]))
    }

    if reads_doubled and cursor.peek() == u32('\\') and read_doubled(edit cursor) is some(doubled) {
      doubled.add_to(edit text)
    } else {
      (read_symbol(edit cursor) else :byte(0xff)).add_to(edit text)
    }
  }

  text
}

fn escape_begun_by(unit: u32) -> Escape? {
  match try u8.of(unit) {
    '\\' => :backslash
    '%' => :percent
    '&' => :entity
    else => none
  }
}

// A URL inside another has its slashes escaped twice.
fn after_percent(edit cursor: Cursor) -> Symbol? {
  claim if result is some(meaning) { hides_no_delimiter(old cursor, cursor, meaning) }
  claim if result is some(meaning) { may_come_second((old cursor).unit(0), meaning) }
  claim cursor.has_moved(old cursor, if result is none { 0 } else { 1 }, most_units(result) - 1)

  if cursor.accept("252F") or cursor.accept("252f") { return :byte('/') }
  read_byte(edit cursor, 16, 2, 2)
}

// Covers C, JSON, Java's properties, shells, regular expressions and fstab.
fn after_backslash(edit cursor: Cursor) -> Symbol? {
  claim if result is some(meaning) { hides_no_delimiter(old cursor, cursor, meaning) }
  claim if result is some(meaning) { may_come_second((old cursor).unit(0), meaning) }
  claim cursor.has_moved(old cursor, if result is none { 0 } else { 1 }, most_units(result) - 1)

  // JSON inside another string has its slashes escaped twice.
  if cursor.accept(`\\/`) or cursor.accept(`\/`) { return :byte('/') }

  first = try u8.of(try cursor.peek())
  if first.is_digit() { return read_byte(edit cursor, 8, 1, 3) }

  _ = cursor.next()
  match first {
    'x' => read_byte(edit cursor, 16, 2, 2)
    'u' => symbol_of(try read_utf16_escape(edit cursor))
    'U' => symbol_of(try Char.of(try read_number(edit cursor, 16, 8, 8)))
    'n' => :byte('\n')
    'r' => :byte('\r')
    't' => :byte('\t')
    ' '..='~' if not first.is_letter() => :byte(first)
    else => none
  }
}

fn read_utf16_escape(edit cursor: Cursor) -> Char? {
  claim result is none or cursor.has_passed_only(old cursor, 0)

  unit = try read_number(edit cursor, 16, 4, 4)
  if not is_high_surrogate(unit) { return Char.of(unit) }
  if not cursor.accept(`\u`) { return none }
  join_surrogates(unit, try read_number(edit cursor, 16, 4, 4))
}

table NamedEntity | text: Str | byte: u8 {
  ampersand       | "amp;"    | '&'
  apostrophe      | "apos;"   | '\''
  quote           | "quot;"   | '"'
  less            | "lt;"     | '<'
  greater         | "gt;"     | '>'
  slash           | "sol;"    | '/'
}

fn after_ampersand(edit cursor: Cursor) -> Symbol? {
  claim if result is some(meaning) { hides_no_delimiter(old cursor, cursor, meaning) }
  claim if result is some(meaning) { may_come_second((old cursor).unit(0), meaning) }
  claim cursor.has_moved(old cursor, if result is none { 0 } else { 1 }, most_units(result) - 1)

  if cursor.accept("#") {
    read_numbered_entity(edit cursor)
  } else {
    read_named_entity(edit cursor)
  }
}

fn read_numbered_entity(edit cursor: Cursor) -> Symbol? {
  claim if result is some(meaning) { hides_no_delimiter(old cursor, cursor, meaning) }

  code = if cursor.accept("x") or cursor.accept("X") {
    try read_number(edit cursor, 16, 1, 6)
  } else {
    try read_number(edit cursor, 10, 1, 7)
  }

  if cursor.accept(";") { symbol_of(try Char.of(code)) } else { none }
}

fn read_named_entity(edit cursor: Cursor) -> Symbol? {
  claim if result is some(meaning) { hides_no_delimiter(old cursor, cursor, meaning) }
  claim match NamedEntity.all.first_where(entity => (old cursor).is_at(entity.text)) {
    some(entity) => result == :byte(entity.byte)
      and cursor.has_moved(old cursor, entity.text.size, entity.text.size)
    none => result is none and cursor == old cursor
  }

  for entity in NamedEntity.all {
    if cursor.accept(entity.text) { return :byte(entity.byte) }
  }

  none
}

type Radix = u32 where 2 <= it <= 16

fn read_byte(edit cursor: Cursor, radix: Radix, min_digits: Int, max_digits: Int) -> Symbol? {
  :byte(try u8.of(try read_number(edit cursor, radix, min_digits, max_digits)))
}

fn read_number(edit cursor: Cursor, radix: Radix, min_digits: Int, max_digits: Int) -> u32? {
  require 0 <= min_digits <= max_digits <= 8
  claim cursor.has_passed_only(old cursor, 0)
  spec found = digits_at(old cursor, radix, max_digits)
  claim cursor.at == old cursor.at + found.size * cursor.encoding.unit_size
  claim if result is some(value) {
    found.size >= min_digits and value == value_of(found, radix)
  } else {
    found.size < min_digits
  }

  claim cursor.has_moved(old cursor, if result is none { 0 } else { min_digits }, max_digits)

  var number: u32 = 0, digits = 0
  while digits < max_digits {
    invariant cursor.has_moved(old cursor, digits, digits)
    invariant cursor.has_passed_only(old cursor, 0)
    invariant digits_at(old cursor, radix, digits).size == digits
    invariant number == value_of(digits_at(old cursor, radix, digits), radix)

    digit = peek_digit(cursor, radix) else break
    number = number * radix + digit
    digits += 1
    _ = cursor.next()
  }

  prove every limit in digits..max_digits + 1 {
    digits_at(old cursor, radix, limit) == digits_at(old cursor, radix, digits)
  }

  if digits >= min_digits { number } else { none }
}

fn peek_digit(cursor: Cursor, radix: Radix) -> u32? {
  byte = try u8.of(try cursor.peek())
  u32(try byte.to_digit(radix))
}
