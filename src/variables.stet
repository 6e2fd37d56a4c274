// Reads the opening of a shell variable's default or alternative value, such as ${NAME:- or ${1+.
// The name may also be !NAME, @, * or NAME[INDEX], and a new word begins after the operator. A name
// may be of any length, so it's read forward and in pieces.
import ./encoding { Cursor, Encoding, View, may_be_wide, wide_start }
import ./symbols { Symbol, read_symbol }

part proofs/variables

// The bytes that may begin a `$`, as itself or as an escape.
pub const anchors = ascii_set(`$\%&`)

// Where a word begins. `at` is its first unit's low byte, which is the same byte when wide text
// is read in the other byte order.
pub data Word { at: Int, unit_size: encoding.UnitSize }

pub fn Word.begins_at(self, cursor: Cursor) -> Bool {
  require cursor.at <= cursor.bytes.size
  claim never panics

  cursor.encoding.unit_size == @unit_size and cursor.at + cursor.encoding.ascii_offset() == @at
}

// How much of a parameter has been read. An operator may follow one that's whole.
table Progress  | is_whole: Bool {
  nothing       | false
  name          | true   // name
  bang          | false  // !
  indirect_name | true   // !name
  bracket       | false  // name[
  index         | false  // name[0
  every_index   | false  // name[@
  closed        | true   // name[0], @ or *
}

// Returns none if the parameter can't go on with this byte.
fn Progress.after(self, byte: u8) -> Progress? {
  is_in_name = byte is 'a'..='z' | 'A'..='Z' | '0'..='9' | '_'
  match (self, byte) {
    (:nothing | :name, _) if is_in_name => :name
    (:bang | :indirect_name, _) if is_in_name => :indirect_name
    (:bracket | :index, _) if is_in_name => :index
    (:nothing, '!') => :bang
    (:name, '[') => :bracket
    (:bracket, '@' | '*') => :every_index
    (:nothing, '@' | '*') | (:index | :every_index, ']') => :closed
    else => none
  }
}

// A `${` whose name is still being read.
pub type Opening { pub readonly encoding: Encoding, progress: Progress = :nothing }

// Returns the opening that begins at an anchor, and where its name starts.
pub fn opening_at(bytes: [u8], anchor: Size) -> (Opening, Int)? {
  require anchor < bytes.size
  claim result == plain_opening_at(bytes, anchor)
  claim result is none or anchors.has(bytes[anchor])
  claim if result is some((_, name_start)) { anchor < name_start <= bytes.size }
  claim never panics
  claim terminates

  if not may_open(bytes, anchor) { return none }
  wide = if may_be_wide(bytes, anchor) { wide_opening(bytes, anchor) } else { none }
  cursor = wide else Cursor { bytes, encoding: :narrow, at: anchor }
  (Opening { encoding: cursor.encoding }, try name_start(cursor))
}

// The same, without the filters that are only for speed.
pub spec fn plain_opening_at(bytes: [u8], anchor: Size) -> (Opening, Int)? {
  claim if result is some((_, name_start)) {
    every at in anchor..name_start { bytes[at] != '/' }
  }

  claim result is none or anchors.has(bytes[anchor])
  claim if result is some((_, name_start)) { anchor < name_start <= bytes.size }

  cursor = wide_opening(bytes, anchor) else Cursor { bytes, encoding: :narrow, at: anchor }
  (Opening { encoding: cursor.encoding }, try name_start(cursor))
}

fn wide_opening(bytes: [u8], anchor: Size) -> Cursor? {
  claim result?.encoding == wide_choice(bytes, anchor)
  claim if result is some(start) {
    start.bytes == bytes
      and start.at + start.encoding.ascii_offset() == anchor
      and opens(start)
      and start.encoding is not :narrow
  }

  wide_start(bytes, anchor, start => opens(start))
}

fn opens(start: Cursor) -> Bool { name_start(start) is not none }

// The second characters of `${` as it may be spelled: `${`, `$\{`, `$%7B`, `$&#123;`, `\$`, `\x24`,
// `\044`, `\44`, `\u0024`, `\U00000024`, `%24` and `&#36;`.
const second_characters = ascii_set(`{\%&$x04uU2#`)

// Rules out most anchors by the character that follows them. This is only for speed.
fn may_open(bytes: [u8], anchor: Size) -> Bool {
  claim every encoding in Encoding.all {
    result or not opens(Cursor { bytes, encoding, at: anchor - encoding.ascii_offset() })
  }

  for unit_size in [1, 2, 4] {
    next = bytes.get(anchor + unit_size) else break
    if next != 0 { return second_characters.has(next) }
  }

  false
}

fn name_start(start: Cursor) -> Int? {
  claim if result is some(end) {
    every at in start.at..end { start.bytes.get(at) != '/' }
  }

  claim if result is some(end) {
    Cursor { ..start, at: end }.has_moved(start, 2, 24)
      and start.unit(0) is some(first)
      and first < 0x80
      and anchors.has(u8(first))
      and start.unit(1) is some(second)
      and second < 0x80
      and second_characters.has(u8(second))
  }

  var cursor = start
  if read_symbol(edit cursor) is not some(:byte('$')) { return none }
  if read_symbol(edit cursor) is not some(:byte('{')) { return none }
  cursor.at
}

pub type Step = in_name(next: Int) | begins(Word) | no_word

// Reads the name's next character, or else what follows the name.
pub fn Opening.step(edit self, bytes: [u8], at: Size) -> Step {
  claim if result is :in_name(next) {
    every i in at..next { bytes.get(i) != '/' }
  }

  claim if result is :begins(word) { at < word.at <= bytes.size + 3 }
  claim if result is :in_name(next) { at < next <= bytes.size }
  claim never panics
  claim terminates

  var cursor = Cursor { bytes, encoding: @encoding, at }
  var symbol = read_symbol(edit cursor)
  if symbol is some(:byte(byte)) and @progress.after(byte) is some(further) {
    @progress = further
    return :in_name(cursor.at)
  }

  if symbol is some(:byte(':')) { symbol = read_symbol(edit cursor) }
  if @progress.is_whole and symbol is some(:byte('-' | '+' | '=' | '?')) {
    :begins(Word { at: cursor.at + @encoding.ascii_offset(), unit_size: @encoding.unit_size })
  } else {
    :no_word
  }
}
