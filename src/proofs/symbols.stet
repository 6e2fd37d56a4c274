// Terms for the claims on symbols, and the proof that one reads the same in a window as in the
// whole file.
part of symbols

// What the filters for speed rely on: an escape goes on in printable ASCII, and in few ways for
// `$`.
pub spec fn may_come_second(unit: Int?, meaning: Symbol) -> Bool {
  unit is some(second)
    and 0x20 <= second <= 0x7e
    and (meaning != :byte('$') or u8(second) is '$' | 'x' | '0' | '4' | 'u' | 'U' | '2' | '#')
}

// Whether a slash, a quote, a colon or an equals sign that was passed is what the symbol stands
// for.
pub spec fn hides_no_delimiter(start: Cursor, end: Cursor, symbol: Symbol) -> Bool {
  end.has_passed_only(start, if symbol is :byte(byte) { byte } else { 0 })
}

// Only a pair such as `\ud83d\ude00` takes more than a byte's share.
pub spec fn most_units(symbol: Symbol?) -> Int {
  if symbol is some(:byte(_)) { max_units_per_byte } else { 12 }
}

// An ASCII character that can't begin an escape.
pub spec fn is_plain(unit: Int?) -> Bool {
  unit is some(code) and 0 <= code < 0x80 and u8(code) is not '\\' | '%' | '&'
}

// A claim can't make a call that edits a cursor, so these return how far it moved.
pub spec fn literal_at(start: Cursor) -> (Symbol?, Int) {
  var cursor = start
  symbol = read_literal(edit cursor)
  (symbol, cursor.at - start.at)
}

pub spec fn escape_at(start: Cursor) -> ((Symbol, Escape)?, Int) {
  var cursor = start
  escape = read_escape(edit cursor)
  (escape, cursor.at - start.at)
}

pub spec fn symbol_at(start: Cursor) -> (Symbol?, Int) {
  var cursor = start
  symbol = read_symbol(edit cursor)
  (symbol, cursor.at - start.at)
}

pub spec fn doubled_at(start: Cursor) -> (Symbol?, Int) {
  var cursor = start
  symbol = read_doubled(edit cursor)
  (symbol, cursor.at - start.at)
}

pub spec fn first_symbol(start: Cursor, reads_doubled: Bool) -> Symbol? {
  if reads_doubled { doubled_at(start).0 else symbol_at(start).0 } else { symbol_at(start).0 }
}

pub proof fn symbols_are_local(window: Cursor, whole: Cursor) {
  require window.is_window_on(whole, 48)
  claim literal_at(window) == literal_at(whole)
  claim escape_at(window) == escape_at(whole)
  claim symbol_at(window) == symbol_at(whole)
  claim doubled_at(window) == doubled_at(whole)

  units_are_local(window, whole)
  if window.peek() is not none {
    percent_is_local(window.after(1), whole.after(1))
    backslash_is_local(window.after(1), whole.after(1))
    ampersand_is_local(window.after(1), whole.after(1))
  }
}

proof fn units_are_local(window: Cursor, whole: Cursor) {
  require window.is_window_on(whole, 4)
  claim window.unit(0) == whole.unit(0)
}

spec fn percent_at(start: Cursor) -> (Symbol?, Int) {
  var cursor = start
  symbol = after_percent(edit cursor)
  (symbol, cursor.at - start.at)
}

proof fn percent_is_local(window: Cursor, whole: Cursor) {
  require window.is_window_on(whole, 44)
  claim percent_at(window) == percent_at(whole)

  digits_are_local(window, whole, 16, 2)
}

spec fn backslash_at(start: Cursor) -> (Symbol?, Int) {
  var cursor = start
  symbol = after_backslash(edit cursor)
  (symbol, cursor.at - start.at)
}

proof fn backslash_is_local(window: Cursor, whole: Cursor) {
  require window.is_window_on(whole, 44)
  claim backslash_at(window) == backslash_at(whole)

  texts_are_local(window, whole, `\\/`)
  texts_are_local(window, whole, `\/`)
  units_are_local(window, whole)
  digits_are_local(window, whole, 8, 3)
  if window.peek() is not none {
    digits_are_local(window.after(1), whole.after(1), 16, 2)
    digits_are_local(window.after(1), whole.after(1), 16, 8)
    utf16_is_local(window.after(1), whole.after(1))
  }
}

spec fn utf16_at(start: Cursor) -> (Char?, Int) {
  var cursor = start
  char = read_utf16_escape(edit cursor)
  (char, cursor.at - start.at)
}

proof fn utf16_is_local(window: Cursor, whole: Cursor) {
  require window.is_window_on(whole, 40), window.at >= 0, window.at <= window.bytes.size
  claim utf16_at(window) == utf16_at(whole)

  digits_are_local(window, whole, 16, 4)
  texts_are_local(window.after(4), whole.after(4), `\u`)
  digits_are_local(window.after(6), whole.after(6), 16, 4)
}

spec fn ampersand_at(start: Cursor) -> (Symbol?, Int) {
  var cursor = start
  symbol = after_ampersand(edit cursor)
  (symbol, cursor.at - start.at)
}

proof fn ampersand_is_local(window: Cursor, whole: Cursor) {
  require window.is_window_on(whole, 44), window.at >= 0, window.at <= window.bytes.size
  claim ampersand_at(window) == ampersand_at(whole)

  texts_are_local(window, whole, "#")
  code_is_local(window.after(1), whole.after(1))
  name_is_local(window, whole)
}

spec fn code_at(start: Cursor) -> (Symbol?, Int) {
  var cursor = start
  symbol = read_numbered_entity(edit cursor)
  (symbol, cursor.at - start.at)
}

proof fn code_is_local(window: Cursor, whole: Cursor) {
  require window.is_window_on(whole, 40), window.at >= 0, window.at <= window.bytes.size + 4
  claim code_at(window) == code_at(whole)

  texts_are_local(window, whole, "x")
  texts_are_local(window, whole, "X")
  digits_are_local(window, whole, 10, 7)
  digits_are_local(window.after(1), whole.after(1), 16, 6)
  decimal = digits_at(window, 10, 7).size
  hex = 1 + digits_at(window.after(1), 16, 6).size
  texts_are_local(window.after(decimal), whole.after(decimal), ";")
  texts_are_local(window.after(hex), whole.after(hex), ";")
}

spec fn name_at(start: Cursor) -> (Symbol?, Int) {
  var cursor = start
  symbol = read_named_entity(edit cursor)
  (symbol, cursor.at - start.at)
}

proof fn name_is_local(window: Cursor, whole: Cursor) {
  require window.is_window_on(whole, 44)
  claim name_at(window) == name_at(whole)

  prove every entity in NamedEntity.all {
    window.is_at(entity.text) == whole.is_at(entity.text)
  } by {
    texts_are_local(window, whole, entity.text)
  }
}

proof fn texts_are_local(window: Cursor, whole: Cursor, text: [u8]) {
  require window.is_window_on(whole, 4 * text.size)
  claim window.is_at(text) == whole.is_at(text)
}

// The values of the digits that come next, up to a limit.
spec fn digits_at(start: Cursor, radix: Int, limit: Int) -> [Int] {
  claim result.size <= max(limit, 0)

  if limit <= 0 { return [] }
  earlier = digits_at(start, radix, limit - 1)
  if earlier.size == limit - 1
      and start.unit(limit - 1) is some(unit)
      and 0 <= unit <= 0xff
      and digit_of(u8(unit)) < radix {
    earlier + [digit_of(u8(unit))]
  } else {
    earlier
  }
}

spec fn value_of(digits: [Int], radix: Int) -> Int {
  last = digits.last() else return 0
  value_of(digits[..digits.size - 1], radix) * radix + last
}

proof fn digits_are_local(window: Cursor, whole: Cursor, radix: Int, limit: Int) {
  require window.is_window_on(whole, 4 * limit)

  claim digits_at(window, radix, limit) == digits_at(whole, radix, limit)
}
