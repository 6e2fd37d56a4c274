// The terms in which the readers' claims describe a cursor, and a window on a file.
part of encoding

// Whether this is `start` after reading between `least` and `most` units.
pub spec fn Cursor.has_moved(self, start: Cursor, least: Int, most: Int) -> Bool {
  unit = @encoding.unit_size
  @bytes == start.bytes
    and @encoding == start.encoding
    and start.at + least * unit <= @at <= start.at + most * unit
    and (@at == start.at or (start.at >= 0 and @at <= @bytes.size))
}

// The unit that's this many ahead.
pub spec fn Cursor.unit(self, ahead: Int) -> Int? {
  @encoding.unit_in(@bytes, @at + ahead * @encoding.unit_size)
}

// Whether this is the same place as `whole`, in a window that has the next `reach` bytes of the
// file, or all that are left.
pub spec fn Cursor.is_window_on(self, whole: Cursor, reach: Int) -> Bool {
  offset = whole.at - @at
  @encoding == whole.encoding
    and 0 <= offset <= whole.bytes.size - @bytes.size
    and @bytes == whole.bytes[offset..offset + @bytes.size]
    and (@at >= 0 or offset == 0)
    and (@at + reach <= @bytes.size or offset + @bytes.size == whole.bytes.size)
}

pub spec fn Cursor.after(self, units: Int) -> Cursor {
  require -1 << 60 <= @at <= 1 << 60, 0 <= units <= 100

  Cursor { ..self, at: @at + units * @encoding.unit_size }
}

// Whether no slash, quote, colon or equals sign has been passed since `start`, other than
// `allowed`.
pub spec fn Cursor.has_passed_only(self, start: Cursor, allowed: u8) -> Bool {
  every at in start.at..@at {
    @bytes.get(at) is not some('/' | '"' | '\'' | ':' | '=') or @bytes.get(at) == allowed
  }
}

pub spec fn Cursor.is_at(self, text: [u8]) -> Bool {
  every i, byte in text { @unit(i) == Int(byte) }
}

// An anchor in a window, which holds the file's bytes from `offset` on.
pub data View { file: [u8], window: [u8], offset: Size, anchor: Size }

// Whether the window has this many bytes on each side of the anchor, or all that the file has.
pub spec fn View.has(self, before: Int, after: Int) -> Bool {
  end = @offset + @window.size
  end <= @file.size
    and @window == @file[@offset..end]
    and @offset % 4 == 0
    and @anchor < @window.size
    and (@anchor >= before or @offset == 0)
    and (@anchor + after <= @window.size or end == @file.size)
}

pub spec fn View.near(self, encoding: Encoding) -> Cursor {
  Cursor { bytes: @window, encoding, at: @anchor - encoding.ascii_offset() }
}

pub spec fn View.far(self, encoding: Encoding) -> Cursor {
  Cursor { bytes: @file, encoding, at: @offset + @anchor - encoding.ascii_offset() }
}
