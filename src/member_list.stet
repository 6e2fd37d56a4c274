// Finds and reads a zip's list of members, which is at its end.
must only panic explicitly

import cursor
import io
import ./source { Source, piece_size }
import ./unpacker { Packing }

pub data Unreadable {}

// Every offset here counts from the file's start.
pub data MemberList {
  start: Size,
  end: Size,
  shift: Size,  // what the zip's own offsets leave out, such as a script that was put before it
  first_header: Size,  // of any member, or else `start`
  is_in_order: Bool = true,  // of the members' headers
  is_signed: Bool = false,
} where shift <= start

// What the list says of one member. A name may be long, so it's left in the zip.
pub data ZipEntry {
  header: Size,
  name_start: Size,
  name_size: Size,
  flags: u16,
  packing: Packing,
  packed_size: Size,
  size: Size,
  checksum: u32,
}

pub fn find(edit source: Source) -> MemberList {
  end = read_end(edit source)
  if end.list_size > u64(end.at) { fail Unreadable {} }
  start = end.at - Int(end.list_size)
  if end.list_offset > u64(start) { fail Unreadable {} }

  bounds = MemberList {
    start,
    end: end.at,
    shift: start - Int(end.list_offset),
    first_header: start,
  }

  var found = bounds, count: u64 = 0, last_header = 0
  each_entry(edit source, bounds, (entry, name) => {
    count += 1
    found.first_header = min(found.first_header, entry.header)
    if entry.header < last_header { found.is_in_order = false }
    last_header = entry.header
    if is_signature(name) { found.is_signed = true }
  })

  // Before zip64, Java let a large count wrap.
  if end.count != count and end.count != count % 0x1_0000 { fail Unreadable {} }
  found
}

fn is_signature(name: [u8]) -> Bool {
  name.strip_prefix("META-INF/") is some(rest) and not rest.has('/') and rest.ends_with(".SF")
}

// The record that follows the list.
type End { at: Size, count: u64, list_size: u64, list_offset: u64 }

const end_size = 22
const locator_size = 20
const end64_size = 56
const max_comment_size = 0xffff

fn read_end(edit source: Source) -> End {
  size = source.size()
  tail_start = max(size - locator_size - end_size - max_comment_size, 0)
  tail = source.read(tail_start, size - tail_start)
  at = find_end(tail) else fail Unreadable {}
  if tail.slice(at - locator_size, at) is some(locator) and locator.starts_with("PK\u{6}\u{7}") {
    // The locator's offset may leave out a script, so the usual place is tried first.
    next = tail_start + at - locator_size
    for start in [Size.of(next - end64_size), Size.of(locator.load_le64(8))] {
      if start is some(guess) and read_end64(edit source, guess, next) is some(end) { return end }
    }
  }

  End {
    at: tail_start + at,
    count: tail.load_le16(at + 10),
    list_size: tail.load_le32(at + 12),
    list_offset: tail.load_le32(at + 16),
  }
}

// Returns where the last record begins whose comment reaches just to the end.
fn find_end(tail: [u8]) -> Size? {
  var rest = tail
  while rest.find_last(6) is some(last) {
    at = last - 3
    if at >= 0
        and tail[at..].starts_with("PK\u{5}\u{6}")
        and tail.le16(at + 20) is some(comment_size)
        and at + end_size + comment_size == tail.size {
      return at
    }

    rest = rest[..last]
  }

  none
}

// Returns none unless zip64's record fills the bytes from `at` to `next`.
fn read_end64(edit source: Source, at: Size, next: Size) -> End? {
  if at + end64_size > next { return none }
  record = source.read(at, end64_size)
  if not record.starts_with("PK\u{6}\u{6}") or record.load_le64(4) != u64(next - at - 12) {
    return none
  }

  End {
    at,
    count: record.load_le64(32),
    list_size: record.load_le64(40),
    list_offset: record.load_le64(48),
  }
}

// Gives each entry and its name, in the list's own order.
pub fn each_entry<E>(
  edit source: Source,
  list: MemberList,
  visit: fn(ZipEntry, [u8]) fails E | Unreadable | io.Error,
) {
  var unread = List<u8>()
  for at in list.start..list.end by piece_size {
    offset = at - unread.size
    unread.extend(source.read(at, min(list.end - at, piece_size)))
    var used = 0
    while first_record(unread[used..]) is some(record) {
      entry = read_entry(record, offset + used, list)
      visit(entry, record[entry_size..][..entry.name_size])
      used += record.size
    }

    unread.remove_range(0, used)
  }

  if not unread.is_empty() { fail Unreadable {} }
}

const entry_size = 46

// Returns none if its name, extra fields and comment aren't all there.
fn first_record(bytes: [u8]) -> [u8]? {
  bytes.slice(0, entry_size + Int(try bytes.le16(28)) + try bytes.le16(30) + try bytes.le16(32))
}

fn read_entry(record: [u8], at: Size, list: MemberList) -> ZipEntry {
  require record.size >= entry_size
  require record.size >= entry_size + Int(record.load_le16(28)) + record.load_le16(30)
  require at + record.size <= list.end

  if not record.starts_with("PK\u{1}\u{2}") { fail Unreadable {} }
  name_size = Int(record.load_le16(28))
  var wide = cursor.new(zip64_field(record[entry_size + name_size..][..record.load_le16(30)]))
  size = widen(record.load_le32(24), edit wide)
  packed_size = widen(record.load_le32(20), edit wide)
  offset = widen(record.load_le32(42), edit wide)
  if packed_size > u64(list.start) or offset > u64(list.start - list.shift) { fail Unreadable {} }

  flags = record.load_le16(8)
  ZipEntry {
    header: list.shift + Int(offset),
    name_start: at + entry_size,
    name_size,
    flags,
    packing: packing_of((flags & 1) != 0, record.load_le16(10)),
    packed_size: Int(packed_size),
    size: Size.of(size) else Size.largest(),  // Either is far too much to unpack.
    checksum: record.load_le32(16),
  }
}

table packing_of(is_encrypted: Bool, method: u16) -> Packing {
  true | _ => :encrypted
  _    | 0 => :stored
  _    | 8 => :deflated
  _    | _ => :other_method
}

// It's empty if there's none.
fn zip64_field(extra: [u8]) -> [u8] {
  var rest = extra
  while rest.le16(2) is some(size) and rest.slice(4, 4 + Int(size)) is some(field) {
    if rest.le16(0) == 1 { return field }
    rest = rest[4 + field.size..]
  }

  []
}

// A number that's all ones stands for the next in the zip64 field, if that has one.
fn widen(number: u32, edit wide: cursor.Cursor) -> u64 {
  if number != 0xffff_ffff { return number }
  wide.le64() catch cursor.Error(_) { number }
}
