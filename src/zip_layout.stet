// Recognizes a zip by its bytes, and finds each member's data.
must only panic explicitly

import io
import ./compression
import ./member_list { MemberList, Unreadable, ZipEntry }
import ./source { Source, Store, piece_size }
import ./unpacker { Data }

// A zip is unopenable if it's damaged, or is behind something that may not come first.
pub type Shape = zip(MemberList) | unopenable | other

pub fn shape_of(edit source: Source) -> Shape {
  // A file whose list of members can be read is never passed off as something else.
  claim if succeeds and member_list.find returned _ { result is not :other }

  list: MemberList? = member_list.find(edit source) catch Unreadable(_) { none }
  head = source.read(0, min(source.size(), 8))
  if list is some(found) {
    return if may_come_first(edit source, head, found.first_header) {
      :zip(found)
    } else {
      :unopenable
    }
  }

  // An empty zip begins with its end.
  is_zip = compression.has_zip_signature(head) or head.starts_with("PK\u{5}\u{6}")
  if is_zip { :unopenable } else { :other }
}

// Whether the bytes before `end` may come before a zip's first member.
fn may_come_first(edit source: Source, head: [u8], end: Size) -> Bool {
  if end == 0 or (end == 4 and head.starts_with("JM\u{1}\0")) { return true }
  if not head.starts_with("#!") { return false }
  for at in 0..end by piece_size {
    if source.read(at, min(end - at, piece_size)).has(0) { return false }
  }

  true
}

// Whether the members fill the bytes before the list, and share none.
pub fn is_sound(store: Store, list: MemberList) -> Bool {
  each_member(store, list, (_, _) => {}) catch Unreadable(_) { return false }
  true
}

const header_size = 30

// Gives each member and folder entry in the order of their data. It fails where that leaves a byte
// out or shares one.
pub fn each_member<E>(
  store: Store,
  list: MemberList,
  visit: fn(ZipEntry, Data) fails E | Unreadable | io.Error,
) {
  var end = list.first_header, last_size: Size? = none
  each_in_order(store, list, entry => {
    check_between(store, end, entry.header, last_size)
    if entry.header + header_size > list.start { fail Unreadable {} }
    header = store.read(entry.header, header_size)
    start = entry.header + header_size + header.load_le16(26) + header.load_le16(28)
    if not header.starts_with("PK\u{3}\u{4}") or start + entry.packed_size > list.start {
      fail Unreadable {}
    }

    ZipEntry { packing, packed_size, size, checksum, flags, .. } = entry
    visit(entry, Data { packing, start, packed_size, size, checksum })
    end = start + packed_size
    has_sizes_after = ((flags | header.load_le16(6)) & 8) != 0
    last_size = if has_sizes_after { packed_size } else { none }
  })

  check_between(store, end, list.start, last_size)
}

// Only a member's checksum and sizes may follow its data, and only if it says that they do. Then
// `packed_size` is the member's. They may have a signature, and the sizes have 4 or 8 bytes.
fn check_between(store: Store, start: Size, end: Size, packed_size: Size?) {
  if start == end { return }
  expected = packed_size else fail Unreadable {}
  if end - start is not 12 | 16 | 20 | 24 { fail Unreadable {} }

  bytes = store.read(start, end - start)
  fields: [u8] = if bytes.size is 12 | 20 {
    bytes
  } else {
    bytes.strip_prefix("PK\u{7}\u{8}") else fail Unreadable {}
  }

  stated: u64 = if fields.size == 12 { fields.load_le32(4) } else { fields.load_le64(4) }
  if stated != u64(expected) { fail Unreadable {} }
}

// So that memory doesn't grow with a list that's out of order, it's read again for each batch.
fn each_in_order<E>(
  store: Store,
  list: MemberList,
  visit: fn(ZipEntry) fails E | Unreadable | io.Error,
  batch_size: Size = 1 << 15,
) {
  var whole = Source.plain(store)
  if list.is_in_order {
    return member_list.each_entry(edit whole, list, (entry, _) => visit(entry))
  }

  var done: ZipEntry? = none
  loop {
    var batch = List<ZipEntry>(), too_late: ZipEntry? = none
    member_list.each_entry(edit whole, list, (entry, _) => {
      if done is some(last) and rank(entry) <= rank(last) { return }
      if too_late is some(first) and rank(entry) >= rank(first) { return }
      batch.push(entry)
      if batch.size == 2 * batch_size {
        batch.sort_by(rank)
        too_late = batch[batch_size]
        batch.truncate(batch_size)
      }
    })

    batch.sort_by(rank)
    for entry in batch { visit(entry) }
    if too_late is none { return }
    done = batch[batch.size - 1]
  }
}

// Two entries may name one header, and both have to be seen.
fn rank(entry: ZipEntry) -> (Size, Size) { (entry.header, entry.name_start) }
