// Helpers that write zips. They share no code with the readers that they test.
import crc
import cursor/low_bits { Writer }

// A member as it will be written, true or not.
pub data Item {
  name: Text,
  method: u16,
  packed: List<u8>,
  size: Int,
  checksum: u32,
  flags: u16 = 0,
}

pub fn stored(name: Str, bytes: [u8]) -> Item {
  Item { name, method: 0, packed: bytes, size: bytes.size, checksum: crc.crc32(0, bytes) }
}

pub fn deflated(name: Str, bytes: [u8]) -> Item {
  Item { ..stored(name, bytes), method: 8, packed: deflate(bytes) }
}

pub type Sizes = before | after | after_with_no_signature

pub data Form {
  prefix: Text = "",
  counts_prefix: Bool = false,  // in its offsets
  sizes: Sizes = :before,
  is_zip64: Bool = false,
  is_list_reversed: Bool = false,
  comment: Text = "",
}

pub const launcher = "#!/bin/sh\nexec java -jar \"$0\"\n"

pub fn each_form() -> Form {
  (prefix, counts_prefix) =
    each(("", false), ("JM\u{1}\0", false), (launcher, false), (launcher, true))
  Form {
    prefix,
    counts_prefix,
    sizes: each(Sizes.all),
    is_zip64: each(false, true),
    is_list_reversed: each(false, true),
  }
}

pub fn zip_of(items: [Item], form: Form = Form {}) -> List<u8> {
  shift = if form.counts_prefix { form.prefix.size } else { 0 }
  var body = List<u8>(), entries = List<List<u8>>()
  for item in items {
    entries.push(entry_of(item, shift + body.size, form))
    body.extend(member_of(item, form))
  }

  if form.is_list_reversed { entries.reverse() }
  list = entries.join([])
  concat([form.prefix, body, list, end_of(items.size, list.size, shift + body.size, form)])
}

// Each number is paired with its size in bytes.
fn numbers(fields: [(Int, Int)]) -> List<u8> {
  fields.flat_map(((number, size)) => copy u64.wrap(number).le_bytes()[..size])
}

// What a header and an entry share, from the flags to the size of the extra fields.
fn shared_part(item: Item, extra: [u8], form: Form) -> List<u8> {
  flags = item.flags | if form.sizes is :before { 0 } else { 8 }
  (packed_size, size) = if form.is_zip64 { (-1, -1) } else { (item.packed.size, item.size) }
  numbers([
    (Int(flags), 2),
    (Int(item.method), 2),
    (0, 4),
    (Int(item.checksum), 4),
    (packed_size, 4),
    (size, 4),
    (item.name.size, 2),
    (extra.size, 2),
  ])
}

// Another field comes before zip64's.
fn extra_of(wide: [Int], form: Form) -> List<u8> {
  if not form.is_zip64 { return [] }
  numbers([(0x7a7a, 2), (1, 2), (1, 1), (1, 2), (8 * wide.size, 2)] + wide.map(n => (n, 8)))
}

fn member_of(item: Item, form: Form) -> List<u8> {
  known = if form.sizes is :before {
    item
  } else {
    Item { ..item, packed: [], size: 0, checksum: 0 }
  }

  extra = extra_of([known.size, known.packed.size], form)
  width = if form.is_zip64 { 8 } else { 4 }
  sizes = numbers([(Int(item.checksum), 4), (item.packed.size, width), (item.size, width)])
  after: List<u8> = match form.sizes {
    :before => []
    :after => concat(["PK\u{7}\u{8}", sizes])
    :after_with_no_signature => sizes
  }

  concat([
    "PK\u{3}\u{4}\u{14}\0",
    shared_part(known, extra, form),
    item.name,
    extra,
    item.packed,
    after,
  ])
}

fn entry_of(item: Item, offset: Int, form: Form) -> List<u8> {
  extra = extra_of([item.size, item.packed.size, offset], form)
  rest = numbers([(0, 2), (0, 8), (if form.is_zip64 { -1 } else { offset }, 4)])
  concat(["PK\u{1}\u{2}\u{14}\0\u{14}\0", shared_part(item, extra, form), rest, item.name, extra])
}

fn end_of(count: Int, size: Int, offset: Int, form: Form) -> List<u8> {
  comment = concat([numbers([(form.comment.size, 2)]), form.comment])
  if not form.is_zip64 {
    sizes = numbers([(0, 4), (count, 2), (count, 2), (size, 4), (offset, 4)])
    return concat(["PK\u{5}\u{6}", sizes, comment])
  }

  concat([
    "PK\u{6}\u{6}",
    numbers([(44, 8), (45, 4), (0, 8), (count, 8), (count, 8), (size, 8), (offset, 8)]),
    "PK\u{6}\u{7}",
    numbers([(0, 4), (offset + size, 8), (1, 4)]),
    "PK\u{5}\u{6}",
    numbers([(0, 4), (-1, 4), (-1, 8)]),
    comment,
  ])
}

// Uses the fixed code, so that no text shows in the result. A run of one byte is copied.
pub fn deflate(bytes: [u8]) -> List<u8> {
  var bits = Writer(), at = 0
  bits.put(0b011, 3)
  while at < bytes.size {
    byte = Int(bytes[at])
    if at > 0 and bytes.slice(at, at + 258) is some(run) and run == bytes[at - 1..at + 257] {
      put_word(edit bits, 0b11000101_00000, 13)
      at += 258
    } else {
      if byte < 144 {
        put_word(edit bits, 0x30 + byte, 8)
      } else {
        put_word(edit bits, 256 + byte, 9)
      }

      at += 1
    }
  }

  put_word(edit bits, 0, 7)
  bits.finish()
}

// A word of a Huffman code goes highest bit first.
pub fn put_word(edit bits: Writer, word: Int, size: Int) {
  bits.put(Int(u16(word).reverse_bits()) >> (16 - size), size)
}
