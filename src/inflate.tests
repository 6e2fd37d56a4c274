import codec
import random
import cursor/low_bits { Writer }
import ./zip_samples { put_word }

// Returns none if the data is cut short. It keeps no more of the output than it has to.
fn inflate(packed: [u8], piece_size: Int = 4096, step: Size = 4096) -> List<u8>? {
  var inflater = Inflater(), window = List<u8>(), all = List<u8>(), rest = packed
  loop {
    window.remove_range(0, max(window.size - history_size, 0))
    before = window.size
    pause = inflater.unpack(edit window, before + step)
    all.extend(window[before..])
    if pause is :finished { return all }
    if pause is :needs_input {
      if rest.is_empty() { return none }
      piece = rest.first_items(piece_size)
      inflater.add(piece)
      rest = rest[piece.size..]
    }
  }
}

fn hex(digits: Str) -> List<u8> { codec.from_hex(digits) else panic("it's hex") }

// zlib wrote these: a stored block, a fixed code, a dynamic one, and one with words of 12 bits.
fn from_zlib() -> (List<u8>, Text) {
  counts = [1, 2, 3, 5, 8, 13, 21, 34, 55, 89, 144, 233]
  (digits, text) = each(
    ("010300fcff616263", "abc"),
    ("cbc8cf4db5d5cf2f28d14f2c28e0ca40e619710100", "home=/opt/app\nhome=/opt/app2\n"),
    (
      "158dd115002108c356e90896ab28fb2f76f1ab0f08e992158ddcaaadaf955147d7f25a72910957880181a94dded1"
        + "5781e71b2e216fb46bb44fabe19a3ccc87fde53e70d3cfcba317061b959fd385dcdf6bc9abdbf4fe",
      List.filled_by(40, n => "{n * n} ").join(""),
    ),
    (
      "05c1418224497204b1b772a72bc34d05ff3f13f8bffffdefbffffefbf7efdfbf7f7f7f7f7f7f7f7f7fbfdfeff7fb"
        + "fd7ebfdfeff7fbbeeffbbeeffbbeeffbbeeffbbeeffbde7befbdf7de7befbdf7de7befbdf7de7befbdf7de"
        + "bb".repeat(28)
        + "6ddbb6".repeat(11)
        + "55".repeat(36)
        + "01"
        + "00".repeat(28)
        + "f87f",
      List.filled_by(12, n => "{Char(u8(97 + n))}".repeat(counts[n])).join(""),
    ),
  )
  (hex(digits), "{text}")
}

test "zlib's output is unpacked, however it's cut" {
  (packed, text) = from_zlib()
  expect inflate(packed, each(1, 2, 7, 4096), each(1, 4096)) == text.bytes
}

test "data that's cut short is never finished" {
  (packed, _) = from_zlib()
  for size in 0..packed.size { expect inflate(packed[..size]) is none }
}

test "no flipped bit crashes it, or makes the cuts matter" {
  var packed = from_zlib().0
  for bit in 0..8 * packed.size {
    packed[bit / 8] ^= 1 << (bit % 8)
    expect (inflate(packed) catch _ { none }) == (inflate(packed, 3, 50) catch _ { none })
    packed[bit / 8] ^= 1 << (bit % 8)
  }
}

test "what zlib refuses is damaged" {
  digits = each(
    "07",                // a fourth kind of block
    "0103000000616263",  // a stored block whose two sizes differ
    "030200",            // a copy from before the start
    "4b1c0300",          // the length symbol 286
    "4b043e00",          // the distance symbol 30
    "05009204",          // too many words
    "05000224",          // a repeat with no length before it
    "050080e4ff1f",      // more lengths than symbols
  )
  expect inflate(hex(digits + "0000")) fails Damaged {}
}

test "bytes after the end are left unused" {
  var inflater = Inflater(), output = List<u8>()
  extra = each(0, 1, 9)
  inflater.add(from_zlib().0 + List.filled(extra, u8(0)))
  expect inflater.unpack(edit output, 4096) == :finished and inflater.unused() == extra
}

// These are RFC 1951's own tables.
const first_lengths = [
  3, 4, 5, 6, 7, 8, 9, 10, 11, 13, 15, 17, 19, 23, 27, 31, 35, 43, 51, 59, 67, 83, 99, 115, 131,
  163, 195, 227, 258,
]

const first_distances = [
  1, 2, 3, 4, 5, 7, 9, 13, 17, 25, 33, 49, 65, 97, 129, 193, 257, 385, 513, 769, 1025, 1537, 2049,
  3073, 4097, 6145, 8193, 12289, 16385, 24577,
]

fn put_copy(edit bits: Writer, length: Int, distance: Int) {
  rank = first_lengths.count(first => first <= length) - 1
  if rank < 23 { put_word(edit bits, 1 + rank, 7) } else { put_word(edit bits, 169 + rank, 8) }
  bits.put(length - first_lengths[rank], if rank is 8..=27 { rank / 4 - 1 } else { 0 })
  far = first_distances.count(first => first <= distance) - 1
  put_word(edit bits, far, 5)
  bits.put(distance - first_distances[far], if far >= 4 { far / 2 - 1 } else { 0 })
}

test "a copy of any length is made from any distance, and from an earlier block" {
  var rng = random.new(1), bits = Writer()
  var expected = List.filled_by(history_size, _ => u8(rng.below(256)))
  bits.put(0, 8)
  bits.put(0x7fff_8000, 32)
  for byte in expected { bits.put(Int(byte), 8) }

  bits.put(0b011, 3)
  distances = first_distances.flat_map(first => [first, max(first - 1, 1)]) + [history_size]
  for length in 3..=258 {
    distance = distances[length % distances.size]
    put_copy(edit bits, length, distance)
    for _ in 0..length { expected.push(expected[expected.size - distance]) }
  }

  put_word(edit bits, 0, 7)
  expect inflate(bits.finish(), each(5, 4096), each(300, 4096)) == expected
}
