import ./zip_samples { deflate }

fn data_of(bytes: [u8], packed: [u8], packing: Packing) -> Data {
  Data {
    packing,
    start: 0,
    packed_size: packed.size,
    size: bytes.size,
    checksum: crc.crc32(0, bytes),
  }
}

// Returns how many bytes it took to find the problem too.
fn problem_of(packed: [u8], data: Data) -> (Problem?, Size) {
  var member = Unpacker(:memory(packed), data)
  member.check() catch Problem(problem) { return (problem, member.position()) }
  (none, member.position())
}

test "a member of any size can be read in any order" {
  size = each(0, 1, piece_size, full_window + 3 * piece_size + 1)
  bytes = List.filled_by(size, at => u8(at / 1033 % 251))
  (packing, packed) = if each(true, false) {
    (Packing.stored, bytes)
  } else {
    (Packing.deflated, deflate(bytes))
  }

  var member = Unpacker(:memory(packed), data_of(bytes, packed, packing))
  member.check()
  for (start, end) in [(size - size / 9, size), (0, size / 9), (size / 2, size), (0, size)] {
    expect member.read(start, end - start) == bytes[start..end]
  }
}

test "a member that isn't as the zip says has its problem" {
  (bytes, packed) = ("home=/opt/app\n".bytes, deflate("home=/opt/app\n"))
  sound = data_of(bytes, packed, :deflated)
  (data, problem) = each(
    (Data { ..sound, packing: :encrypted }, Problem.encrypted),
    (Data { ..sound, packing: :other_method }, Problem.other_method),
    (Data { ..sound, packing: :stored }, Problem.wrong_size),
    (Data { ..sound, size: bytes.size - 1 }, Problem.wrong_size),
    (Data { ..sound, size: bytes.size + 1 }, Problem.wrong_size),
    (Data { ..sound, packed_size: 0 }, Problem.wrong_size),
    (Data { ..sound, checksum: ~sound.checksum }, Problem.wrong_checksum),
    (Data { ..sound, packed_size: packed.size - 1 }, Problem.damaged),
    (Data { ..sound, packed_size: packed.size + 1 }, Problem.damaged),
  )
  expect problem_of(packed + [0], sound) == (none, bytes.size)
  expect problem_of(packed + [0], data).0 == problem
}

test "an empty member needs no block" {
  expect problem_of([], data_of([], [], :deflated)).0 is none
}

test "a member that says it's small isn't unpacked much further" {
  packed = deflate(List.filled(100_000, u8(0)))
  expect problem_of(packed, data_of([0, 0], packed, :deflated)) == (:wrong_size, 259)
}
