// Where the bytes that are searched come from.
import io
import ./unpacker { Unpacker }

// How much is read at a time.
pub const piece_size = 1 << 16

// Bytes that are as quick to read in one place as in another.
pub type Store = file(read io.File) | memory([u8])

pub fn Store.size(self) -> Size {
  match self {
    :file(file) => file.size()
    :memory(bytes) => bytes.size
  }
}

// The caller has seen that these bytes are there.
pub fn Store.read(self, at: Size, size: Size) -> List<u8> {
  claim if succeeds { result.size == size }

  match self {
    :file(file) => file.read_exact(at, size) else fail changed()
    :memory(bytes) => copy bytes[at..at + size]
  }
}

// For a read that contradicts an earlier one. The walk knows which file it was.
pub fn changed() -> io.Error { io.Error { path: "", reason: :changed } }

pub type Source = plain(Store) | member(Unpacker)

pub fn Source.size(self) -> Size {
  match self {
    :plain(store) => store.size()
    :member(member) => member.size()
  }
}

// A large member is unpacked again for a read that goes far back.
pub fn Source.read(edit self, at: Size, size: Size) -> List<u8> {
  claim if succeeds { result.size == size }

  match edit self {
    :plain(store) => store.read(at, size)
    :member(member) => member.read(at, size) catch unpacker.Problem(_) { fail changed() }
  }
}

// Gives every piece in order. A file on disk is streamed, which spares a new list for each piece,
// and reads to the real end of one that misstates its size, as those in /proc and /sys do.
pub fn Source.read_all<E>(edit self, add: fn([u8]) fails E | io.Error) {
  if self is :plain(:file(file)) { return file.read_with(add) }
  @read_between(0, @size(), add)
}

pub fn Source.read_between<E>(edit self, start: Size, end: Size, add: fn([u8]) fails E | io.Error) {
  for at in start..end by piece_size { add(@read(at, min(end - at, piece_size))) }
}
