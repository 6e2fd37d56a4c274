// Unpacks a zip's member. It holds only a window of it, which is all of a small one.
import crc
import ./inflate { Inflater }
import ./source { Store, piece_size }

pub type Packing = stored | deflated | encrypted | other_method

// What a zip says of a member's data.
pub data Data { packing: Packing, start: Size, packed_size: Size, size: Size, checksum: u32 }

pub fn Data.end(self) -> Size { @start + @packed_size }

pub table Problem | reason: Str {
  encrypted       | "it's encrypted"
  other_method    | "it's compressed by a method other than deflate"
  damaged         | "its compressed data is damaged"
  wrong_size      | "it unpacks to the wrong size"
  wrong_checksum  | "its checksum is wrong"
  over_limit      | "one file is unpacked to 4 GiB at most"
}

// The window is cut from the first size to the second, which is enough to go back for an excerpt or
// for the end of a zip.
const full_window = 1 << 20
const kept_window = 1 << 17

pub type Unpacker {
  store: Store,
  pub readonly data: Data,
  inflater: Inflater = Inflater(),
  taken: Size = 0,  // of the packed bytes
  window: List<u8> = [],
  window_offset: Size = 0,
  checksum: u32 = 0,  // of all the bytes so far
}

pub fn Unpacker.new(store: Store, data: Data) -> Unpacker { Unpacker { store, data } }

pub fn Unpacker.size(self) -> Size { @data.size }

// How many bytes it has unpacked.
pub fn Unpacker.position(self) -> Size { @window_offset + @window.size }

// Unpacks the rest, and fails unless the member is just as the zip says.
pub fn Unpacker.check(edit self) {
  claim if succeeds { @position() == @data.size and @checksum == @data.checksum }
  claim @data == old @data

  while @advance() {}
  if @position() != @data.size { fail Problem.wrong_size }
  if @checksum != @data.checksum { fail Problem.wrong_checksum }

  // Another member could be hidden there.
  if @taken - @inflater.unused() != @data.packed_size { fail Problem.damaged }
}

pub fn Unpacker.read(edit self, at: Size, size: Size) -> List<u8> {
  claim if succeeds { result.size == size }

  if at < @window_offset { self = Unpacker(@store, @data) }
  var bytes = List<u8>()
  bytes.reserve_exact(size)
  while bytes.size < size {
    next = at + bytes.size
    if next < @position() {
      bytes.extend(@window[next - @window_offset..].first_items(size - bytes.size))
    } else if not @advance() and next >= @position() {
      fail Problem.wrong_size
    }
  }

  bytes
}

// Takes a piece, or unpacks one. Returns whether there may be more.
fn Unpacker.advance(edit self) -> Bool {
  if @window.size > full_window {
    @window_offset += @window.size - kept_window
    @window.remove_range(0, @window.size - kept_window)
  }

  before = @window.size
  has_more = match @data.packing {
    :stored => {
      if @data.packed_size != @data.size { fail Problem.wrong_size }
      @window.extend(@take_piece())
      @taken < @data.packed_size
    }
    :deflated => @inflate_piece()
    :encrypted => fail Problem.encrypted
    :other_method => fail Problem.other_method
  }

  if @position() > @data.size { fail Problem.wrong_size }
  @checksum = crc.crc32(@checksum, @window[before..])
  has_more
}

fn Unpacker.inflate_piece(edit self) -> Bool {
  // Some programs write no block at all for an empty file.
  if @data.packed_size == 0 { return false }

  // One byte too many is enough to show a wrong size.
  goal = @window.size + min(@data.size - @position() + 1, piece_size)
  pause = @inflater.unpack(edit @window, goal) catch inflate.Damaged(_) { fail Problem.damaged }
  if pause is :needs_input {
    if @taken == @data.packed_size { fail Problem.damaged }
    @inflater.add(@take_piece())
  }

  pause is not :finished
}

fn Unpacker.take_piece(edit self) -> List<u8> {
  piece = @store.read(@data.start + @taken, min(@data.packed_size - @taken, piece_size))
  @taken += piece.size
  piece
}
