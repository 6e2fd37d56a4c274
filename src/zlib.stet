// Checks whether a file is a sound zlib stream (RFC 1950).
import ./inflate { Inflater }
import ./source { Source, piece_size }

const header_size = 2

// The caller has seen a zlib header. This unpacks a piece at most.
pub fn is_short_stream(edit source: Source) -> Bool {
  size = source.size()
  if size < header_size or size > piece_size { return false }

  bytes = source.read(0, size)
  var inflater = Inflater(), unpacked = List<u8>()
  inflater.add(bytes[header_size..])
  pause = inflater.unpack(edit unpacked, piece_size + 1) catch inflate.Damaged(_) { return false }
  pause is :finished and bytes.be32(size - inflater.unused()) == adler32(unpacked)
}

// The checksum that ends a stream.
fn adler32(bytes: [u8]) -> u32 {
  var low: u32 = 1, high: u32 = 0
  for byte in bytes {
    low = (low + u32(byte)) % 65521
    high = (high + low) % 65521
  }

  (high << 16) | low
}
