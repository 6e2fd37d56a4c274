// At levels 2 to 5, zlib begins with two characters that may begin text too.
import ./inflate { Inflater }
import ./source { Source, piece_size }

pub const text_like_header = "x^"

// Whether the bytes are such a stream. One that happens to have no control character is short, so
// this unpacks a piece at most.
pub fn is_short_stream(edit source: Source) -> Bool {
  size = source.size()
  if size < text_like_header.size or size > piece_size { return false }
  if source.read(0, text_like_header.size) != text_like_header.bytes { return false }

  bytes = source.read(0, size)
  var inflater = Inflater(), unpacked = List<u8>()
  inflater.add(bytes[text_like_header.size..])
  pause = inflater.unpack(edit unpacked, piece_size + 1) catch inflate.Damaged(_) { return false }
  pause is :finished and bytes.be32(size - inflater.unused()) == adler32(unpacked)
}

// The checksum that ends a stream (RFC 1950).
fn adler32(bytes: [u8]) -> u32 {
  var low: u32 = 1, high: u32 = 0
  for byte in bytes {
    low = (low + u32(byte)) % 65521
    high = (high + low) % 65521
  }

  (high << 16) | low
}
