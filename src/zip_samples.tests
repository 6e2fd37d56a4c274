// Helpers that write zips. They share no code with the readers that they test.
import cursor/low_bits { Writer }

// Uses the fixed code, so that no text shows in the result. A run of one byte is copied.
pub fn deflate(bytes: [u8]) -> List<u8> {
  var bits = Writer(), at = 0
  bits.put(0b011, 3)
  while at < bytes.size {
    byte = Int(bytes[at])
    if at > 0 and bytes.slice(at, at + 258) is some(run) and run == bytes[at - 1..at + 257] {
      put_word(edit bits, 0b11000101_00000, 13)
      at += 258
    } else {
      if byte < 144 {
        put_word(edit bits, 0x30 + byte, 8)
      } else {
        put_word(edit bits, 256 + byte, 9)
      }

      at += 1
    }
  }

  put_word(edit bits, 0, 7)
  bits.finish()
}

// A word of a Huffman code goes highest bit first.
pub fn put_word(edit bits: Writer, word: Int, size: Int) {
  bits.put(Int(u16(word).reverse_bits()) >> (16 - size), size)
}
