import codec
import ./contents { Sniffer }
import ./encoding { Encoding }
import ./samples { encode }

fn judge(bytes: [u8]) -> (Contents, Concealment?) {
  var sniffer = Sniffer(), whole = Source.plain(:memory(bytes))
  for piece in bytes.chunks(each(1, 3, 4096)) { sniffer.add(piece) }
  (sniffed, clues) = sniffer.finish()
  (sniffed, concealment("a", sniffed, clues, edit whole))
}

test "a compressed file is recognized" {
  expect judge(each(concat(["PK\u{3}\u{4}\0\0\0\0\0\0"]), concat([[0x1f, 0x8b]])))
    == (:binary, :compressed)
}

// A wrong signature would let a compressed file pass as searched.
test "each compressor's own first bytes are recognized" {
  head = each(
    "1f8b0800000000000003",                        // gzip
    "1f9d902f",                                    // compress
    "425a6839314159265359",                        // bzip2
    "fd377a585a000004e6d6",                        // xz
    "28b52ffd0458490000",                          // zstd
    "04224d186440a709",                            // lz4
    "377abcaf271c0004",                            // 7-Zip
    "526172211a070100",                            // RAR
    "edabeedb03000000",                            // RPM
    "5d00008000ffffffffff",                        // lzma
    "5d00000004ffffffffff",                        // lzma -9
    "4c5a4950010c0034",                            // lzip
    "894c5a4f000d0a1a0a",                          // lzop
    "02214c1804000000",                            // lz4 -l
    "502a4d1804000000",                            // pzstd
    "1f1e0000",                                    // pack
    "7801cbc8",                                    // zlib at level 1, as in git's objects
    "785ecbc8e1020002",                            // zlib at levels 2 to 5
    "789ccbc8",                                    // zlib
    "78dacbc8",                                    // zlib at level 9
    "5041434b00000002",                            // git's packs
    "4d53434600000000",                            // cabinet
    "4a4d0100504b0304",                            // jmod
    "213c617263683e0a64656269616e2d62696e617279",  // deb
  )
  expect judge(codec.from_hex(head) else panic("it's hex")) == (:binary, :compressed)
}

// In UTF-32, a `]` begins with the same three bytes as lzma.
test "text isn't taken for a compressed file, whichever two characters it begins with" {
  encoding = each(Encoding.all)
  for first in u8(0x20)..0x7f {
    for second in u8(0x20)..0x7f {
      var sniffer = Sniffer()
      sniffer.add(encode("{Char(first)}{Char(second)} text\n", encoding))
      expect sniffer.finish().0.encoding() == encoding
    }
  }
}

test "a script has a payload if a zero comes anywhere, even long after another control character" {
  rest = each("", "\u{1}") + "echo\n".repeat(each(0, 2000)) + "\0" + each("", "echo\n".repeat(9))
  expect judge("#!{rest}") == (:binary, :payload)
  expect judge(each("# !", " #!") + rest) == (:binary, none)
}

test "only a zero begins a payload, and only in an 8-bit script" {
  (control, encoding) = (each("\0", "\u{1}"), each(Encoding.all))
  text = "#!/bin/sh\n" + "echo\n".repeat(each(0, 2000)) + control
  expect judge(encode(text, encoding)).1
    == if control == "\0" and encoding is :narrow { :payload } else { none }
}
