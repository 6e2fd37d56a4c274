import ./samples { encode }

fn sniff(bytes: [u8]) -> Contents {
  var sniffer = Sniffer()
  for piece in bytes.chunks(each(1, 3, 4096)) { sniffer.add(piece) }
  sniffer.finish()
}

test "text is text in each encoding" {
  text = each("", "home=/opt/é\r\n", "\u{feff}中文\t\u{1b}[0m😀\n")
  expect sniff(encode(text, each(Encoding.all))) == :text
}

test "Latin-1 is text" { expect sniff(['c', 'a', 'f', 0xe9, '\n']) == :text }

test "a script is told from other text" { expect sniff("#!/bin/sh\n") == :script }

test "one control character makes a file binary, however late it comes" {
  text = "#!/bin/sh\n" + "echo\n".repeat(each(0, 2000)) + each("\0", "\u{1}")
  expect sniff(encode(text, each(Encoding.all))) == :binary
}

test "wide text that ends in part of a unit is binary" {
  expect sniff(concat([encode("home=/opt/app", :utf16le), "x"])) == :binary
}

test "a PDF is binary even if it's all text" { expect sniff("%PDF-1.1\n") == :binary }

test "a compressed file is recognized" {
  expect sniff(each(concat(["PK\u{3}\u{4}\0\0\0\0\0\0"]), concat([[0x1f, 0x8b]]))) == :packed
}
