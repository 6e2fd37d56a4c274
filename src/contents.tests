import ./samples { encode }

fn sniff(bytes: [u8]) -> Contents {
  var sniffer = Sniffer()
  for piece in bytes.chunks(each(1, 3, 4096)) { sniffer.add(piece) }
  sniffer.finish().0
}

test "text is text in each encoding" {
  text = each("", "home=/opt/é\r\n", "\u{feff}中文\t\u{1b}[0m😀\n")
  encoding = each(Encoding.all)
  expect sniff(encode(text, encoding)) == :text(if text.is_empty() { :narrow } else { encoding })
}

test "Latin-1 is text" { expect sniff(['c', 'a', 'f', 0xe9, '\n']) == :text(:narrow) }

test "a script is told from other text" { expect sniff("#!/bin/sh\n") == :script }

test "one control character makes a file binary, however late it comes" {
  (control, encoding) = (each("\0", "\u{1}"), each(Encoding.all))
  text = "#!/bin/sh\n" + "echo\n".repeat(each(0, 2000)) + control
  expect sniff(encode(text, encoding)) == :binary
}

test "of the control characters, only those of old text leave a file text" {
  (encoding, byte) = (each(Encoding.all), u8(each(0..0x20)))
  is_usual = "\u{7}\u{8}\t\n\u{b}\u{c}\r\u{1a}\u{1b}".bytes.has(byte)
  expect sniff(encode("ab{Char(byte)}cd", encoding))
    == if is_usual { :text(encoding) } else { :binary }
}

test "wide text that ends in part of a unit is binary" {
  expect sniff(concat([encode("home=/opt/app", :utf16le), "x"])) == :binary
}

test "a PDF or a static library is binary even if it's all text" {
  expect sniff(each("%PDF-1.1\n", "!<arch>\n")) == :binary
}
