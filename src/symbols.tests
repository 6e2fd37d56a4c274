import ./encoding { Encoding }
import ./samples { Style, encode, spell }

// Returns what a whole text stands for, if it's one escape.
fn meaning(text: Str, form: Encoding) -> (Symbol, Escape)? {
  bytes = encode(text, form)
  var cursor = Cursor { bytes, encoding: form, at: 0 }
  found = read_escape(edit cursor)
  expect cursor.at == if found is none { 0 } else { bytes.size }
  found
}

test "each escape of a slash is read, in each encoding" {
  form = each(Encoding.all)
  for text in [`\/`, `\\/`, `\\\/`, `\x2f`, `\x2F`, `\057`, `\u002f`, `\U0000002F`] {
    expect meaning(text, form) == (:byte('/'), :backslash)
  }

  for text in ["%2f", "%2F", "%252F"] { expect meaning(text, form) == (:byte('/'), :percent) }
  for text in ["&#47;", "&#x2F;", "&#0000047;", "&sol;"] {
    expect meaning(text, form) == (:byte('/'), :entity)
  }
}

test "an escape beyond ASCII is a byte or a character" {
  expect meaning("%C3", :narrow) == (:byte(0xc3), :percent)
  expect meaning(`\303`, :narrow) == (:byte(0xc3), :backslash)
  expect meaning(`\u00e9`, :narrow) == (:char('é'), :backslash)
  expect meaning(`\ud83d\ude00`, :narrow) == (:char('😀'), :backslash)
  expect meaning("&#233;", :narrow) == (:char('é'), :entity)
}

test "a broken escape isn't one" {
  text = each(
    "",
    "/",
    "%",
    "%2",
    "%zz",
    `\`,
    `\q`,
    `\777`,
    `\ud83d`,
    `\ud83d\u0041`,
    `\UFFFFFFFF`,
    "&#47",
    "&#;",
    "&#x110000;",
    "&amp",
  )
  expect meaning(text, each(Encoding.all)) is none
}

test "any text reads back as itself" (text: Text, form: Encoding) {
  bytes = encode(text + "é😀", form)
  var cursor = Cursor { bytes, encoding: form, at: 0 }, decoded = List<u8>()
  while read_literal(edit cursor) is some(symbol) { symbol.add_to(edit decoded) }
  expect decoded == (text + "é😀").bytes
}

test "each ASCII character reads back from each style of escape" {
  (style, form) = (each(Style.hex, :octal, :unicode, :percent, :entity), each(Encoding.all))
  for byte in u8(0)..0x80 {
    expect meaning(spell("{Char(byte)}", style), form)?.0 == :byte(byte)
  }
}

test "each byte reads back from octal, with or without zeros in front" {
  (digits, form) = (each(1..=3), each(Encoding.all))
  for byte in 0..=0xff {
    expect meaning("\\{byte.to_radix(8, digits)}", form)?.0 == :byte(u8(byte))
  }
}

test "each named escape stands for its own character" {
  (text, byte) = each(
    (`\n`, '\n'),
    (`\r`, '\r'),
    (`\t`, '\t'),
    (`\\`, '\\'),
    ("&amp;", '&'),
    ("&apos;", '\''),
    ("&quot;", '"'),
    ("&lt;", '<'),
    ("&gt;", '>'),
  )
  expect meaning(text, :narrow)?.0 == :byte(u8(Int(byte)))
}
