// Helpers that write test data. They share no code with the readers that they test.
import ./encoding { Encoding }

pub fn encode(text: Str, form: Encoding) -> List<u8> {
  var bytes = List<u8>(), units = List<u16>()
  units.extend_utf16(text)
  match form {
    :narrow => bytes.extend(text)
    :utf16le => for unit in units { bytes.put_le16(unit) }
    :utf16be => for unit in units { bytes.put_be16(unit) }
    :utf32le => for char in text.chars { bytes.put_le32(u32(Int(char))) }
    :utf32be => for char in text.chars { bytes.put_be32(u32(Int(char))) }
  }

  bytes
}

pub type Style = plain | quoted | hex | octal | unicode | percent | entity

// Escapes ASCII text. `quoted` escapes only punctuation, and the others escape every character.
pub fn spell(text: Str, style: Style) -> Text {
  text.bytes
    .map(byte => match style {
      :plain => "{Char(byte)}"
      :quoted => if byte.is_letter() or byte.is_digit() { "{Char(byte)}" } else { "\\{Char(byte)}" }
      :hex => "\\x{byte.hex(2)}"
      :octal => "\\{Int(byte).to_radix(8, 3)}"
      :unicode => "\\U{byte.hex(8)}"
      :percent => "%{byte.hex(2)}"
      :entity => "&#{byte};"
    })
    .join("")
}
