import codec
import ./encoding { Encoding }
import ./sample_moves { sample_move, survey_bytes }
import ./samples { encode }
import ./zip_samples { deflated, zip_of }

fn survey_of(path: Str, bytes: [u8]) -> Survey {
  survey_bytes(path, bytes, sample_move(aliases: ["/opt/my é"], lookalikes: ["/opt/app old"]))
}

fn findings_of(path: Str, bytes: [u8]) -> List<findings.Finding> {
  survey_of(path, bytes).entries.flat_map(entry => entry.findings)
}

table Fragment | written: Str {
  home         | "/opt/app"
  accented     | "/opt/my é"
  percent      | "%2Fopt%2Fmy%20%C3%A9"
  backslashed  | `\/opt\/app`
  folder       | "/mnt"
  digit        | "2"
  letter       | "é"
  space        | " "
  word         | "old"
  variable     | `${HOME-`
  script       | "#!"
  cr           | "\r"
  lf           | "\n"
}

table Wrap | written: Str {
  crlf     | "\r\n "
  lf       | "\n "
  cr       | "\r "
}

// `offsets` has the place in `bytes` of each byte of the text.
data Wrapped { bytes: List<u8> = [], offsets: List<Size> = [] }

// Writes text as a manifest, with each wrap before the byte that it's paired with.
fn wrapped(text: [u8], wraps: [(Size, Wrap)]) -> Wrapped {
  var out = Wrapped {}
  for at in 0..=text.size {
    for (_, wrap) in wraps.filter(((place, _)) => place == at) {
      // The text's own CR mustn't become part of the wrap.
      if wrap is :lf and out.bytes.last() == '\r' { out.bytes.push('\r') }
      out.bytes.extend(wrap.written)
    }

    byte = text.get(at) else break

    // Nor may its own line break and space become one.
    if byte == ' ' and out.bytes.last() is some('\r' | '\n') { out.bytes.extend("\r ") }
    out.offsets.push(out.bytes.size)
    out.bytes.push(byte)
  }

  out
}

fn expect_same_as_unwrapped(text: [u8], wraps: [(Size, Wrap)]) {
  Wrapped { bytes, offsets } = wrapped(text, wraps)
  var expected = findings_of("unwrapped.txt", text)
  for edit finding in expected {
    (first, last) = (finding.found.offset, finding.found.offset + finding.found.size - 1)
    finding.found.offset = offsets[first]
    finding.found.size = offsets[last] + 1 - offsets[first]
  }

  expect findings_of("MANIFEST.MF", bytes) == expected
  expect findings_of("a.jar", zip_of([deflated("META-INF/Manifest.mf", bytes)])) == expected
}

test "wherever a manifest wraps, it gets its unwrapped findings at their stored offsets" (
  fragments: List<Fragment>,
  wraps: List<(u16, Wrap)>,
) {
  text = fragments.map(fragment => fragment.written).join("")
  expect_same_as_unwrapped(text, wraps.map(((at, wrap)) => (Size(Int(at) % (text.size + 1)), wrap)))
}

test "so does one that wraps at every byte" (fragments: List<Fragment>, wrap: Wrap) {
  text = fragments.map(fragment => fragment.written).join("")
  expect_same_as_unwrapped(text, List.filled_by(text.size + 1, at => (Size(at), wrap)))
}

test "a manifest is known by its whole name, in any case and any folder" {
  (path, is_manifest) = each(
    ("MANIFEST.MF", true),
    ("logs/old/manifest.Mf", true),
    ("OLD-MANIFEST.MF", false),
    ("MANIFEST.MF.bak", false),
    ("MANIFEST.MF/a", false),
    ("META-INF/SHOP.SF", false),
  )
  expect findings_of(path, "/op\n t/app").size == if is_manifest { 1 } else { 0 }
}

test "a binary or wide file with a manifest's name is read as any other is" {
  text = "a /op\n t/app\n/opt/app\n 2\n/opt/apple\n"
  bytes = each(
    encode(text, each(Encoding.utf16le, :utf16be, :utf32le, :utf32be)),
    encode("\u{feff}/opt/app\n 2", :utf16le),
    concat([each("\0", "%PDF-", "BZh", "#!\0"), text]),
    concat([text, "\n".repeat(each(0, 70_000)), "\u{1}"]),
  )
  (named, other) = (survey_of("MANIFEST.MF", bytes), survey_of("a", bytes))
  expect named.entries.map(entry => entry.findings) == other.entries.map(entry => entry.findings)
  expect named.unclear.map(file => file.places) == other.unclear.map(file => file.places)
  expect named.gaps.map(gap => gap.reason) == other.gaps.map(gap => gap.reason)
}

test "a binary file with Brotli's or lzma's name is a gap unless it's a log, and text never is" {
  extension = each(".br", ".lzma")
  (path, is_gap) = each(
    ("a.js{extension}", true),
    ("logs/a{extension}", true),
    ("a.log{extension}", false),
    ("logs/a.out.1{extension}", false),
    ("a{extension}x", false),
    ("a{extension}/b", false),
  )
  expect survey_of(path, "\0/opt/app\0").gaps.size == if is_gap { 1 } else { 0 }
  expect findings_of(path, "\0/opt/app\0").map(finding => finding.grade) == [:blocked]
  expect survey_of(path, encode("dir=/opt/app\n", each(Encoding.all))).gaps.is_empty()
}

// log.br is a real domain.
test "text isn't a log for having a compressed log's name in Brotli" {
  expect findings_of("example.log.br", "/opt/app\n").map(finding => finding.grade) == [:text]
}

test "a zlib stream that looks like text is a gap, but text that only begins like one isn't" {
  hex =
    "785e4d8b510a80300c43ff7b999ea087c974d2415d0bebfdd12a883f21c94bd4cf2eec918c08de9120ad2a904ae6"
      + "1b4c7de51b276e50426d4cf9e06f565b3a60abcb63eb26361a5db3a625e1"
  stream = codec.from_hex(hex) else panic("it's hex")
  expect survey_of("a", stream).gaps.size == 1
  expect survey_of("a.log", stream).gaps.is_empty()

  text = concat([stream[..each(2..stream.size)], "\n/opt/app\n"])
  expect survey_of("a", text).gaps.is_empty()
  expect findings_of("a", text).map(finding => finding.grade) == [:text]
}
