import ./boundary
import ./encoding { Encoding }
import ./location { Location }
import ./samples { Style, encode, spell }

type PieceSize = Int where 1 <= it <= 5000

fn search(bytes: [u8], piece_size: Int) -> List<Match> {
  targets = Targets {
    locations: [Location("/opt/app"), Location("/u01/é"), Location("/u01/中"), Location("/srv")],
    lookalikes: [Location("/opt/app old")],
  }

  var state = Search(targets)
  for piece in bytes.chunks(piece_size) { state.add(piece) }
  state.finish()
}

// A line of a generated file. `location` is empty if there's nothing in it to find.
table Line      | lead: Str     | location: Str   | rest: Str {
  plain         | "home="       | "/opt/app"      | "/bin"
  alias         | ""            | "/u01/é"        | ""
  json          | `"`           | `\/u01\/\u00e9` | `\/x"`
  url           | "?d%3D"       | "%2Fopt%2fapp"  | "%2Fx"
  longest       | ""            | `\U0000002f\U0000006f\U00000070\U00000074\U0000002f\U0000002f\U00000061pp` | ""
  longer_name   | "/opt/app"    | ""              | "2"
  escaped_name  | "/opt/app"    | ""              | `\U0000002e\U00000062`
  real_neighbor | "/opt/app"    | ""              | " old/bin"
  tail          | "/mnt/backup" | ""              | "/opt/app"
  default_value | `A=${A-`      | "/opt/app"      | "}"
  default_tail  | `A=${A-/mnt`  | ""              | "/opt/app}"
}

test "what was planted is found, and nothing else" (
  lines: List<(u8, Line)>,
  encoding: Encoding,
  piece_size: PieceSize,
) {
  var bytes = List<u8>(), planted = List<(Int, Int, Encoding)>()
  for (padding, line) in lines {
    bytes.extend(encode("filler/x\n".repeat(padding) + line.lead, encoding))
    spelled = encode(line.location, encoding)
    if not spelled.is_empty() { planted.push((bytes.size, spelled.size, encoding)) }
    bytes.extend(concat([spelled, encode("{line.rest}\n", encoding)]))
  }

  expect search(bytes, piece_size)
      .map(found => (Int(found.offset), Int(found.size), found.spelling.encoding))
    == planted
}

test "a byte at a time finds what one read does" {
  line = each(Line.all)
  filler = "\n".repeat(1500)
  long_name = "n".repeat(255)
  bytes = encode(
    "{filler}/{long_name}/opt/app{filler}{line.lead}{line.location}{line.rest}{filler}/opt/app",
    each(Encoding.all),
  )

  whole = search(bytes, bytes.size)
  expect whole.size == if line.location.is_empty() { 1 } else { 2 }
  expect search(bytes, 1) == whole
}

test "cuts don't matter among other bytes and mixed encodings" (
  parts: List<(List<u8>, Line, Encoding)>,
  piece_size: PieceSize,
) {
  var bytes = List.filled(2000, u8(0))
  for (noise, line, encoding) in parts {
    bytes.extend(concat([noise, encode("{line.lead}{line.location}{line.rest}", encoding)]))
  }

  bytes.grow_by(2000, 0)
  expect search(bytes, piece_size) == search(bytes, bytes.size)
}

test "a file may be empty, or begin and end with a location" {
  expect search("", 1).is_empty()
  expect search("/opt/app:/opt/app", 3)
    == [Match { offset: 0, size: 8 }, Match { offset: 9, size: 8 }]
}

// The first one's last zeros also read as the start of a big-endian slash.
test "a wide location that touches another shares no byte with it, and isn't lost" {
  (encoding, path) = (each(Encoding.utf16le, :utf32le), each("/srv", "/opt/app"))
  (lead, spelled) = (List.filled(each(0..4), u8(1)), encode(path, encoding))
  found = search(concat([lead, spelled, spelled, [0, 0, 0, 0]]), each(1, 100))
  expect found.map(one => (Int(one.offset), Int(one.size)))
    == [(lead.size, spelled.size), (lead.size + spelled.size, spelled.size)]
}

// Returns the matches in `text` when it follows `lead`, with their offsets from the text's start.
fn search_after(lead: Str, text: Str, encoding: Encoding, piece_size: Int) -> List<Match> {
  lead_size = encode(lead, encoding).size
  search(encode(lead + text, encoding), piece_size)
    .map(found => Match { ..found, offset: found.offset - lead_size })
}

type NameChar = u8 where it is 'a'..='z' | 'A'..='Z' | '0'..='9' | '_'
type Index = Size where it < 1000

const operators: List<Text> = ["-", "+", "=", "?", ":-", ":+", ":=", ":?"]

const parameters: List<Text> = ["name", "!name", "@", "*", "name[@]", "name[*]", "name[name]"]

// What may come just before a `${`.
const outsides: List<Text> = ["", "A=", "/mnt/", "$", `${`, `${B`, `${B:`, `${B:-`, `${B}`, "é"]

// What may come between the start of a word and a location.
const word_parts: List<Text> = [
  "/",
  "-",
  "+",
  "L",
  "backup",
  "..",
  ".",
  "~",
  ":",
  " ",
  "}",
  "$B",
  `${B}`,
  "file://",
  "localhost",
  `\`,
  `"`,
  "é",
  "‘",
  "中",
  "/opt/app",
]

const paths: List<Text> = ["/opt/app", "/opt/app/x", "/opt/app2", `\/opt\/app`, "%2Fopt%2Fapp"]

fn pick(choices: [Text], index: Index) -> Text { choices[index % choices.size] }

test "a shell variable's word has the matches that it would have at the start of a line" (
  outside: Index,
  name: (NameChar, List<NameChar>),
  form: Index,
  parts: (Index?, Index?, Index?),
  path: Index,
  style: Style,
  encoding: Encoding,
  piece_size: PieceSize,
) {
  letters = ([name.0] + name.1).map(byte => "{Char(byte)}").join("")
  parameter = pick(parameters, form).replace("name", letters)
  lead = [parts.0, parts.1, parts.2].filter_map(part => pick(word_parts, try part)).join("")
  word = "{lead}{pick(paths, path)}}\n"
  for operator in operators {
    opening = pick(outsides, outside) + spell("$\{{parameter}{operator}", style)
    expect search_after(opening, word, encoding, piece_size)
      == search_after("\n", word, encoding, piece_size)
  }
}

fn is_name(text: [u8]) -> Bool {
  not text.is_empty() and text.all(byte => byte.is_letter() or byte.is_digit() or byte == '_')
}

// What may come between `${` and an operator.
fn is_parameter(text: Str) -> Bool {
  if text.cut('[') is (name, some(rest)) {
    index = rest.strip_suffix("]") else return false
    return is_name(name) and (index is "@" | "*" or is_name(index))
  }

  text is "@" | "*" or is_name(text.trim_prefix("!"))
}

// Unless a word begins after the first hyphen, ---L is no option.
test "of all short texts after a `$\{`, just the shell's parameters begin a word" {
  var texts: List<Text> = [""]
  for _ in 0..5 {
    texts = texts.flat_map(text => "a0!@*[]".bytes.map(byte => "{text}{Char(byte)}"))
    for text in texts {
      found = search_after("$\{{text}---L", "/opt/app}", :narrow, 7)
      expect (text, found.any(one => one.certainty is :sure)) == (text, is_parameter(text))
    }
  }
}

test "neither a shell variable's name nor its word has a limit on its length" {
  (style, encoding) = (each(Style.plain, :unicode), each(Encoding.all))
  long_name = spell("$\{{"N".repeat(1500)}-", style)
  expect search_after(long_name, "/opt/app}", encoding, 7)
    == [Match { offset: 0, size: 8 * encoding.unit_size, spelling: matching.Spelling { encoding } }]

  for length in 250..260 {
    word = "{"n".repeat(length)}/opt/app}"
    expect search_after(spell(`${A:-`, style), word, encoding, 7).map(found => found.certainty)
      == [:doubtful_if_binary]
  }
}

test "without all of a shell variable's opening, - and + are part of a name" {
  encoding = each(Encoding.all)
  for lead in [
    "A-",
    "A+",
    `{A-`,
    `$ {A-`,
    `${A B-`,
    `${A.B-`,
    `${é-`,
    `${A:B-`,
    `${A-B-`,
    `${A-c++`,
    `${A}/c++`,
    "$\{A\nB-",
    "{"N".repeat(1500)}-",
  ] {
    expect not search_after(lead, "/opt/app", encoding, 7)
      .any(found => found.certainty.counts_in_text)
  }
}

test "an opening needs a name" {
  expect search_after(`${---L`, "/opt/app}", each(Encoding.all), 7).map(found => found.certainty)
    == [:doubtful_if_binary]
}

test "a `$` and its brace may each be spelled in any way" {
  dollar = each("$", `\$`, `\x24`, `\044`, `\44`, `\u0024`, `\U00000024`, "%24", "&#36;", "&#x24;")
  for brace in [`{`, `\{`, `\u007b`, "%7B", "&#123;"] {
    for encoding in Encoding.all {
      expect search_after("{dollar}{brace}A-", "/opt/app}", encoding, 7)
          .map(found => found.certainty)
        == [:sure]
    }
  }
}

test "wide letters whose bytes look like a shell variable's opening begin no word" {
  letters = "\u{7b24}\u{2d41}"
  expect encode(letters, :utf16le) == `${A-`.bytes
  expect search_after("/mnt/{letters}", "/opt/app", :utf16le, 7).is_empty()
}

test "a shell variable in a wide string needn't be aligned" {
  encoding = each(Encoding.all)
  bytes = concat([List.filled(each(0..4), u8(1)), encode(`${A-/opt/app/x}`, encoding)])
  expect search(bytes, 7).map(found => found.certainty) == [:sure]
}

// The ASCII opening reads in either byte order here, and the location in only one.
test "an unaligned word begins at the same character in either byte order" {
  (encoding, zeros) = (each(Encoding.all), List.filled(each(0..4), u8(0)))
  for (lead, certainty) in [("-L", boundary.Certainty.sure), ("backup", :doubtful_if_binary)] {
    bytes = concat([zeros, encode("$\{A:-{lead}/u01/中}", encoding)])
    expect search(bytes, 7).map(found => found.certainty) == [certainty]
  }
}

// What may come before an option. In text, a location after it is a finding if there's a certainty.
table OptionLead | written: Str | certainty: boundary.Certainty? {
  nothing        | ""           | :sure
  mark           | "\u{feff}"   | :sure
  added          | "+"          | :sure
  removed        | "-"          | :sure
  added_mark     | "+\u{feff}"  | :sure
  mark_and_added | "\u{feff}+"  | :sure
  joined_file    | "x\u{feff}"  | :sure
  sed_slash      | "s/x/"       | :doubtful
  folder         | "/mnt/"      | :doubtful
  name           | "old"        | none
  name_and_sign  | "old+"       | none
  two_signs      | "+-"         | none
  in_folder      | "/mnt/x"     | none
  sign_in_folder | "/mnt/-"     | none
}

type Letter = u8 where it is 'a'..='z' | 'A'..='Z'

test "what comes before an option decides, in every encoding and spelling" (
  letters: (Letter, Letter?, Letter?),
  styles: (Style, Style, Style),
  delimiter: Index,
  encoding: Encoding,
  piece_size: PieceSize,
) {
  name = [some(letters.0), letters.1, letters.2].filter_map(byte => "{Char(try byte)}").join("")
  location = spell("/opt/app", styles.2)
  for lead in OptionLead.all {
    parts = lead.written.split_text("\u{feff}").map(part => spell(part, styles.0))
    start = pick(["", "a\n", "cc ", "x=", "'", "\0"], delimiter) + parts.join("\u{feff}")
    found = search_after(start + spell("-{name}", styles.1), "{location}\n", encoding, piece_size)
      .filter(one => one.certainty.counts_in_text)
    expect (lead, found.map(one => (Int(one.offset), Int(one.size), one.certainty)))
      == (
        lead,
        if lead.certainty is some(known) {
          [(0, encode(location, encoding).size, known)]
        } else {
          []
        },
      )
  }
}

test "an option has a hyphen, at least one letter, and nothing else" {
  lead = each("/mnt/", "+", "\u{feff}") + each("-", "-1", "-L2", "-é", "-L-L", "+L", "L")
  expect not search_after(lead, "/opt/app", each(Encoding.all), 7)
    .any(found => found.certainty.counts_in_text)
}
