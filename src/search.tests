import ./encoding { Encoding }
import ./location { Location }
import ./samples { encode }

type PieceSize = Int where 1 <= it <= 5000

fn search(bytes: [u8], piece_size: Int) -> List<Match> {
  targets = Targets {
    locations: [Location("/opt/app"), Location("/u01/é")],
    neighbors: [Location("/opt/app old")],
  }

  var state = Search(targets)
  for piece in bytes.chunks(piece_size) { state.add(piece) }
  state.finish()
}

// A line of a generated file. `location` is empty if there's nothing in it to find.
table Line      | lead: Str     | location: Str   | rest: Str {
  plain         | "home="       | "/opt/app"      | "/bin"
  alias         | ""            | "/u01/é"        | ""
  json          | `"`           | `\/u01\/\u00e9` | `\/x"`
  url           | "?d%3D"       | "%2Fopt%2fapp"  | "%2Fx"
  longest       | ""            | `\U0000002f\U0000006f\U00000070\U00000074\U0000002f\U0000002f\U00000061pp` | ""
  longer_name   | "/opt/app"    | ""              | "2"
  escaped_name  | "/opt/app"    | ""              | `\U0000002e\U00000062`
  real_neighbor | "/opt/app"    | ""              | " old/bin"
  tail          | "/mnt/backup" | ""              | "/opt/app"
}

test "what was planted is found, and nothing else" (
  lines: List<(u8, Line)>,
  encoding: Encoding,
  piece_size: PieceSize,
) {
  var bytes = List<u8>(), planted = List<(Int, Int, Encoding)>()
  for (padding, line) in lines {
    bytes.extend(encode("filler/x\n".repeat(padding) + line.lead, encoding))
    spelled = encode(line.location, encoding)
    if not spelled.is_empty() { planted.push((bytes.size, spelled.size, encoding)) }
    bytes.extend(concat([spelled, encode("{line.rest}\n", encoding)]))
  }

  expect search(bytes, piece_size)
      .map(found => (Int(found.offset), Int(found.size), found.spelling.encoding))
    == planted
}

test "a byte at a time finds what one read does" {
  line = each(Line.all)
  filler = "\n".repeat(1500)
  long_name = "n".repeat(255)
  bytes = encode(
    "{filler}/{long_name}/opt/app{filler}{line.lead}{line.location}{line.rest}{filler}/opt/app",
    each(Encoding.all),
  )

  whole = search(bytes, bytes.size)
  expect whole.size == if line.location.is_empty() { 1 } else { 2 }
  expect search(bytes, 1) == whole
}

test "cuts don't matter among other bytes and mixed encodings" (
  parts: List<(List<u8>, Line, Encoding)>,
  piece_size: PieceSize,
) {
  var bytes = List.filled(2000, u8(0))
  for (noise, line, encoding) in parts {
    bytes.extend(concat([noise, encode("{line.lead}{line.location}{line.rest}", encoding)]))
  }

  bytes.grow_by(2000, 0)
  expect search(bytes, piece_size) == search(bytes, bytes.size)
}

test "a file may be empty, or begin and end with a location" {
  expect search("", 1).is_empty()
  expect search("/opt/app:/opt/app", 3)
    == [Match { offset: 0, size: 8 }, Match { offset: 9, size: 8 }]
}
