import ./samples { Style, encode, spell }

fn targets_of(locations: [Str], similar: [Str] = []) -> Targets {
  Targets {
    locations: locations.map(path => Location(path)),
    lookalikes: similar.map(path => Location(path)),
  }
}

fn first_match(bytes: [u8], targets: Targets) -> Match? {
  for anchor in 0..bytes.size {
    if targets.match_at(bytes, anchor) is some(found) { return found }
  }

  none
}

test "each spelling is found in each encoding, with its exact place" {
  encoding = each(Encoding.all)
  spellings: List<(Str, Escape?, SlashUnits)> = [
    ("/opt/é 😀&", none, 1),
    ("/opt//é 😀&", none, 1),
    (`/opt/é\ 😀\&`, :backslash, 1),
    (`\/opt\/\u00E9 \ud83d\ude00&`, :backslash, 2),
    (`\x2fopt\057\303\251\040\U0001f600&`, :backslash, 4),
    (`\\\/opt\\\/é 😀&`, :backslash, 4),
    ("%252Fopt%252Fé 😀&", :percent, 5),
    ("/opt/%C3%a9%20😀&", :percent, 1),
    ("%2Fopt%2f%C3%A9%20%F0%9F%98%80%26", :percent, 3),
    ("&#47;opt&#x2F;&#233; 😀&amp;", :entity, 6),
    (`\/opt\/é%20😀&`, :backslash, 2),
  ]

  for (text, escape, slash_units) in spellings {
    expect first_match(encode("home={text}/bin\n", encoding), targets_of(["/opt/é 😀&"])) == Match {
      offset: 5 * encoding.unit_size,
      size: encode(text, encoding).size,
      spelling: Spelling { encoding, escape, slash_units },
    }
  }
}

test "a neighbor isn't blamed in any spelling" {
  encoding = each(Encoding.all)
  for text in [
    "/opt/app2",
    "/opt/app.old/bin",
    "/opt/appЖ",
    "/opt/app一",
    "/opt/ap",
    "/OPT/APP",
    `/opt/app\ old`,
    `/opt/app\040old`,
    "/opt/app%20old",
    `/opt/app\.old`,
    `\/opt\/app\u00e9`,
    "%2Fopt%2Fapp%2Dold",
    "/opt/app&#50;",
    "/mnt/opt/app",
    `\/mnt\/opt\/app`,
    `\\\/mnt\\\/opt\\\/app`,
    `\\/mnt\\/opt\\/app`,
    "%2Fmnt%2Fopt%2Fapp",
  ] {
    expect first_match(encode("\0{text}\0", encoding), targets_of(["/opt/app"])) is none
  }
}

test "the tail of a path isn't blamed, even after the longest name" {
  name = "n".repeat(255)
  expect first_match(encode("/{name}/opt/app", each(Encoding.all)), targets_of(["/opt/app"]))
    is none
}

test "an escaped delimiter is a boundary" {
  text = each(
    `a\n/opt/app\nb`,
    `\"/opt/app\"`,
    `x\:/opt/app\:y`,
    "cd%20%2Fopt%2Fapp%20%26",
    "&quot;/opt/app&quot;",
  )
  expect first_match(text, targets_of(["/opt/app"]))?.certainty == :sure
}

test "a short escape is read as one, in a location and on either side of it" {
  targets = targets_of(["/opt/app"])
  expect first_match(`"a\0/opt/app/lib"`, targets) == Match { offset: 4, size: 8 }
  expect first_match(`\57opt\57app`, targets)?.size == 12
  expect first_match(`/opt/app\62`, targets) is none
  expect first_match(`m{\Q/opt/app\E}`, targets)?.certainty == :doubtful
}

test "no escape of one letter hides the location after it, even if it's escaped again" {
  backslashes = each(`\`, `\\`)
  for letter in u8(0)..0x80 {
    if not letter.is_letter() { continue }
    text = "a{backslashes}{Char(letter)}/opt/app"
    expect first_match(text, targets_of(["/opt/app"]))?.certainty is some(:sure | :doubtful)
  }
}

test "an escaped space before an option may only separate arguments" {
  expect first_match(`-L/opt/app\ -lapp`, targets_of(["/opt/app"]))?.certainty == :doubtful
}

test "a neighbor that exists settles a doubt" {
  text = encode("cd '/opt/app old/bin'", each(Encoding.all))
  expect first_match(text, targets_of(["/opt/app"]))?.certainty == :doubtful
  expect first_match(text, targets_of(["/opt/app"], ["/opt/app old"])) is none
  expect first_match(text, targets_of(["/opt/app"], ["/opt/app o"]))?.certainty == :doubtful
}

test "the longest alias that ends at a boundary wins" {
  targets = targets_of(["/opt/app", "/opt/app/current"])
  expect first_match("/opt/app/current/bin", targets)?.size == 16
  expect first_match("/opt/app/currently", targets)?.size == 8
}

test "a name that looks like an escape is found as itself" {
  expect first_match("/opt/50%25/x", targets_of(["/opt/50%25"])) == Match { offset: 0, size: 10 }
}

test "an unusual name is found in a form's field, in JSON and in a URL" {
  (path, text) = each(
    ("/opt/my app", "%2Fopt%2Fmy+app"),
    ("/opt/a%20b", `\/opt\/a%20b`),
    ("/ci/fix%2F1", "/ci/fix%252F1"),
  )
  expect first_match(text, targets_of([path]))?.size == text.size
}

const name_parts: List<Text> = [
  "a",
  " ",
  "+",
  "é",
  "%",
  "%20",
  "%25",
  "%2F",
  "&",
  "&amp;",
  `\n`,
  `\.`,
]

test "a location is found as the usual encoders write it, whatever its name has in it" {
  path = "/opt/{name_parts[each(0..name_parts.size)]}{name_parts[each(0..name_parts.size)]}/x"
  url = path.replace("%", "%25").replace("+", "%2B").replace("&", "%26").replace(`\`, "%5C")
  json = path.replace(`\`, `\\`)
  for text in [
    url.replace(" ", "%20"),
    url.replace("/", "%2F").replace(" ", "%20"),
    url.replace("/", "%2F").replace(" ", "+"),
    json.replace("/", `\/`),
    json.replace("é", `\u00e9`),
    path.replace("&", "&amp;").replace("/", "&#47;"),
  ] {
    expect (text, first_match(text, targets_of([path]))?.size) == (text, some(text.size))
  }
}

table Piece     | written: Str | meant: Str {
  letter        | "b"          | "b"
  dot           | "."          | "."
  space         | " "          | " "
  escaped_dot   | `\.`         | "."
  escaped_dash  | `\-`         | "-"
  escaped_plus  | `\+`         | "+"
  escaped_space | `\ `         | " "
}

test "a pattern has the same match inside a quoted string as outside one" (
  name: (Piece, Piece),
  after: (Piece?, Piece?, Piece?),
  encoding: Encoding,
) {
  targets = targets_of(["/opt/{name.0.meant}a{name.1.meant}"])
  location = "/opt/{name.0.written}a{name.1.written}"
  rest = [after.0, after.1, after.2].filter_map(piece => piece?.written).join("")
  bare = first_match(encode("^{location}{rest}\n", encoding), targets)
  quoted = first_match(encode("^{location}{rest}\n".replace(`\`, `\\`), encoding), targets)
  expect rest != "" or bare?.certainty == :sure
  expect quoted == bare.map(found => Match {
    ..found,
    size: encode(location.replace(`\`, `\\`), encoding).size,
  })
}

test "two backslashes are one only before those four, and not before a location" {
  targets = targets_of(["/opt/app"])
  expect first_match(each(`/opt/app\\_old`, `/opt/app\\\\.old`, `/opt/app%5C.old`), targets)
    == Match { offset: 0, size: 8 }
  expect first_match(`a\\-L/opt/app`, targets) == Match { offset: 5, size: 8 }
}

test "a + is a space only where the slashes are percent-encoded" {
  text = each("/opt/my+app", `\/opt\/my+app`, `\x2fopt\x2fmy+app`, "/%6Fpt/my+app")
  expect first_match(text, targets_of(["/opt/my app"])) is none
}

test "a length of 92 before a path isn't an escape" {
  expect first_match(`\/opt/app/lib`, targets_of(["/opt/app"])) == Match { offset: 1, size: 8 }
  expect first_match(`\\/opt/app`, targets_of(["/opt/app"])) == Match { offset: 2, size: 8 }
}

test "a path that's packed against another counts in a binary file" {
  pyc = "\0/opt/app/includezF/opt/app/lib"
  expect targets_of(["/opt/app"]).match_at(pyc, 19)?.certainty == :doubtful_if_binary
  expect targets_of(["/opt/app"]).match_at("\0/opt/app/lib:/mnt/opt/app", 18) is none
}

test "a wide string needn't be aligned" {
  encoding = each(Encoding.all)
  lead = List.filled(each(0..4), u8(1))
  found = first_match(concat([lead, encode("/opt/app/x", encoding)]), targets_of(["/opt/app"]))
  expect found?.spelling.encoding.unit_size == encoding.unit_size
  if not encoding.is_big_endian { expect found?.offset == lead.size }
}

// In Latin-1, /opt/app/binär.
test "a longer alias that wouldn't count in text doesn't hide a shorter one that does" {
  text = concat(["/opt/app/bin", [0xe4], "r"])
  paths: List<Str> = each(["/opt/app", "/opt/app/bin"], ["/opt/app/bin", "/opt/app"])
  expect first_match(text, targets_of(paths)) == Match { offset: 0, size: 8 }
}

// The proof that a match covers just its location leaves out escapes.
test "a location in any mix of escapes has its exact size, and its longest slash" (
  styles: [Style; 9],
  encoding: Encoding,
) {
  parts = List.filled_by(9, at => spell("/opt/a_b9"[at..at + 1], styles[at]))
  found = first_match(encode("\n{parts.join("")}\n", encoding), targets_of(["/opt/a_b9"]))

  // In \/opt/a_b9, the backslash isn't an escape.
  stray = if parts[0] == `\/` and parts[4] == "/" { 1 } else { 0 }
  expect found?.offset == (1 + stray) * encoding.unit_size
  expect found?.size == (parts.join("").size - stray) * encoding.unit_size
  expect found?.spelling.slash_units == max(parts[0].size - stray, parts[4].size)
}

test "an escaped space is part of a name, unless the slashes are escaped as in a URL" {
  expect first_match(`\/opt\/app\ old`, targets_of(["/opt/app"])) is none
  expect first_match("%2Fopt%2Fapp%20old", targets_of(["/opt/app"]))?.certainty == :doubtful
}

test "a neighbor that's an alias too is found" {
  targets = targets_of(["/opt/app", "/opt/app old"], ["/opt/app old"])
  expect first_match("/opt/app old/bin", targets) == Match { offset: 0, size: 12 }
}

test "a location before an @ is doubtful in every spelling, unless a real neighbor is written" (
  styles: [Style; 3],
  encoding: Encoding,
  lead: Index,
  ending: Index,
) {
  before = ["", "=", "^", "\0", "file://", "-L"][lead]
  rest = ["", "v1.2", "tmp2", "/x", "@", "é"][ending]
  location = spell("/opt/app", styles[0])
  start = "{before}{location}{spell("@", styles[1])}"
  targets = targets_of(["/opt/app"], ["/opt/app@tmp"])
  found = first_match(encode("\n{start}{rest}\n", encoding), targets)
  expect found?.certainty == :doubtful
  expect found?.offset == encode("\n{before}", encoding).size
  expect found?.size == encode(location, encoding).size
  expect first_match(encode("\n{start}{spell("tmp", styles[2])}/x", encoding), targets) is none
}

type Index = Size where it < 6
