// Decides whether an old location is written at one place in some bytes, and how it's spelled.
import ./boundary { Certainty }
import ./encoding { Cursor, Encoding, may_be_wide, wide_start }
import ./location { Location }
import ./symbols { Escape, read_escape, read_literal }
import ./variables { Word }

// `neighbors` are real paths, such as "/opt/app old", whose names begin like a location's.
pub data Targets { locations: List<Location>, neighbors: List<Location> = [] }

pub type SlashUnits = Int where 1 <= it <= symbols.max_units_per_byte

pub data Spelling {
  encoding: Encoding = :narrow,
  escape: Escape? = none,       // the longest kind, if there are several
  slash_units: SlashUnits = 1,  // of the longest slash, such as 3 for %2F
}

// `offset` and `size` are in bytes, and cover the location but not the rest of its path.
pub data Match {
  offset: Size,
  size: Size,
  spelling: Spelling = Spelling {},
  certainty: Certainty = :sure,
}

// A location begins with a slash or an escape, so in every encoding its first unit has one of these
// bytes. That byte is its anchor.
pub const anchors = ascii_set(`/\%&`)

// Enough to see the slash before the longest name that Linux allows.
const units_before = 257

// Enough for a few characters, however they're escaped.
const units_after = 4 * symbols.max_units_per_byte

// How many bytes `match_at` may need before an anchor.
pub const reach_before = 4 * (units_before + 1)

// How many bytes `match_at` may need from an anchor on. Any slash may be doubled.
pub fn Targets.reach_after(self) -> Size {
  longest = (@locations + @neighbors).map(path => path.bytes.size).max() else 0
  4 * (2 * longest * symbols.max_units_per_byte + units_after)
}

// `word` is the last shell variable's word that began before the anchor. The bytes before `taken`
// are an earlier match's, so its last zeros can't begin a big-endian one too.
pub fn Targets.match_at(
  self,
  bytes: [u8],
  anchor: Size,
  word: Word? = none,
  taken: Int = 0,
) -> Match? {
  require anchor < bytes.size, taken <= anchor
  claim never panics
  claim terminates
  claim result == @plain_match_at(bytes, anchor, word, taken)
  claim result is none or anchors.has(bytes[anchor])
  claim if result is some(found) {
    taken <= found.offset <= anchor < found.offset + found.size <= bytes.size
  }

  // A wide reading is final, even if it turns out to be a neighbor.
  if may_be_wide(bytes, anchor) and @wide_location(bytes, anchor, taken) is some(wide) {
    return @match_from(wide, word)
  }

  if not @may_start_narrow(bytes, anchor) { return none }
  @match_from(Cursor { bytes, encoding: :narrow, at: anchor }, word)
}

// The same, without the filters that are only for speed.
pub spec fn Targets.plain_match_at(
  self,
  bytes: [u8],
  anchor: Size,
  word: Word?,
  taken: Int,
) -> Match? {
  wide = @wide_location(bytes, anchor, taken)
  @match_from(wide else Cursor { bytes, encoding: :narrow, at: anchor }, word)
}

fn Targets.wide_location(self, bytes: [u8], anchor: Size, taken: Int) -> Cursor? {
  claim if result is some(start) {
    start.bytes == bytes
      and taken <= start.at
      and start.at + start.encoding.ascii_offset() == anchor
  }

  claim result is none or (may_be_wide(bytes, anchor) and is_anchor(bytes, anchor))

  wide_start(bytes, anchor, start => start.at >= taken and @has_location_at(start))
}

spec fn is_anchor(bytes: [u8], at: Int) -> Bool {
  bytes.get(at) is some(byte) and anchors.has(byte)
}

// Rules out most anchors by the byte that follows them. This is only for speed.
fn Targets.may_start_narrow(self, bytes: [u8], anchor: Size) -> Bool {
  claim result or not @has_location_at(Cursor { bytes, encoding: :narrow, at: anchor })

  next = bytes.get(anchor + 1) else return false
  if bytes[anchor] != '/' { return next is ' '..='~' }  // Every escape is printable ASCII.
  anchors.has(next) or @locations.any(path => path.bytes[1] == next)
}

fn Targets.has_location_at(self, start: Cursor) -> Bool {
  claim if result {
    any path in @locations { begins_path(start, path.bytes) }
  }

  @locations.any(path => read_path(start, path.bytes) is not none)
}

fn Targets.match_from(self, start: Cursor, word: Word?) -> Match? {
  claim result is none or @has_location_at(start)
  claim if result is some(found) {
    found.offset == start.at
      and start.encoding.unit_size <= found.size <= start.bytes.size - start.at
  }

  found = try longest_match(start, word, @locations)
  if longest_match(start, word, @neighbors) is some(neighbor) and neighbor.size > found.size {
    return none
  }

  found
}

// One alias may begin with another, as /opt/app/current does with /opt/app.
fn longest_match(start: Cursor, word: Word?, paths: [Location]) -> Match? {
  claim never panics
  claim terminates
  claim result is none or any path in paths { read_path(start, path.bytes) is not none }
  claim if result is some(found) {
    found.offset == start.at
      and start.encoding.unit_size <= found.size <= start.bytes.size - start.at
  }

  var longest: Match? = none
  for path in paths {
    (end, spelling) = read_path(start, path.bytes) else continue
    certainty = judge(path.bytes, start, word, end, spelling)
    if certainty is not :other_path and end - start.at > (longest?.size else 0) {
      longest = Match { offset: start.at, size: end - start.at, spelling, certainty }
    }
  }

  longest
}

// Returns where the path ends, if it's written at `start`. The second try is for a path whose own
// name looks like an escape, such as /opt/50%25.
fn read_path(start: Cursor, path: [u8]) -> (Int, Spelling)? {
  read_spelled(start, path, reads_escapes: true)
    else read_spelled(start, path, reads_escapes: false)
}

fn read_spelled(start: Cursor, path: [u8], reads_escapes: Bool) -> (Int, Spelling)? {
  claim never panics
  claim terminates
  claim if result is not none and path.size >= 2 and path[0] == '/' { begins_path(start, path) }
  claim if result is some((end, spelling)) {
    spelling.encoding == start.encoding
      and Cursor { ..start, at: end }.has_moved(
        start,
        min(path.size, 1),
        2 * symbols.max_units_per_byte * path.size,
      )
  }

  var cursor = start, spelling = Spelling { encoding: start.encoding }
  var matched = 0, may_repeat_slash = false, has_backslashed_slash = false
  while matched < path.size {
    invariant 0 <= matched <= path.size and spelling.encoding == start.encoding
    invariant cursor.has_moved(
      start,
      min(matched, 1),
      20 * matched - if may_repeat_slash { 10 } else { 0 },
    )
    invariant if path.size >= 2 and path[0] == '/' and matched > 0 {
      begins_path(start, path)
        or (matched == 1
          and not may_repeat_slash
          and start.unit(0) == 0x2f
          and cursor.at == start.at + 1
          and start.encoding is :narrow)
    }

    from = cursor.at
    symbol = if reads_escapes and read_escape(edit cursor) is some((meaning, escape)) {
      if escape.units_per_byte > (spelling.escape?.units_per_byte else 0) {
        spelling.escape = escape
      }

      meaning
    } else {
      try read_literal(edit cursor)
    }

    is_slash = symbol is :byte('/')
    if is_slash {
      units = (cursor.at - from) / start.encoding.unit_size

      // Whoever writes \/ does so throughout. So in \/opt/app the backslash is something else,
      // such as a length of 92, and mustn't be counted as room.
      if units == 1 and has_backslashed_slash { return none }
      has_backslashed_slash = units > 1 and cursor.bytes[from..cursor.at].has('/')
      spelling.slash_units = max(spelling.slash_units, units)
    }

    // Scripts that join paths often leave /opt//app.
    if is_slash and may_repeat_slash {
      may_repeat_slash = false
    } else {
      may_repeat_slash = is_slash and matched > 0
      matched += try symbol.size_in(path, matched)
    }
  }

  (cursor.at, spelling)
}

// The first two units of a path, however it's spelled.
spec fn begins_path(start: Cursor, path: [u8]) -> Bool {
  if start.unit(0) == 0x2f {
    start.encoding is not :narrow
      or (start.unit(1) is some(second) and (second is 0x5c | 0x25 | 0x26 or path.get(1) == second))
  } else {
    start.unit(0) is some(0x5c | 0x25 | 0x26) and start.unit(1) is some(0x20..=0x7e)
  }
}

fn judge(path: [u8], start: Cursor, word: Word?, end: Int, spelling: Spelling) -> Certainty {
  require 0 <= start.at <= end <= start.bytes.size
  claim never panics
  claim terminates

  rest = Cursor {
    bytes: start.bytes[end..].first_items(units_after * start.encoding.unit_size),
    encoding: start.encoding,
    at: 0,
  }

  before = symbols.unescape(word_before(start, word))
  var at_start = boundary.judge_start(before)

  // Python's .pyc files and databases store one path right after another, with no zero between.
  if at_start is :other_path and boundary.last_path(before).contains(path) {
    at_start = :doubtful_if_binary
  }

  var at_end = boundary.judge_end(symbols.unescape(rest), before.last())

  // A space is usually escaped to keep it in a name, unless everything is, as in a URL's query.
  if spelling.slash_units <= 2 and is_at_escaped_space(rest) {
    at_end = if at_end.is_doubtful { :other_path } else { :doubtful }
  }

  boundary.combine(at_start, at_end)
}

fn is_at_escaped_space(start: Cursor) -> Bool {
  var cursor = start
  read_escape(edit cursor) is some((:byte(' '), _))
}

// Returns the text that leads up to `start`, from just after a space, a control character or a
// shell variable's opening.
fn word_before(start: Cursor, word: Word?) -> Cursor {
  require 0 <= start.at <= start.bytes.size
  claim result.encoding == start.encoding
    and result.bytes == start.bytes[..start.at]
    and max(0, start.at - 4 * units_before) <= result.at <= start.at
  claim never panics
  claim terminates

  var at = start.at
  for _ in 0..units_before {
    if word is some(last) and last.begins_at(Cursor { ..start, at }) { break }
    unit = start.encoding.unit_at(start.bytes, at - start.encoding.unit_size) else break
    if unit <= 0x20 { break }
    at -= start.encoding.unit_size
  }

  Cursor { bytes: start.bytes[..start.at], encoding: start.encoding, at }
}
