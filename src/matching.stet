// Decides whether an old location is written at one place in some bytes, and how it's spelled.
import ./boundary { Certainty }
import ./encoding { Cursor, Encoding, View, may_be_wide, wide_start }
import ./location { Location }
import ./lookalikes
import ./symbols { Escape, Symbol, read_doubled, read_escape, read_literal }
import ./variables { Word }

part match_rules, proofs/matching, proofs/plain_locations

// `lookalikes` are the real neighbors, such as "/opt/app old", that would otherwise be matched.
pub data Targets { locations: List<Location>, lookalikes: List<Location> = [] }

pub type SlashUnits = Int where 1 <= it <= symbols.max_units_per_byte

pub data Spelling {
  encoding: Encoding = :narrow,
  escape: Escape? = none,       // the longest kind, if there are several
  slash_units: SlashUnits = 1,  // of the longest slash, such as 3 for %2F
}

// `offset` and `size` are in bytes, and cover the location but not the rest of its path.
pub data Match {
  offset: Size,
  size: Size,
  spelling: Spelling = Spelling {},
  certainty: Certainty = :sure,
}

// A location begins with a slash or an escape, so in every encoding its first unit has one of these
// bytes. That byte is its anchor.
pub const anchors = ascii_set(`/\%&`)

// Enough to see the slash before the longest name that Linux allows.
const units_before = 257

// Enough for a few characters, however they're escaped.
pub const units_after = 4 * symbols.max_units_per_byte

// How many bytes `match_at` may need before an anchor.
pub const reach_before = 4 * (units_before + 1)

// How many bytes `match_at` may need from an anchor on. Any slash may be doubled.
pub fn Targets.reach_after(self) -> Size {
  claim @are_within(result)

  longest = (@locations + @lookalikes).map(path => path.bytes.size).max() else 0
  4 * (2 * longest * symbols.max_units_per_byte + units_after)
}

// `word` is the last shell variable's word that began before the anchor. The bytes before `taken`
// are an earlier match's, so its last zeros can't begin a big-endian one too.
pub fn Targets.match_at(
  self,
  bytes: [u8],
  anchor: Size,
  word: Word? = none,
  taken: Int = 0,
) -> Match? {
  require anchor < bytes.size, taken <= anchor
  claim result == @plain_match_at(bytes, anchor, word, taken)
  claim result is none or anchors.has(bytes[anchor])
  claim if result is some(found) {
    taken <= found.offset <= anchor < found.offset + found.size <= bytes.size
  }

  claim never panics
  claim terminates

  // A wide reading is final, even if it turns out to be a neighbor.
  if may_be_wide(bytes, anchor) and @wide_location(bytes, anchor, taken) is some(wide) {
    return @match_from(wide, word)
  }

  if not @may_start_narrow(bytes, anchor) { return none }
  @match_from(Cursor { bytes, encoding: :narrow, at: anchor }, word)
}

// The same, without the filters that are only for speed.
pub spec fn Targets.plain_match_at(
  self,
  bytes: [u8],
  anchor: Size,
  word: Word?,
  taken: Int,
) -> Match? {
  claim if result is some(found) { @is_exact(bytes, found) }
  claim if result is some(found) { is_well_judged(bytes, word, found) }
  claim result is none or is_anchor(bytes, anchor)
  claim if result is some(found) {
    found.offset <= anchor < found.offset + found.size <= bytes.size
  }

  wide = @wide_location(bytes, anchor, taken)
  @match_from(wide else Cursor { bytes, encoding: :narrow, at: anchor }, word)
}

fn Targets.wide_location(self, bytes: [u8], anchor: Size, taken: Int) -> Cursor? {
  claim if result is some(start) {
    start.bytes == bytes
      and taken <= start.at
      and start.at + start.encoding.ascii_offset() == anchor
  }

  claim result is none or (may_be_wide(bytes, anchor) and is_anchor(bytes, anchor))

  wide_start(bytes, anchor, start => start.at >= taken and @has_location_at(start))
}

// Rules out most anchors by the byte that follows them. This is only for speed.
fn Targets.may_start_narrow(self, bytes: [u8], anchor: Size) -> Bool {
  claim result or not @has_location_at(Cursor { bytes, encoding: :narrow, at: anchor })

  next = bytes.get(anchor + 1) else return false
  if bytes[anchor] != '/' { return next is ' '..='~' }  // Every escape is printable ASCII.
  anchors.has(next) or @locations.any(path => path.bytes[1] == next)
}

fn Targets.has_location_at(self, start: Cursor) -> Bool {
  claim if result {
    any path in @locations { begins_path(start, path.bytes) }
  }

  @locations.any(path => read_path(start, path.bytes) is not none)
}

// One alias may begin with another, as /opt/app/current does with /opt/app.
fn Targets.match_from(self, start: Cursor, word: Word?) -> Match? {
  claim result == @best_of(start, word, @locations)
  claim if result is some(found) {
    @is_exact(start.bytes, found) and is_well_judged(start.bytes, word, found)
  }

  claim result is none or @has_location_at(start)
  claim if result is some(found) {
    found.offset == start.at
      and start.encoding.unit_size <= found.size <= start.bytes.size - start.at
  }

  claim never panics
  claim terminates

  var best: Match? = none
  for done, path in @locations {
    // The lemmas about windows go by `best_of` in place of this loop.
    invariant best == @best_of(start, word, @locations[..done])
    invariant best is none or any earlier in @locations { best == match_of(start, word, earlier) }

    found = @own_match(start, word, path) else continue
    if found.outranks(best) { best = found }
  }

  best
}

// Returns none if a lookalike is written here. One that's inside the location, as "/opt/app/v1 old"
// is when /opt/app/v1 is an alias too, is only the neighbor of that alias.
fn Targets.own_match(self, start: Cursor, word: Word?, path: Location) -> Match? {
  claim result is none or result == match_of(start, word, path)
  claim never panics
  claim terminates

  found = try match_of(start, word, path)
  is_hidden = @lookalikes.any(
    lookalike => lookalike.bytes.get(path.bytes.size) != '/'
      and size_of(start, word, lookalike) > found.size
      and lookalikes.hides(lookalike, path, found.certainty)
  )
  if is_hidden { none } else { found }
}

fn size_of(start: Cursor, word: Word?, path: Location) -> Size {
  match_of(start, word, path)?.size else 0
}

// A match that text would drop mustn't hide one that it would list, as /opt/app/bin would hide
// /opt/app in Latin-1's /opt/app/binär.
fn Match.outranks(self, other: Match?) -> Bool {
  rival = other else return true
  (@certainty.counts_in_text, @size) > (rival.certainty.counts_in_text, rival.size)
}

inline fn match_of(start: Cursor, word: Word?, path: Location) -> Match? {
  claim if result is some(found) {
    found.spelling.encoding == start.encoding
      and covers(start, start.at + found.size, found.spelling, path.bytes)
  }

  claim if result is some(found) { is_well_judged(start.bytes, word, found) }
  claim never panics
  claim terminates

  (end, spelling) = try read_path(start, path.bytes)
  certainty = judge(path.bytes, start, word, end, spelling)
  if certainty is :other_path { return none }
  Match { offset: start.at, size: end - start.at, spelling, certainty }
}

// The escapes that are undone in one try at reading a path.
type Escapes = all_kinds | no_kind | only(Escape)

fn Escapes.has(self, escape: Escape) -> Bool { self is :all_kinds or self == :only(escape) }

const escape_starts = ascii_set(`\%&`)

// Returns where the path ends, if it's written at `start`.
fn read_path(start: Cursor, path: [u8]) -> (Int, Spelling)? {
  found = read_spelled(start, path, :all_kinds)
  if found is not none or path.find_in(escape_starts) is none { return found }

  // A name that looks like an escape, such as /opt/50%25, is left as it is by the other kinds.
  read_spelled(start, path, :no_kind)
    else read_spelled(start, path, :only(:backslash))
    else read_spelled(start, path, :only(:percent))
    else read_spelled(start, path, :only(:entity))
}

fn read_spelled(start: Cursor, path: [u8], escapes: Escapes) -> (Int, Spelling)? {
  claim if result is some((end, spelling)) { covers(start, end, spelling, path) }
  claim if result is not none and path.size >= 2 and path[0] == '/' { begins_path(start, path) }
  claim if result is some((end, spelling)) {
    spelling.encoding == start.encoding
      and Cursor { ..start, at: end }.has_moved(
        start,
        min(path.size, 1),
        2 * symbols.max_units_per_byte * path.size,
      )
  }

  claim result == read_rest(Reading.new(start), path, escapes)
  claim never panics
  claim terminates

  var reading = Reading(start)
  while reading.matched < path.size {
    // Without this, the proofs that call this function don't know that it returns.
    decreases reading.steps_left(path)
    invariant 0 <= reading.matched <= path.size and reading.spelling.encoding == start.encoding
    invariant reading.cursor.has_moved(
      start,
      min(reading.matched, 1),
      2 * symbols.max_units_per_byte * path.size
        - symbols.max_units_per_byte * reading.steps_left(path),
    )
    invariant reading.matched > 0 or reading.spelling.escape is none
    invariant if path.size >= 2 and path[0] == '/' and reading.matched > 0 {
      begins_path(start, path)
        or (reading.matched == 1
          and not reading.may_repeat_slash
          and reading.spelling.escape is none
          and start.unit(0) == 0x2f
          and reading.cursor.at == start.at + start.encoding.unit_size)
    }

    invariant not reading.may_repeat_slash
      or (reading.matched > 0 and path[reading.matched - 1] == '/')
    invariant reading.spelling.escape is not none
      or (start.encoding is not :narrow and not is_ascii(path))
      or spells(start, reading.cursor.at, path[..reading.matched])

    // The lemmas about windows go by `read_rest` in place of this loop.
    invariant read_rest(reading, path, escapes) == read_rest(Reading.new(start), path, escapes)

    if not reading.advance(path, escapes) { return none }
  }

  (reading.cursor.at, reading.spelling)
}

// How far a path has been read.
type Reading {
  cursor: Cursor,
  spelling: Spelling,
  matched: Size = 0,  // bytes of the path
  may_repeat_slash: Bool = false,
  has_backslashed_slash: Bool = false,
}

fn Reading.new(start: Cursor) -> Reading {
  Reading { cursor: start, spelling: Spelling { encoding: start.encoding } }
}

// Reads one more symbol. Returns false if the path doesn't go on with it.
inline fn Reading.advance(edit self, path: [u8], escapes: Escapes) -> Bool {
  require @matched < path.size
  claim if result {
    steps = (old self).steps_left(path) - @steps_left(path)
    steps > 0
      and old @matched <= @matched <= path.size
      and @cursor.has_moved(old @cursor, 1, symbols.max_units_per_byte * steps)
  }

  claim never panics
  claim terminates

  from = @cursor.at
  symbol = @read_symbol(path[@matched], escapes) else return false
  is_slash = symbol is :byte('/')
  if is_slash {
    units = (@cursor.at - from) / @cursor.encoding.unit_size

    // Whoever writes \/ does so throughout. So in \/opt/app the backslash is something else,
    // such as a length of 92, and mustn't be counted as room.
    if units == 1 and @has_backslashed_slash { return false }
    @has_backslashed_slash = units > 1 and @cursor.bytes[from..@cursor.at].has('/')
    @spelling.slash_units = max(@spelling.slash_units, units)
  }

  // Scripts that join paths often leave /opt//app.
  if is_slash and @may_repeat_slash {
    @may_repeat_slash = false
  } else {
    @may_repeat_slash = is_slash and @matched > 0
    @matched += symbol.size_in(path, @matched) else return false
  }

  true
}

// `wanted` is the path's next byte, which settles what may be read in two ways.
inline fn Reading.read_symbol(edit self, wanted: u8, escapes: Escapes) -> Symbol? {
  from = @cursor.at

  // %252F is a slash that's escaped twice, unless the name has %2F in it. Likewise \\. is a dot,
  // unless the name has a backslash there.
  escaped: (Symbol, Escape)? = if wanted == '%' and @cursor.accept("%25") {
    (:byte('%'), :percent)
  } else if symbols.doubled_before.has(wanted) and read_doubled(edit @cursor) is some(meaning) {
    (meaning, :backslash)
  } else {
    read_escape(edit @cursor)
  }

  if escaped is some((meaning, escape)) and escapes.has(escape) {
    if escape.units_per_byte > (@spelling.escape?.units_per_byte else 0) {
      @spelling.escape = escape
    }

    return meaning
  }

  @cursor.at = from
  symbol = try read_literal(edit @cursor)

  // A form's field has its slashes escaped, and a + for each space.
  is_in_form = @spelling.escape is some(:percent) and @spelling.slash_units > 1
  if wanted == ' ' and symbol is :byte('+') and is_in_form { :byte(' ') } else { symbol }
}

fn judge(path: [u8], start: Cursor, word: Word?, end: Int, spelling: Spelling) -> Certainty {
  require 0 <= start.at <= end <= start.bytes.size
  claim result is :other_path or is_boundary(Cursor { ..start, at: end })
  claim if is_tail(start, word) { result is :other_path | :doubtful_if_binary }
  claim if is_between_delimiters(start, word, end) { result is :sure }
  claim never panics
  claim terminates

  before = symbols.unescape(word_before(start, word))
  var at_start = boundary.judge_start(before)

  // Python's .pyc files and databases store one path right after another, with no zero between.
  if at_start is :other_path and boundary.last_path(before).contains(path) {
    at_start = :doubtful_if_binary
  }

  boundary.combine(at_start, judge_written_end(start, end, before.last(), spelling.slash_units))
}

// Whether a path with plain slashes may end here.
pub fn ends_path(end: Cursor) -> Bool {
  require 0 <= end.at <= end.bytes.size
  claim if result { is_boundary(end) }
  claim never panics
  claim terminates

  // This is only for speed. Among numbered neighbors, app123 is asked about as app1 and app12 too.
  if end.peek() is some(0x30..=0x39 | 0x41..=0x5a | 0x61..=0x7a) { return false }
  judge_written_end(end, end.at, none, 1) is not :other_path
}

// Judges the end as it's written, in its encoding and with its escapes.
fn judge_written_end(
  start: Cursor,
  end: Int,
  delimiter: u8?,
  slash_units: SlashUnits,
) -> Certainty {
  require 0 <= end <= start.bytes.size

  rest = text_after(start, end)
  certainty = boundary.judge_end(symbols.unescape(rest, reads_doubled: true), delimiter)

  // A space is usually escaped to keep it in a name, unless everything is, as in a URL's query.
  if slash_units > 2 or not is_at_escaped_space(rest) { return certainty }
  if certainty.is_doubtful { :other_path } else { :doubtful }
}

fn text_after(start: Cursor, end: Int) -> Cursor {
  require 0 <= end <= start.bytes.size

  bytes = start.bytes[end..].first_items(units_after * start.encoding.unit_size)
  Cursor { bytes, encoding: start.encoding, at: 0 }
}

fn is_at_escaped_space(start: Cursor) -> Bool {
  var cursor = start
  (read_doubled(edit cursor) else read_escape(edit cursor)?.0) is some(:byte(' '))
}

// Returns the text that leads up to `start`, from just after a space, a control character or a
// shell variable's opening.
fn word_before(start: Cursor, word: Word?) -> Cursor {
  require 0 <= start.at <= start.bytes.size
  claim result == Cursor {
    bytes: start.bytes[start.at - word_size(start, word, units_before)..start.at],
    encoding: start.encoding,
    at: 0,
  }

  claim never panics
  claim terminates

  var at = start.at
  for units in 0..units_before {
    invariant 0 <= at <= start.at
    invariant word_size(start, word, units_before)
      == start.at - at + word_size(Cursor { ..start, at }, word, units_before - units)

    if word is some(last) and last.begins_at(Cursor { ..start, at }) { break }
    unit = start.encoding.unit_at(start.bytes, at - start.encoding.unit_size) else break
    if unit <= 0x20 { break }
    at -= start.encoding.unit_size
  }

  Cursor { bytes: start.bytes[at..start.at], encoding: start.encoding, at: 0 }
}
