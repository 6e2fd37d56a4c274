// Shows that `reach_before` and `reach_after` are enough: a match is the same in a window that has
// that much around its anchor as it is in the whole file.
part of matching

spec fn reach_of(path: [u8]) -> Int { 80 * path.size + 160 }

// Whether this many bytes from an anchor on are enough for each path.
pub spec fn Targets.are_within(self, reach: Int) -> Bool {
  reach >= reach_of([])
    and (every path in @locations { reach_of(path.bytes) <= reach })
    and (every path in @lookalikes { reach_of(path.bytes) <= reach })
}

spec fn is_anchor(bytes: [u8], at: Int) -> Bool {
  bytes.get(at) is some(byte) and anchors.has(byte)
}

// The first two units of a path, however it's spelled.
spec fn begins_path(start: Cursor, path: [u8]) -> Bool {
  if start.unit(0) == 0x2f {
    (start.encoding is not :narrow and path.get(1) is not some(0..=0x7f))
      or (start.unit(1) is some(second) and (second is 0x5c | 0x25 | 0x26 or path.get(1) == second))
  } else {
    start.unit(0) is some(0x5c | 0x25 | 0x26) and start.unit(1) is some(0x20..=0x7e)
  }
}

// How many bytes `word_before` goes back.
spec fn word_size(start: Cursor, word: Word?, limit: Int) -> Int {
  require 0 <= start.at <= start.bytes.size
  decreases limit
  claim 0 <= result <= min(start.at, 4 * max(limit, 0))

  unit_size = start.encoding.unit_size
  if limit <= 0 or (word is some(last) and last.begins_at(start)) { return 0 }
  if start.unit(-1) is not some(0x21..=0xffff_ffff) { return 0 }
  unit_size + word_size(Cursor { ..start, at: start.at - unit_size }, word, limit - 1)
}

pub spec fn is_same_word(word: Word?, in_file: Word?, offset: Int) -> Bool {
  match (word, in_file) {
    (some(near), some(far)) => near.unit_size == far.unit_size and near.at + offset == far.at
    (none, none) => true
    else => false
  }
}

proof fn words_are_local(window: Cursor, whole: Cursor, word: Word?, in_file: Word?, limit: Int) {
  require window.is_window_on(whole, 0), 0 <= window.at <= window.bytes.size
  require is_same_word(word, in_file, whole.at - window.at)
  require window.at >= 4 * limit or window.at == whole.at
  decreases limit
  claim word_size(window, word, limit) == word_size(whole, in_file, limit)

  if limit > 0 and window.unit(-1) is not none {
    unit_size = window.encoding.unit_size
    words_are_local(
      Cursor { ..window, at: window.at - unit_size },
      Cursor { ..whole, at: whole.at - unit_size },
      word,
      in_file,
      limit - 1,
    )
  }
}

spec fn is_same_reading(near: (Int, Spelling)?, far: (Int, Spelling)?, offset: Int) -> Bool {
  match (near, far) {
    (some(a), some(b)) => a.0 + offset == b.0 and a.1 == b.1
    (none, none) => true
    else => false
  }
}

// Each byte of the path takes a symbol, and may take another for a doubled slash.
spec fn Reading.steps_left(self, path: [u8]) -> Int {
  2 * (path.size - @matched) + if @may_repeat_slash { 1 } else { 0 }
}

spec fn Reading.next(self, path: [u8], escapes: Escapes) -> Reading? {
  require @matched < path.size

  var reading = self
  goes_on = reading.advance(path, escapes)
  if goes_on { reading } else { none }
}

spec fn read_rest(reading: Reading, path: [u8], escapes: Escapes) -> (Int, Spelling)? {
  decreases reading.steps_left(path)

  if reading.matched >= path.size { return (reading.cursor.at, reading.spelling) }
  read_rest(try reading.next(path, escapes), path, escapes)
}

spec fn Reading.is_window_on(self, whole: Reading, path: [u8]) -> Bool {
  @cursor.is_window_on(whole.cursor, 40 * @steps_left(path))
    and self == Reading { ..whole, cursor: @cursor }
}

spec fn Reading.after_symbol(self, wanted: u8, escapes: Escapes) -> (Symbol?, Reading) {
  var reading = self
  symbol = reading.read_symbol(wanted, escapes)
  (symbol, reading)
}

proof fn symbol_is_local(window: Reading, whole: Reading, wanted: u8, escapes: Escapes) {
  require window.cursor.is_window_on(whole.cursor, 48),
    window == Reading { ..whole, cursor: window.cursor }

  spec (near, far) = (window.after_symbol(wanted, escapes), whole.after_symbol(wanted, escapes))
  claim near.0 == far.0 and near.1.spelling == far.1.spelling
  claim far.1.cursor.at - near.1.cursor.at == whole.cursor.at - window.cursor.at

  symbols.symbols_are_local(window.cursor, whole.cursor)
}

proof fn next_is_local(window: Reading, whole: Reading, path: [u8], escapes: Escapes) {
  require window.is_window_on(whole, path), window.matched < path.size
  claim match (window.next(path, escapes), whole.next(path, escapes)) {
    (some(near), some(far)) => near.is_window_on(far, path)
      and far.cursor.at - near.cursor.at == whole.cursor.at - window.cursor.at
    (none, none) => true
    else => false
  }

  symbol_is_local(window, whole, path[window.matched], escapes)
}

proof fn readings_are_local(window: Reading, whole: Reading, path: [u8], escapes: Escapes) {
  require window.is_window_on(whole, path)
  decreases window.steps_left(path)
  claim is_same_reading(
    read_rest(window, path, escapes),
    read_rest(whole, path, escapes),
    whole.cursor.at - window.cursor.at,
  )

  if window.matched < path.size {
    next_is_local(window, whole, path, escapes)
    if window.next(path, escapes) is some(near) and whole.next(path, escapes) is some(far) {
      readings_are_local(near, far, path, escapes)
    }
  }
}

proof fn paths_are_local(window: Cursor, whole: Cursor, path: [u8]) {
  require window.is_window_on(whole, reach_of(path))
  claim is_same_reading(read_path(window, path), read_path(whole, path), whole.at - window.at)

  // Each of `read_path`'s tries reads the same in both.
  readings_are_local(Reading.new(window), Reading.new(whole), path, :all_kinds)
  readings_are_local(Reading.new(window), Reading.new(whole), path, :no_kind)
  readings_are_local(Reading.new(window), Reading.new(whole), path, :only(:backslash))
  readings_are_local(Reading.new(window), Reading.new(whole), path, :only(:percent))
  readings_are_local(Reading.new(window), Reading.new(whole), path, :only(:entity))
}

pub spec fn is_same_match(found: Match?, in_file: Match?, offset: Int) -> Bool {
  match (found, in_file) {
    (some(near), some(far)) => near.offset + offset == far.offset
      and near == Match { ..far, offset: near.offset }
    (none, none) => true
    else => false
  }
}

spec fn sees_word(window: Cursor, whole: Cursor, word: Word?, in_file: Word?) -> Bool {
  is_same_word(word, in_file, whole.at - window.at)
    and (window.at >= 4 * units_before or window.at == whole.at)
}

proof fn path_matches_are_local(
  window: Cursor,
  whole: Cursor,
  word: Word?,
  in_file: Word?,
  path: Location,
) {
  require window.is_window_on(whole, reach_of(path.bytes)), sees_word(window, whole, word, in_file)
  claim is_same_match(
    match_of(window, word, path),
    match_of(whole, in_file, path),
    whole.at - window.at,
  )

  paths_are_local(window, whole, path.bytes)
  if read_path(window, path.bytes) is some((end, spelling)) {
    judgments_are_local(window, whole, word, in_file, path.bytes, end, spelling)
  }
}

proof fn judgments_are_local(
  window: Cursor,
  whole: Cursor,
  word: Word?,
  in_file: Word?,
  path: [u8],
  end: Int,
  spelling: Spelling,
) {
  require 0 <= window.at <= end <= window.bytes.size
  require window.is_window_on(whole, end - window.at + 4 * units_after),
    sees_word(window, whole, word, in_file)
  claim judge(path, window, word, end, spelling)
    == judge(path, whole, in_file, end + whole.at - window.at, spelling)

  words_are_local(window, whole, word, in_file, units_before)
  prove word_before(window, word) == word_before(whole, in_file)
}

proof fn own_matches_are_local(
  targets: Targets,
  window: Cursor,
  whole: Cursor,
  word: Word?,
  in_file: Word?,
  path: Location,
  reach: Int,
) {
  require targets.are_within(reach), reach_of(path.bytes) <= reach
  require window.is_window_on(whole, reach), sees_word(window, whole, word, in_file)
  claim is_same_match(
    targets.own_match(window, word, path),
    targets.own_match(whole, in_file, path),
    whole.at - window.at,
  )

  path_matches_are_local(window, whole, word, in_file, path)
  prove every neighbor in targets.lookalikes {
    size_of(window, word, neighbor) == size_of(whole, in_file, neighbor)
  } by {
    path_matches_are_local(window, whole, word, in_file, neighbor)
  }
}

spec fn Targets.best_of(self, start: Cursor, word: Word?, paths: [Location]) -> Match? {
  last = paths.last() else return none
  best = @best_of(start, word, paths[..paths.size - 1])
  if @own_match(start, word, last) is some(found) and found.outranks(best) { found } else { best }
}

proof fn best_is_local(
  targets: Targets,
  window: Cursor,
  whole: Cursor,
  word: Word?,
  in_file: Word?,
  paths: [Location],
  reach: Int,
) {
  require targets.are_within(reach), every path in paths { reach_of(path.bytes) <= reach }
  require window.is_window_on(whole, reach), sees_word(window, whole, word, in_file)
  claim is_same_match(
    targets.best_of(window, word, paths),
    targets.best_of(whole, in_file, paths),
    whole.at - window.at,
  )

  if paths.last() is some(last) {
    best_is_local(targets, window, whole, word, in_file, paths[..paths.size - 1], reach)
    own_matches_are_local(targets, window, whole, word, in_file, last, reach)
  }
}

proof fn locations_are_local(targets: Targets, window: Cursor, whole: Cursor, reach: Int) {
  require targets.are_within(reach)
  require window.is_window_on(whole, reach)
  claim targets.has_location_at(window) == targets.has_location_at(whole)

  prove every path in targets.locations {
    (read_path(window, path.bytes) is none) == (read_path(whole, path.bytes) is none)
  } by {
    paths_are_local(window, whole, path.bytes)
  }
}

pub proof fn matches_are_local(
  targets: Targets,
  view: View,
  reach: Int,
  word: Word?,
  in_file: Word?,
  taken: Int,
  taken_in_file: Int,
) {
  require targets.are_within(reach), view.has(reach_before, reach)
  require is_same_word(word, in_file, view.offset), taken + view.offset == taken_in_file
  claim is_same_match(
    targets.plain_match_at(view.window, view.anchor, word, taken),
    targets.plain_match_at(view.file, view.anchor + view.offset, in_file, taken_in_file),
    view.offset,
  )

  wide_locations_are_local(targets, view, reach, taken, taken_in_file)
  encoding = targets.wide_location(view.window, view.anchor, taken)?.encoding else :narrow
  best_is_local(
    targets,
    view.near(encoding),
    view.far(encoding),
    word,
    in_file,
    targets.locations,
    reach,
  )
}

proof fn wide_locations_are_local(
  targets: Targets,
  view: View,
  reach: Int,
  taken: Int,
  taken_in_file: Int,
) {
  require targets.are_within(reach),
    view.has(reach_before, reach),
    taken + view.offset == taken_in_file
  claim targets.wide_location(view.window, view.anchor, taken)?.encoding
    == targets.wide_location(view.file, view.anchor + view.offset, taken_in_file)?.encoding

  locations_are_local(targets, view.near(:utf16le), view.far(:utf16le), reach)
  locations_are_local(targets, view.near(:utf16be), view.far(:utf16be), reach)
  locations_are_local(targets, view.near(:utf32le), view.far(:utf32le), reach)
  locations_are_local(targets, view.near(:utf32be), view.far(:utf32be), reach)
}
