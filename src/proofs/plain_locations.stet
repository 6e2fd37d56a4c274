// Shows that a location that's written plainly is matched.
part of matching

pub proof fn a_plain_location_is_matched(
  targets: Targets,
  bytes: [u8],
  at: Size,
  path: Location,
  word: Word?,
  taken: Int,
) {
  require targets.is_plainly_at(bytes, at, path)
  claim targets.plain_match_at(bytes, at, word, taken) is some(found)
    and found.offset == at
    and found.size >= path.bytes.size
    and found.certainty is :sure | :doubtful

  start = Cursor { bytes, encoding: :narrow, at }
  it_isnt_wide(targets, bytes, at, taken)
  it_is_read(Reading.new(start), path.bytes)
  it_is_between_delimiters(start, word, at + path.bytes.size)
  prove targets.own_match(start, word, path) == Match { offset: at, size: path.bytes.size }
  nothing_outranks_the_best(targets, start, word, targets.locations, path)
}

proof fn it_isnt_wide(targets: Targets, bytes: [u8], at: Size, taken: Int) {
  require at + 1 < bytes.size, bytes[at] == '/', bytes[at + 1] != 0
  require every known in targets.locations { known.bytes[1] < 0x80 }
  claim targets.wide_location(bytes, at, taken) is none
}

proof fn it_is_read(reading: Reading, path: [u8]) {
  spec (cursor, matched) = (reading.cursor, reading.matched)

  require matched <= path.size, appears_at(cursor.bytes, path, cursor.at - matched)
  require cursor.encoding is :narrow,
    reading.spelling == Spelling {},
    not reading.has_backslashed_slash
  require not reading.may_repeat_slash or path.get(matched) != '/'
  require every at, byte in path {
    byte is not '\\' | '%' | '&' and (byte != '/' or path.get(at + 1) != '/')
  }

  decreases path.size - matched

  claim read_rest(reading, path, :all_kinds) is some((end, spelling))
    and end == cursor.at - matched + path.size
    and spelling == Spelling {}

  if matched < path.size {
    prove reading.next(path, :all_kinds) is some(next)
      and next.matched == matched + 1
      and next.cursor.at == cursor.at + 1
    if reading.next(path, :all_kinds) is some(next) { it_is_read(next, path) }
  }
}

proof fn it_is_between_delimiters(start: Cursor, word: Word?, end: Int) {
  require start.encoding is :narrow, 0 <= start.at <= end <= start.bytes.size
  require boundary.is_clear_start(start.bytes[..start.at]),
    boundary.is_clear_end(start.bytes[end..])
  claim is_between_delimiters(start, word, end)
}

proof fn nothing_outranks_the_best(
  targets: Targets,
  start: Cursor,
  word: Word?,
  paths: [Location],
  path: Location,
) {
  require paths.has(path)
  claim if targets.own_match(start, word, path) is some(found) {
    not found.outranks(targets.best_of(start, word, paths))
  }

  if paths[paths.size - 1] != path {
    nothing_outranks_the_best(targets, start, word, paths[..paths.size - 1], path)
  }
}
