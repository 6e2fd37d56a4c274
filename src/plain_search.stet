// The search as a claim sees it: one pass over a whole file. None of this is built.
part of search

// What a search finds in a file that it holds whole, if it tries every byte, with no filters.
pub spec fn matches_in(targets: Targets, file: [u8]) -> [Match] {
  claim every found in result {
    matching.ends_at_boundary(file, found) and targets.is_exact(file, found)
  }

  matches_from(targets, file, Place { next: 0, taken: 0, opening: none, word: none })
}

spec data Place { next: Int, taken: Int, opening: Opening?, word: Word? }

spec fn matches_from(targets: Targets, file: [u8], place: Place) -> [Match] {
  decreases (file.size - place.next, if place.opening is none { 0 } else { 1 })
  claim every found in result {
    matching.ends_at_boundary(file, found) and targets.is_exact(file, found)
  }

  if not 0 <= place.taken <= place.next < file.size { return [] }
  if place.opening is some(opening) {
    return matches_from(targets, file, place.after_step(opening, file))
  }

  if targets.plain_match_at(file, place.next, place.word, place.taken) is some(found) {
    end = found.offset + found.size
    [found] + matches_from(targets, file, Place { ..place, next: end, taken: end })
  } else if variables.plain_opening_at(file, place.next) is some((opening, next)) {
    matches_from(targets, file, Place { ..place, next, opening })
  } else {
    matches_from(targets, file, Place { ..place, next: place.next + 1 })
  }
}

spec fn Place.after_step(self, opening: Opening, file: [u8]) -> Place {
  require 0 <= @next < file.size

  match opening.stepped(file, @next) {
    (after, :in_name(next)) => Place { ..self, next, opening: after }
    (_, :begins(word)) => Place { ..self, opening: none, word }
    (_, :no_word) => Place { ..self, opening: none }
  }
}

// No match is empty or shares a byte with another, and none goes beyond `end`.
pub spec fn are_in_order(matches: [Match], end: Int) -> Bool {
  every i, found in matches {
    found.size > 0
      and found.offset + found.size <= end
      and every later in i + 1..matches.size { found.offset + found.size <= matches[later].offset }
  }
}

// A location that's written plainly is never missed. It begins a match that counts in any kind of
// file, unless it's part of an earlier match.
pub proof fn a_plain_location_is_found(targets: Targets, file: [u8], at: Size, path: Location) {
  require targets.is_plainly_at(file, at, path)
  claim any found in matches_in(targets, file) { accounts_for(found, at, path) }

  it_is_reached(targets, file, Place { next: 0, taken: 0, opening: none, word: none }, at, path)
}

spec fn accounts_for(found: Match, at: Int, path: Location) -> Bool {
  found.offset < at < found.offset + found.size
    or (found.offset == at
      and found.size >= path.bytes.size
      and found.certainty is :sure | :doubtful)
}
