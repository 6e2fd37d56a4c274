// The search as a claim sees it: one pass over a whole file. None of this is built.
part of search

// What a search finds in a file that it holds whole, if it tries every byte, with no filters.
pub spec fn matches_in(targets: Targets, file: [u8]) -> [Match] {
  claim every found in result {
    matching.ends_at_boundary(file, found) and targets.is_exact(file, found)
  }

  matches_from(targets, file, Progress { next: 0, taken: 0, opening: none, word: none })
}

// How far the search has come, and what it remembers there.
spec data Progress { next: Int, taken: Int, opening: Opening?, word: Word? }

spec fn matches_from(targets: Targets, file: [u8], progress: Progress) -> [Match] {
  decreases (file.size - progress.next, if progress.opening is none { 0 } else { 1 })
  claim every found in result {
    matching.ends_at_boundary(file, found) and targets.is_exact(file, found)
  }

  if not 0 <= progress.taken <= progress.next < file.size { return [] }
  if progress.opening is some(opening) {
    return matches_from(targets, file, progress.after_step(opening, file))
  }

  if targets.plain_match_at(file, progress.next, progress.word, progress.taken) is some(found) {
    end = found.offset + found.size
    [found] + matches_from(targets, file, Progress { ..progress, next: end, taken: end })
  } else if variables.plain_opening_at(file, progress.next) is some((opening, next)) {
    matches_from(targets, file, Progress { ..progress, next, opening })
  } else {
    matches_from(targets, file, Progress { ..progress, next: progress.next + 1 })
  }
}

spec fn Progress.after_step(self, opening: Opening, file: [u8]) -> Progress {
  require 0 <= @next < file.size

  match opening.stepped(file, @next) {
    (after, :in_name(next)) => Progress { ..self, next, opening: after }
    (_, :begins(word)) => Progress { ..self, opening: none, word }
    (_, :no_word) => Progress { ..self, opening: none }
  }
}

// No match is empty or shares a byte with another, and none goes beyond `end`.
pub spec fn are_in_order(matches: [Match], end: Int) -> Bool {
  every i, found in matches {
    found.size > 0
      and found.offset + found.size <= end
      and every later in i + 1..matches.size { found.offset + found.size <= matches[later].offset }
  }
}

// A location that's written plainly is never missed. It begins a match that counts in any kind of
// file, unless it's part of an earlier match.
pub proof fn a_plain_location_is_found(targets: Targets, file: [u8], at: Size, path: Location) {
  require targets.is_plainly_at(file, at, path)
  claim any found in matches_in(targets, file) { accounts_for(found, at, path) }

  it_is_reached(targets, file, Progress { next: 0, taken: 0, opening: none, word: none }, at, path)
}

spec fn accounts_for(found: Match, at: Int, path: Location) -> Bool {
  found.offset < at < found.offset + found.size
    or (found.offset == at
      and found.size >= path.bytes.size
      and found.certainty is :sure | :doubtful)
}
