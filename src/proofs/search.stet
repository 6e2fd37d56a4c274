// Shows that a search of a window keeps in step with the plain search of the whole file.
part of search

// What's been found, and what the plain search finds from here on if the file turns out to be this.
pub spec fn Search.outcome(self, whole: [u8]) -> [Match] {
  @matches + matches_from(@targets, whole, @progress())
}

// The search's state, with offsets in the whole file.
spec fn Search.progress(self) -> Progress {
  Progress {
    next: @window_offset + @next,
    taken: @window_offset + @taken,
    opening: @opening,
    word: if @word is some(word) { Word { ..word, at: @window_offset + word.at } } else { none },
  }
}

spec fn Search.view(self, whole: [u8]) -> View {
  View { file: whole, window: @window, offset: @window_offset, anchor: @next }
}

// Whether the window has enough of this file for each anchor before `end`.
spec fn Search.sees(self, whole: [u8], end: Int) -> Bool {
  @file.is_prefix_of(whole) and (end + @reach_after <= @window.size or whole.size == @file.size)
}

proof fn only_anchors_matter(targets: Targets, file: [u8], progress: Progress, next: Int) {
  require progress.opening is none, 0 <= progress.taken <= progress.next <= next <= file.size
  require every at in progress.next..next { not anchors.has(file[at]) }
  decreases next - progress.next
  claim matches_from(targets, file, progress)
    == matches_from(targets, file, Progress { ..progress, next })

  if progress.next < next {
    only_anchors_matter(targets, file, Progress { ..progress, next: progress.next + 1 }, next)
  }
}

// No step passes over a slash, except in a match.
proof fn it_is_reached(targets: Targets, file: [u8], progress: Progress, at: Size, path: Location) {
  require targets.is_plainly_at(file, at, path), 0 <= progress.taken <= progress.next <= at
  decreases (file.size - progress.next, if progress.opening is none { 0 } else { 1 })
  claim any found in matches_from(targets, file, progress) { accounts_for(found, at, path) }

  if progress.opening is some(opening) {
    it_is_reached(targets, file, progress.after_step(opening, file), at, path)
  } else if progress.next == at {
    matching.a_plain_location_is_matched(targets, file, at, path, progress.word, progress.taken)
  } else if targets.plain_match_at(file, progress.next, progress.word, progress.taken)
      is some(found) {
    end = found.offset + found.size
    if end <= at {
      it_is_reached(targets, file, Progress { ..progress, next: end, taken: end }, at, path)
    }
  } else if variables.plain_opening_at(file, progress.next) is some((opening, next)) {
    it_is_reached(targets, file, Progress { ..progress, next, opening }, at, path)
  } else {
    it_is_reached(targets, file, Progress { ..progress, next: progress.next + 1 }, at, path)
  }
}

pub proof fn matches_are_in_order(targets: Targets, file: [u8]) {
  require file.size <= Size.max_items()
  claim are_in_order(matches_in(targets, file), file.size)

  the_rest_are_in_order(targets, file, Progress { next: 0, taken: 0, opening: none, word: none })
}

proof fn the_rest_are_in_order(targets: Targets, file: [u8], progress: Progress) {
  require file.size <= Size.max_items()
  decreases (file.size - progress.next, if progress.opening is none { 0 } else { 1 })
  claim are_in_order(matches_from(targets, file, progress), file.size)
  claim every found in matches_from(targets, file, progress) { found.offset >= progress.taken }

  if not 0 <= progress.taken <= progress.next < file.size { return }
  if progress.opening is some(opening) {
    the_rest_are_in_order(targets, file, progress.after_step(opening, file))
  } else if targets.plain_match_at(file, progress.next, progress.word, progress.taken)
      is some(found) {
    end = found.offset + found.size
    the_rest_are_in_order(targets, file, Progress { ..progress, next: end, taken: end })
  } else if variables.plain_opening_at(file, progress.next) is some((opening, next)) {
    the_rest_are_in_order(targets, file, Progress { ..progress, next, opening })
  } else {
    the_rest_are_in_order(targets, file, Progress { ..progress, next: progress.next + 1 })
  }
}
