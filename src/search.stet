// Searches a file that arrives in pieces. It holds only a window of the file, and finds the same
// matches wherever the pieces are cut.
import ./encoding { View }
import ./location { Location }
import ./matching { Match, Targets }
import ./variables { Opening, Word }

part plain_search, proofs/search

const anchors = ascii_set_where(byte => matching.anchors.has(byte) or variables.anchors.has(byte))

pub type Search {
  targets: read Targets,
  reach_after: Size,
  window: List<u8> = [],
  pub readonly window_offset: Size = 0,  // in the file
  next: Size = 0,  // the first byte of the window that hasn't been searched
  taken: Int = 0,  // where the last match ended, which may be before the window
  opening: Opening? = none,  // the shell variable whose name `next` is in
  word: Word? = none,  // the last that an opening began, which may be before the window
  matches: List<Match> = [],
  pub readonly file: ProofOnly<List<u8>> = proof_only([]),  // all the pieces so far
}
  claim @window_offset <= @file.size and @window == @file[@window_offset..]
  claim @targets.are_within(@reach_after) and @window_offset % 4 == 0
  claim @window_offset == 0 or @next >= matching.reach_before
  claim -@window_offset <= @taken <= @next <= @window.size
  claim if @word is some(word) { -@window_offset <= word.at <= @window.size + 3 }
  claim are_in_order(@matches, @window_offset + @taken)

pub fn Search.new(targets: Targets) -> Search {
  claim every whole: List<u8> { result.outcome(whole) == matches_in(targets, whole) }
  claim result.file.is_empty()

  Search { targets, reach_after: targets.reach_after() }
}

pub fn Search.add(edit self, piece: [u8]) {
  // However the file goes on, the search will end as it would have.
  claim every whole: List<u8> {
    if @file.is_prefix_of(whole) { @outcome(whole) == (old self).outcome(whole) }
  }

  claim @file == old @file + piece
  claim terminates

  @window.extend(piece)
  @file = proof_only(@file + piece)
  @search_to(@window.size - @reach_after)

  // Dropping a multiple of 4 keeps wide units aligned in the window as they are in the file.
  dropped = max(@next - matching.reach_before, 0) / 4 * 4
  @window.remove_range(0, dropped)
  @window_offset += dropped
  @next -= dropped
  @taken -= dropped
  if edit @word is some(word) { word.at -= dropped }
}

// Returns the matches so far, which `finish` then leaves out.
pub fn Search.take_matches(edit self) -> List<Match> {
  claim every whole: List<u8> { result + @outcome(whole) == (old self).outcome(whole) }
  claim @file == old @file

  replace(edit @matches, [])
}

// Returns the matches in order, with their offsets in the whole file.
pub fn Search.finish(take self) -> List<Match> {
  claim if @file.size <= Size.max_items() { result == @outcome(@file) }
  claim are_in_order(result, @file.size)
  claim terminates

  @search_to(@window.size)
  @matches
}

fn Search.search_to(edit self, end: Int) {
  require end <= @window.size
  claim every whole: List<u8> {
    if (old self).sees(whole, end) { @outcome(whole) == (old self).outcome(whole) }
  }

  claim @file == old @file

  while @next < end {
    decreases (@window.size - @next, if @opening is none { 0 } else { 1 })

    // Each step is one that the plain search takes too, so the outcome stays the same.
    invariant every whole: List<u8> {
      if (old self).sees(whole, end) { @outcome(whole) == (old self).outcome(whole) }
    }

    if @opening is not none {
      @read_name()
    } else {
      @skip_to_anchor(end)
      if @next < end { @read_anchor(@next) }
    }
  }
}

inline fn Search.read_name(edit self) {
  require @opening is not none, @next < @window.size
  claim every whole: List<u8> {
    if (old self).sees(whole, old @next + 1) { @outcome(whole) == (old self).outcome(whole) }
  }

  claim @file == old @file and @window == old @window and @reach_after == old @reach_after
  claim @next > old @next or (@next == old @next and @opening is none)

  spec before = self
  edit opening = @opening else never
  match opening.step(@window, @next) {
    :in_name(next) => @next = next
    :begins(word) => {
      @word = word
      @opening = none
    }
    :no_word => @opening = none
  }

  prove every whole: List<u8> {
    if before.sees(whole, before.next + 1) { @outcome(whole) == before.outcome(whole) }
  } by {
    if before.opening is some(was) { variables.steps_are_local(was, before.view(whole)) }
  }
}

inline fn Search.skip_to_anchor(edit self, end: Int) {
  require @opening is none, @next < end <= @window.size
  claim every whole: List<u8> {
    if @file.is_prefix_of(whole) { @outcome(whole) == (old self).outcome(whole) }
  }

  claim self == Search { ..old self, next: @next } and old @next <= @next <= end

  spec before = self
  @next += @window[@next..end].find_in_or_end(anchors)
  prove every whole: List<u8> {
    if @file.is_prefix_of(whole) { @outcome(whole) == before.outcome(whole) }
  } by {
    only_anchors_matter(@targets, whole, before.progress(), @window_offset + @next)
  }
}

inline fn Search.read_anchor(edit self, anchor: Size) {
  require @opening is none, anchor == @next, anchor < @window.size
  claim every whole: List<u8> {
    if (old self).sees(whole, anchor + 1) { @outcome(whole) == (old self).outcome(whole) }
  }

  claim @next > anchor and @window == old @window and @reach_after == old @reach_after
  claim @file == old @file

  spec before = self
  byte = @window[anchor]
  if matching.anchors.has(byte)
      and @targets.match_at(@window, anchor, @word, @taken) is some(found) {
    @matches.push(Match { ..found, offset: @window_offset + found.offset })
    @next = found.offset + found.size
    @taken = @next
  } else if variables.anchors.has(byte)
      and variables.opening_at(@window, anchor) is some((opening, name_start)) {
    @opening = opening
    @next = name_start
  } else {
    @next = anchor + 1
  }

  prove every whole: List<u8> {
    if before.sees(whole, anchor + 1) { @outcome(whole) == before.outcome(whole) }
  } by {
    progress = before.progress()
    matching.matches_are_local(
      @targets,
      before.view(whole),
      @reach_after,
      before.word,
      progress.word,
      before.taken,
      progress.taken,
    )
    variables.openings_are_local(before.view(whole))
  }
}
