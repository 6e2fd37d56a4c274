// Searches a file that arrives in pieces. It holds only a window of the file, and finds the same
// matches wherever the pieces are cut.
import ./matching { Match, Targets }
import ./variables { Opening, Word }

const anchors = ascii_set_where(byte => matching.anchors.has(byte) or variables.anchors.has(byte))

pub type Search {
  targets: read Targets,
  reach_after: Size,
  window: List<u8> = [],
  window_offset: Size = 0,   // in the file
  next: Size = 0,            // the first byte of the window that hasn't been searched
  taken: Int = 0,            // where the last match ended, which may be before the window
  opening: Opening? = none,  // the shell variable whose name `next` is in
  word: Word? = none,        // the last that an opening began, which may be before the window
  matches: List<Match> = [],
  pub readonly file: ProofOnly<List<u8>> = proof_only([]),  // all the pieces so far
}
  claim @window_offset <= @file.size and @window == @file[@window_offset..]
  claim @reach_after > 0
  claim @taken <= @next <= @window.size
  claim are_in_order(@matches, @window_offset + @taken)

// No match is empty or shares a byte with another, and none goes beyond `end`.
pub spec fn are_in_order(matches: [Match], end: Int) -> Bool {
  every i, found in matches {
    found.size > 0
      and found.offset + found.size <= end
      and every later in i + 1..matches.size { found.offset + found.size <= matches[later].offset }
  }
}

pub fn Search.new(targets: Targets) -> Search {
  claim result.file.is_empty()

  Search { targets, reach_after: targets.reach_after() }
}

pub fn Search.add(edit self, piece: [u8]) {
  claim terminates
  claim @file == old @file + piece

  @window.extend(piece)
  @file = proof_only(@file + piece)
  @search_to(@window.size - @reach_after)

  // Dropping a multiple of 4 keeps wide units aligned in the window as they are in the file.
  dropped = max(@next - matching.reach_before, 0) / 4 * 4
  @window.remove_range(0, dropped)
  @window_offset += dropped
  @next -= dropped
  @taken -= dropped
  if edit @word is some(word) { word.at -= dropped }
}

// Returns the matches in order, with their offsets in the whole file.
pub fn Search.finish(take self) -> List<Match> {
  claim terminates
  claim are_in_order(result, @file.size)

  @search_to(@window.size)
  @matches
}

fn Search.search_to(edit self, end: Int) {
  require end <= @window.size
  claim @file == old @file

  while @next < end {
    decreases (@window.size - @next, if @opening is none { 0 } else { 1 })

    if edit @opening is some(opening) {
      match opening.step(@window, @next) {
        :in_name(next) => @next = next
        :begins(word) => {
          @word = word
          @opening = none
        }
        :no_word => @opening = none
      }
    } else {
      @next += @window[@next..end].find_in_or_end(anchors)
      if @next < end { @read_anchor(@next) }
    }
  }
}

fn Search.read_anchor(edit self, anchor: Size) {
  require anchor == @next, anchor < @window.size
  claim @file == old @file

  byte = @window[anchor]
  if matching.anchors.has(byte)
      and @targets.match_at(@window, anchor, @word, @taken) is some(found) {
    @matches.push(Match { ..found, offset: @window_offset + found.offset })
    @next = found.offset + found.size
    @taken = @next
  } else if variables.anchors.has(byte)
      and variables.opening_at(@window, anchor) is some((opening, name_start)) {
    @opening = opening
    @next = name_start
  } else {
    @next = anchor + 1
  }
}
