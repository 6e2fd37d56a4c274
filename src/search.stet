// Searches a file that arrives in pieces. It holds only a window of the file, and finds the same
// matches wherever the pieces are cut.
import ./matching { Match, Targets }

pub type Search {
  targets: read Targets,
  reach_after: Size,
  window: List<u8> = [],
  window_offset: Size = 0,  // in the file
  next: Size = 0,           // the first byte of the window that hasn't been searched
  matches: List<Match> = [],
}

pub fn Search.new(targets: Targets) -> Search {
  Search { targets, reach_after: targets.reach_after() }
}

pub fn Search.add(edit self, piece: [u8]) {
  @window.extend(piece)
  @search_to(@window.size - @reach_after)

  // Dropping a multiple of 4 keeps wide units aligned in the window as they are in the file.
  dropped = max(@next - matching.reach_before, 0) / 4 * 4
  @window.remove_range(0, dropped)
  @window_offset += dropped
  @next -= dropped
}

// Returns the matches in order, with their offsets in the whole file.
pub fn Search.finish(take self) -> List<Match> {
  @search_to(@window.size)
  @matches
}

fn Search.search_to(edit self, end: Int) {
  while @next < end {
    anchor = @next + @window[@next..end].find_in_or_end(matching.anchors)
    if anchor < end and @targets.match_at(@window, anchor) is some(found) {
      @matches.push(Match { ..found, offset: @window_offset + found.offset })
      @next = found.offset + found.size
    } else {
      @next = min(anchor + 1, end)
    }
  }
}
