// Searches a zip's own bytes, which are the stretches around the data that was unpacked.
import ./contents { Clues }
import ./file_search { Searched }
import ./matching { Match }
import ./move { Move }
import ./places { Place, Scan }
import ./search { Search }
import ./source { Source, Store }

pub type OwnBytes {
  store: Store,
  move: read Move,
  start: Size = 0,  // of the stretch that hasn't been searched
  matches: List<Match> = [],
  unclear: List<Place> = [],
}

pub fn OwnBytes.new(store: Store, move: Move) -> OwnBytes { OwnBytes { store, move } }

// The members' data has to come in order.
pub fn OwnBytes.leave_out(edit self, start: Size, end: Size) {
  require @start <= start <= end

  if start == end { return }

  // As in any binary file, what follows a location decides whether it ends there.
  reach = max(@move.targets.reach_after(), @move.neighbors.reach)
  @search_to(start, min(start + reach, end))
  @start = end
}

pub fn OwnBytes.finish(take self) -> Searched {
  size = @store.size()
  @search_to(size, size)
  Searched {
    contents: :binary,
    clues: Clues.of_no_bytes(),
    matches: :bare(@matches),
    unclear: @unclear,
    bytes: proof_only([]),
  }
}

fn OwnBytes.search_to(edit self, end: Size, context_end: Size) {
  var searcher = Search(@move.targets), scan = Scan(@move.targets.locations, @move.neighbors)
  var whole = Source.plain(@store)
  from = @start / 4 * 4  // Wide units stay aligned as they are in the zip.
  whole.read_between(from, context_end, piece => {
    searcher.add(piece)
    scan.add(piece)
  })

  matches = searcher.finish()
    .map(found => Match { ..found, offset: from + found.offset })
    .filter(found => @start <= found.offset and found.offset + found.size <= end)
  seen = scan.finish()
    .map(place => Place { ..place, offset: from + place.offset })
    .filter(place => @start <= place.offset and place.offset + place.size <= end)
  @unclear.extend(places.unclear_among(seen, matches))
  @matches.extend(matches)
}
