// Finds an old location's exact bytes, whatever is on either side. A binary file may pack its
// strings together, as in `net/url/opt/appscavenge`, so such a place is unclear if it's no finding.
import ./location { Location }
import ./matching { Match }
import ./neighbors { Neighbors }

part place_rules, proofs/places

// In bytes.
pub data Place { offset: Size, size: Size }

// Is given a file in pieces, and holds only a window of it.
pub type Scan {
  pub readonly locations: [Location],
  pub readonly neighbors: read Neighbors,
  reach: Size,  // how many bytes `is_place_of` may need
  window: List<u8> = [],
  window_offset: Size = 0,  // in the file
  next: Size = 0,           // the first byte of the window that hasn't been scanned
  places: List<Place> = [],
  pub readonly file: ProofOnly<List<u8>> = proof_only([]),  // all the pieces so far
}
  claim @window_offset <= @file.size and @window == @file[@window_offset..]
  claim @next <= @window.size
  claim every path in @locations { path.bytes.size + @neighbors.reach <= @reach }

pub fn Scan.new(locations: [Location], neighbors: Neighbors) -> Scan {
  claim every whole: List<u8> { result.is_right_so_far(whole) }
  claim result.file.is_empty()
    and result.locations == locations
    and identical(result.neighbors, neighbors)

  longest = locations.map(path => path.bytes.size).max() else 0
  Scan { locations, neighbors, reach: longest + neighbors.reach }
}

pub fn Scan.add(edit self, piece: [u8]) {
  claim every whole: List<u8> {
    if @file.is_prefix_of(whole) and (old self).is_right_so_far(whole) { @is_right_so_far(whole) }
  }

  claim @file == old @file + piece

  @window.extend(piece)
  @file = proof_only(@file + piece)
  @scan_to(@window.size - @reach)

  @window.remove_range(0, @next)
  @window_offset += @next
  @next = 0
}

// Returns the places in the order of their offsets. They may overlap.
pub fn Scan.finish(take self) -> List<Place> {
  claim if @file.size <= Size.max_items() and @is_right_so_far(@file) {
    result == places_before(@locations, @neighbors, @file, @file.size)
  }

  @scan_to(@window.size)
  @places
}

fn Scan.scan_to(edit self, end: Int) {
  require end <= @window.size
  claim every whole: List<u8> {
    if (old self).sees(whole, end) and (old self).is_right_so_far(whole) { @is_right_so_far(whole) }
  }

  claim identical(self, Scan { ..old self, next: @next, places: @places })
  claim @next == max(old @next, end)

  while @next < end {
    // Each step is one that a scan of the whole file takes too.
    invariant every whole: List<u8> {
      if (old self).sees(whole, end) and (old self).is_right_so_far(whole) {
        @is_right_so_far(whole)
      }
    }

    @skip_to_slash(end)
    if @next < end { @read_slash() }
  }
}

inline fn Scan.skip_to_slash(edit self, end: Int) {
  require @next < end <= @window.size
  claim every whole: List<u8> {
    if @file.is_prefix_of(whole) and (old self).is_right_so_far(whole) { @is_right_so_far(whole) }
  }

  claim identical(self, Scan { ..old self, next: @next }) and old @next <= @next <= end

  spec before = self
  @next += @window[@next..end].find_or_end('/')
  prove every whole: List<u8> {
    if @file.is_prefix_of(whole) and before.is_right_so_far(whole) { @is_right_so_far(whole) }
  } by {
    only_slashes_matter(
      @locations,
      @neighbors,
      whole,
      @window_offset + before.next,
      @window_offset + @next,
    )
  }
}

inline fn Scan.read_slash(edit self) {
  require @next < @window.size
  claim every whole: List<u8> {
    if (old self).sees(whole, @next) and (old self).is_right_so_far(whole) {
      @is_right_so_far(whole)
    }
  }

  claim identical(self, Scan { ..old self, next: old @next + 1, places: @places })

  offset = @window_offset + @next
  for done, path in @locations {
    invariant every whole: List<u8> {
      if @sees(whole, @next + 1) {
        @places == old @places + places_at(@locations[..done], @neighbors, whole, offset)
      }
    }

    if is_place_of(path, @window, @next, @neighbors) {
      @places.push(Place { offset, size: path.bytes.size })
    }
  }

  @next += 1
}

fn is_place_of(path: Location, bytes: [u8], at: Size, neighbors: Neighbors) -> Bool {
  require at <= bytes.size
  claim result == is_at(path, neighbors, bytes, at)

  after = bytes[at..].strip_prefix(path.bytes) else return false
  not neighbors.has_one(path.bytes, after.first_items(neighbors.reach))
}

// Returns the places that share no byte with a match. Of those that overlap, it keeps the earliest,
// and of those the longest.
pub fn unclear_among(places: [Place], matches: [Match]) -> List<Place> {
  claim if is_sorted(places) and are_apart(matches) { is_choice(result, places, matches) }

  var unclear = List<Place>(), passed = 0
  for done, place in places {
    invariant if is_sorted(places) and are_apart(matches) {
      is_choice(unclear, places[..done], matches) and every later in places[done..] {
        (every listed in unclear { listed.offset <= later.offset })
          and every found in matches[..passed] { found.offset + found.size <= later.offset }
      }
    }

    while passed < matches.size and matches[passed].offset + matches[passed].size <= place.offset {
      passed += 1
    }

    if passed < matches.size and matches[passed].offset < place.offset + place.size { continue }
    if unclear.last() is some(last) and place.offset < last.offset + last.size {
      if place.offset == last.offset and place.size > last.size {
        unclear[unclear.size - 1] = place
      }
    } else {
      unclear.push(place)
    }
  }

  unclear
}
