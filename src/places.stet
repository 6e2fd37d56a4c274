// Finds an old location's exact bytes, whatever is on either side. A binary file may pack its
// strings together, as in `net/url/opt/appscavenge`, so such a place is unclear if it's no finding.
import ./location { Location }
import ./matching { Match }
import ./neighbors { Neighbors }

// In bytes.
pub data Place { offset: Size, size: Size }

// Is given a file in pieces, and holds only a window of it.
pub type Scan {
  locations: [Location],
  neighbors: read Neighbors,
  reach: Size,  // how many bytes `is_place_of` may need
  window: List<u8> = [],
  window_offset: Size = 0,  // in the file
  next: Size = 0,           // the first byte of the window that hasn't been scanned
  places: List<Place> = [],
}

pub fn Scan.new(locations: [Location], neighbors: Neighbors) -> Scan {
  longest = locations.map(path => path.bytes.size).max() else 0
  Scan { locations, neighbors, reach: longest + neighbors.reach() }
}

pub fn Scan.add(edit self, piece: [u8]) {
  @window.extend(piece)
  @scan_to(@window.size - @reach)

  // The byte before a place may be its delimiter.
  dropped = max(@next - 1, 0)
  @window.remove_range(0, dropped)
  @window_offset += dropped
  @next -= dropped
}

// Returns the places in the order of their offsets. They may overlap.
pub fn Scan.finish(take self) -> List<Place> {
  @scan_to(@window.size)
  @places
}

fn Scan.scan_to(edit self, end: Int) {
  while @next < end {
    @next += @window[@next..end].find_or_end('/')
    if @next == end { break }
    for path in @locations {
      if is_place_of(path, @window, @next, @neighbors) {
        @places.push(Place { offset: @window_offset + @next, size: path.bytes.size })
      }
    }

    @next += 1
  }
}

fn is_place_of(path: Location, bytes: [u8], at: Size, neighbors: Neighbors) -> Bool {
  after = bytes[at..].strip_prefix(path.bytes) else return false
  not neighbors.has_one(bytes.get(at - 1), path.bytes, after.first_items(neighbors.reach()))
}

// Returns the places that share no byte with a match. Of those that overlap, it keeps the earliest,
// and of those the longest.
pub fn unclear_among(places: [Place], matches: [Match]) -> List<Place> {
  var unclear = List<Place>(), passed = 0
  for place in places {
    while passed < matches.size and matches[passed].offset + matches[passed].size <= place.offset {
      passed += 1
    }

    if passed < matches.size and matches[passed].offset < place.offset + place.size { continue }
    if unclear.last() is some(last) and place.offset < last.offset + last.size {
      if place.offset == last.offset and place.size > last.size {
        unclear[unclear.size - 1] = place
      }
    } else {
      unclear.push(place)
    }
  }

  unclear
}
