// What has to be true of the places, in the terms that the claims use. None of this is built.
part of places

// Whether a plain byte search finds the location here, and no real neighbor's path is written.
spec fn is_at(path: Location, neighbors: Neighbors, file: [u8], at: Int) -> Bool {
  end = at + path.bytes.size
  appears_at(file, path.bytes, at)
    and not neighbors.has_one(path.bytes, file[end..min(end + neighbors.reach, file.size)])
}

// What a scan finds before `end` in a file that it holds whole, if it tries every byte.
pub spec fn places_before(
  locations: [Location],
  neighbors: Neighbors,
  file: [u8],
  end: Size,
) -> [Place] {
  claim is_sorted(result) and every place in result { place.offset < end }
  claim every place in result {
    any path in locations {
      place.size == path.bytes.size and is_at(path, neighbors, file, place.offset)
    }
  }

  claim every at in 0..end {
    every path in locations {
      if is_at(path, neighbors, file, at) {
        result.has(Place { offset: at, size: path.bytes.size })
      }
    }
  }

  if end == 0 { return [] }
  places_before(locations, neighbors, file, end - 1)
    + places_at(locations, neighbors, file, end - 1)
}

spec fn places_at(locations: [Location], neighbors: Neighbors, file: [u8], at: Size) -> [Place] {
  claim every place in result {
    place.offset == at and any path in locations {
      place.size == path.bytes.size and is_at(path, neighbors, file, at)
    }
  }

  claim every path in locations {
    if is_at(path, neighbors, file, at) { result.has(Place { offset: at, size: path.bytes.size }) }
  }

  path = locations.last() else return []
  earlier = places_at(locations[..locations.size - 1], neighbors, file, at)
  if is_at(path, neighbors, file, at) {
    earlier + [Place { offset: at, size: path.bytes.size }]
  } else {
    earlier
  }
}

pub spec fn are_unclear(
  unclear: [Place],
  locations: [Location],
  neighbors: Neighbors,
  file: [u8],
  matches: [Match],
) -> Bool {
  require file.size <= Size.max_items()

  is_choice(unclear, places_before(locations, neighbors, file, file.size), matches)
}

spec fn is_sorted(places: [Place]) -> Bool {
  every i, place in places {
    place.size > 0 and every later in i + 1..places.size { place.offset <= places[later].offset }
  }
}

spec fn are_apart(matches: [Match]) -> Bool {
  every i, found in matches {
    every later in i + 1..matches.size { found.offset + found.size <= matches[later].offset }
  }
}

spec fn is_choice(unclear: [Place], places: [Place], matches: [Match]) -> Bool {
  (every place in unclear { places.has(place) and not overlaps_any(place, matches) })
    and (every i, place in unclear {
      every later in i + 1..unclear.size { place.offset + place.size <= unclear[later].offset }
    })
    and every place in places {
      overlaps_any(place, matches) or any listed in unclear { stands_for(listed, place) }
    }
}

spec fn overlaps_any(place: Place, matches: [Match]) -> Bool {
  any found in matches {
    found.offset < place.offset + place.size and place.offset < found.offset + found.size
  }
}

// The listed one overlaps the other, and is earlier or else at least as long.
spec fn stands_for(listed: Place, place: Place) -> Bool {
  listed.offset < place.offset < listed.offset + listed.size
    or (listed.offset == place.offset and listed.size >= place.size)
}

// Wherever a plain byte search finds an old location, a match or an unclear place overlaps it,
// unless a real neighbor's path is written there.
pub proof fn nothing_is_missed(
  unclear: [Place],
  locations: [Location],
  neighbors: Neighbors,
  file: [u8],
  matches: [Match],
  at: Size,
  path: Location,
) {
  require file.size <= Size.max_items(), are_unclear(unclear, locations, neighbors, file, matches)
  require locations.has(path), is_at(path, neighbors, file, at)

  spec end = at + path.bytes.size
  claim (any found in matches { found.offset < end and at < found.offset + found.size })
    or any place in unclear { place.offset < end and at < place.offset + place.size }
}
