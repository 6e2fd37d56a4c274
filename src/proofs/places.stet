// Shows that a scan of a window keeps in step with one that tries every byte of the whole file.
part of places

// Whether it has found just the places that it has passed, if the file turns out to be this.
pub spec fn Scan.is_right_so_far(self, whole: [u8]) -> Bool {
  @places == places_before(@locations, @neighbors, whole, @window_offset + @next)
}

// Whether the window has enough of this file for each place before `end`.
spec fn Scan.sees(self, whole: [u8], end: Int) -> Bool {
  @file.is_prefix_of(whole) and (end + @reach <= @window.size or whole.size == @file.size)
}

proof fn only_slashes_matter(
  locations: [Location],
  neighbors: Neighbors,
  file: [u8],
  from: Size,
  end: Size,
) {
  require from <= end <= file.size, every at in from..end { file[at] != '/' }
  decreases end
  claim places_before(locations, neighbors, file, end)
    == places_before(locations, neighbors, file, from)

  if from < end {
    prove places_at(locations, neighbors, file, end - 1).is_empty()
    only_slashes_matter(locations, neighbors, file, from, end - 1)
  }
}

proof fn places_are_local(
  path: Location,
  neighbors: Neighbors,
  window: [u8],
  at: Size,
  file: [u8],
  offset: Size,
) {
  require offset + window.size <= file.size, window == file[offset..offset + window.size]
  require at < window.size, at >= 1 or offset == 0
  require at + path.bytes.size + neighbors.reach <= window.size or offset + window.size == file.size
  claim is_at(path, neighbors, window, at) == is_at(path, neighbors, file, offset + at)
}
