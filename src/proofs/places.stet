// Shows that a scan of a window keeps in step with one that tries every byte of the whole file.
part of places

// Whether it has found just the places that it has passed, if the file turns out to be this.
pub spec fn Scan.is_right_so_far(self, whole: [u8]) -> Bool {
  @places == places_before(@locations, @neighbors, whole, @window_offset + @next)
}

// Whether the window has enough of this file for each place before `end`.
spec fn Scan.sees(self, whole: [u8], end: Int) -> Bool {
  @file.is_prefix_of(whole) and (end + @reach <= @window.size or whole.size == @file.size)
}

proof fn only_slashes_matter(
  locations: [Location],
  neighbors: Neighbors,
  file: [u8],
  from: Size,
  end: Size,
) {
  require from <= end <= file.size, every at in from..end { file[at] != '/' }
  decreases end
  claim places_before(locations, neighbors, file, end)
    == places_before(locations, neighbors, file, from)

  if from < end {
    only_slashes_matter(locations, neighbors, file, from, end - 1)
  }
}
