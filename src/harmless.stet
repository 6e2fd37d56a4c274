// The files and folders that the user says hold only old output.

// Each path is relative to the surveyed folder, with one slash between its names and none at its
// ends. They're in the order given.
pub data Harmless { paths: Set<List<u8>> = Set() }

// Whether a file on disk is one of the paths, or is under one. It looks names up, so it's as fast
// with many paths as with one.
pub fn Harmless.covers(self, file: [u8]) -> Bool {
  for at, byte in file {
    if byte == '/' and @paths.has(file[..at]) { return true }
  }

  @paths.has(file)
}
