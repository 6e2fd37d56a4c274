// The files and folders that the user says hold only old output.
import ./location { is_real_name }

// Each path is relative to the surveyed folder, with one slash between its names and none at its
// ends. They're in the order given.
pub data Harmless { paths: Set<List<u8>> = Set() }

// Whether a file on disk is one of the paths, or is under one. It looks names up, so it's as fast
// with many paths as with one.
pub fn Harmless.covers(self, file: [u8]) -> Bool {
  // A path never covers a longer name, or the same names further down.
  claim result == any path in @paths {
    file == path or (file.starts_with(path) and file.get(path.size) == '/')
  }

  for at, byte in file {
    if byte == '/' and @paths.has(file[..at]) { return true }
  }

  @paths.has(file)
}

pub table Problem | message: Str {
  empty           | "must not be empty"
  absolute        | "must be relative to the surveyed folder"
  climbs          | "must not have .. in it"
  whole_folder    | "must not be the surveyed folder itself"
}

// Drops each `.` name, and each slash that's doubled or final.
pub fn plain_form(path: [u8]) -> List<u8> {
  if path.is_empty() { fail Problem.empty }
  if path.starts_with("/") { fail Problem.absolute }

  var plain = List<u8>()
  for name in path.split('/') {
    if name == "..".bytes { fail Problem.climbs }
    if not is_real_name(name) { continue }
    if not plain.is_empty() { plain.push('/') }
    plain.extend(name)
  }

  if plain.is_empty() { fail Problem.whole_folder }
  plain
}
