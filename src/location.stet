// An absolute path that the application's folder has, had or will have.

// The path is held as bytes, since an old machine's names needn't be UTF-8. It has no empty, `.` or
// `..` name, and no slash at its end.
pub type Location { pub readonly bytes: List<u8> }
  claim 2 * @bytes.count(byte => byte == '/') <= @bytes.size
  claim @bytes.size >= 2 and @bytes[0] == '/'
  claim has_no_empty_name(@bytes)

pub spec fn has_no_empty_name(path: [u8]) -> Bool {
  opaque
  every at, byte in path { byte != '/' or (at + 1 < path.size and path[at + 1] != '/') }
}

pub table Problem | message: Str {
  relative        | "must start with /"
  climbs          | "must not have .. in it"
  root            | "must not be / itself"
}

pub fn Location.new(path: [u8]) -> Location {
  if not path.starts_with("/") { fail Problem.relative }

  var bytes = List<u8>()
  for name in path.split('/') {
    invariant has_no_empty_name(bytes)

    if name == "..".bytes { fail Problem.climbs }
    if name.is_empty() or name == ".".bytes { continue }
    bytes.push('/')
    bytes.extend(name)
  }

  if bytes.is_empty() { fail Problem.root }
  Location { bytes }
}

// Resolves an absolute path's `.` and `..` by their text, and follows no links.
pub fn flatten(path: [u8]) -> List<u8> {
  var flat = List<u8>()
  for name in path.split('/') { step(edit flat, name) }
  flat
}

// Goes on from a flat path by one name. The root is the empty path.
pub fn step(edit path: List<u8>, name: [u8]) {
  if is_real_name(name) {
    path.push('/')
    path.extend(name)
  } else if name == "..".bytes and path.find_last('/') is some(slash) {
    path.truncate(slash)
  }
}

pub fn is_real_name(name: [u8]) -> Bool {
  not (name.is_empty() or name == ".".bytes or name == "..".bytes)
}
