// Asks the machine what else the folder is called, which of its neighbors look like it, and where
// the new location really is.
import io
import system
import ./location { Location }
import ./neighbors { Neighbor }

// Returns the absolute path by which the user reached the folder, with its links left unresolved.
// Returns none if that can't be told, as when the shell's PWD is stale.
pub fn as_typed(folder: Path, typed: Str, working_folder: Str?) -> Location? {
  path = if typed.starts_with("/") { "{typed}" } else { "{try working_folder}/{typed}" }
  known = Location(location.flatten(system.raw_name_bytes(path))) catch _ { return none }
  is_same = io.is_same_file(folder, path_of(known.bytes)) catch e {
    warn(e)
    return none
  }

  if is_same { known } else { none }
}

// Follows the links in the longest leading part that can be reached, and takes the rest as written.
// Returns a flat path, since that may be the root.
pub fn real_path_of(new: Location) -> List<u8> {
  var real = copy new.bytes
  for end in 1..=new.bytes.size {
    if new.bytes.get(end) is not none | some('/') { continue }
    reached = io.real_path(path_of(new.bytes[..end])) catch e {
      warn(e)
      break
    }

    real = location.flatten(concat([system.raw_name_bytes(reached), new.bytes[end..]]))
  }

  real
}

// Returns the paths beside a location whose names begin with its name, such as /opt/app2.
pub fn neighbors_of(known: Location) -> List<Neighbor> {
  slash = known.bytes.find_last('/') else panic("a location is absolute")
  names = io.list_names(path_of(known.bytes[..slash + 1])) catch e {
    warn(e)
    return []
  }

  var found = List<Neighbor>()
  for name in names {
    bytes = system.raw_name_bytes(name)
    ending = bytes.strip_prefix(known.bytes[slash + 1..]) else continue

    if ending.is_empty() { continue }
    path = Location(concat([known.bytes, ending])) catch _ { panic("a longer name is a name") }
    found.push(Neighbor { path, beside: known })
  }

  found
}

// An alias may be from another machine and the new location needn't exist, so it's no surprise if
// either is missing.
fn warn(failure: io.Error) {
  if failure.reason is not :missing | :not_folder {
    Log.line("can-move: warning: couldn't look at {failure}")
  }
}

// Every location comes from the command line, and none from the surveyed files.
fn path_of(bytes: [u8]) -> Path { system.any_path(system.decode_file_name(bytes)) }
