// Decides whether a symbolic link survives the move. A target is one whole path, so it's compared
// name by name, and there's never any doubt about where a name ends.
import ./location { flatten, is_real_name, step }
import ./move { Destination, Move }

// `size` is how many bytes at the start of the target have to be replaced.
pub type Breakage =
  | names_old_location(size: Size)
  | leads_out(size: Size)  // It's relative, and reaches something that isn't moving.

// `parent` is the link's own folder, relative to the surveyed one.
pub fn breakage(target: [u8], parent: [u8], move: Move) -> Breakage? {
  given = Destination { path: move.new.bytes, old_locations: move.targets.locations }
  as_given = breakage_at(target, parent, move.home.bytes, given)
  if as_given is not none or target.starts_with("/") { return as_given }

  // Linux climbs from where the folder really is, however it was reached.
  breakage_at(target, parent, move.home.bytes, try move.real_new)
}

fn breakage_at(target: [u8], parent: [u8], home: [u8], new: Destination) -> Breakage? {
  // Until a relative target climbs out of the folder, it moves with it.
  var has_left = target.starts_with("/"), start = 0
  var path = if has_left { List<u8>() } else { resolve(home, parent, "") }
  var location_end: Size? = none, location_size = 0, has_left_again = false
  for name in target.split('/') {
    step(edit path, name)
    if path.size < home.size { has_left = true }
    if path.size < location_size { has_left_again = true }
    if has_left and is_real_name(name) and new.old_locations.any(known => known.bytes == path) {
      location_end = start + name.size
      (location_size, has_left_again) = (path.size, false)
    }

    start += name.size + 1
  }

  if not has_left { return none }

  var ends_elsewhere = resolve(new.path, parent, target) != path
  if location_end is some(end) {
    // ../app/lib still works if the folder keeps its name, but ../app/../java may not.
    still_works = resolve(new.path, parent, target[..end]) == new.path
    if not still_works { return :names_old_location(end) }
    if not has_left_again { ends_elsewhere = false }
  }

  if ends_elsewhere or loses_a_step(target, parent, home, new.path) {
    :leads_out(target.size)
  } else {
    none
  }
}

// Linux looks up each name in turn, so ../java/../app needs a java beside the new location too.
fn loses_a_step(target: [u8], parent: [u8], home: [u8], new: [u8]) -> Bool {
  if target.starts_with("/") { return false }

  var before = resolve(home, parent, ""), after = resolve(new, parent, "")
  for name in target.split('/') {
    step(edit before, name)
    step(edit after, name)
    is_same = if below(home, before) is some(rest) {
      below(new, after) == rest
    } else {
      after == before
    }

    is_above_new = below(after, new) is not none
    if not (is_same or is_above_new) { return true }
  }

  false
}

// Returns the rest of the path, or none if it's neither `top` nor inside it.
fn below(top: [u8], path: [u8]) -> [u8]? {
  rest = try path.strip_prefix(top)
  if rest.is_empty() or rest[0] == '/' { rest } else { none }
}

// Returns where a target leads if the surveyed folder is at `top`. It follows no other links.
fn resolve(top: [u8], parent: [u8], target: [u8]) -> List<u8> {
  whole = if target.starts_with("/") {
    copy target
  } else {
    concat([top, "/", parent, "/", target])
  }

  flatten(whole)
}
