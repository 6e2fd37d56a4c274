// Decides whether a symbolic link survives the move. A target is one whole path, so it's compared
// name by name, and there's never any doubt about where a name ends.
import ./location { Location, flatten, is_real_name, step }
import ./move { Move }

// `size` is how many bytes at the start of the target have to be replaced.
pub type Breakage =
  | names_old_location(size: Size)
  | leads_out(size: Size)  // It's relative, and reaches something that isn't moving.

// `parent` is the link's own folder, relative to the surveyed one.
pub fn breakage(target: [u8], parent: [u8], move: Move) -> Breakage? {
  // Until a relative target climbs out of the folder, it moves with it.
  var has_left = target.starts_with("/"), start = 0
  var path = if has_left { List<u8>() } else { resolve(move.home, parent, "") }
  var location_end: Size? = none, location_size = 0, has_left_again = false
  for name in target.split('/') {
    step(edit path, name)
    if path.size < move.home.bytes.size { has_left = true }
    if path.size < location_size { has_left_again = true }
    if has_left
        and is_real_name(name)
        and move.targets.locations.any(known => known.bytes == path) {
      location_end = start + name.size
      (location_size, has_left_again) = (path.size, false)
    }

    start += name.size + 1
  }

  if not has_left { return none }

  var ends_elsewhere = resolve(move.new, parent, target) != path
  if location_end is some(end) {
    // ../app/lib still works if the folder keeps its name, but ../app/../java may not.
    still_works = resolve(move.new, parent, target[..end]) == move.new.bytes
    if not still_works { return :names_old_location(end) }
    if not has_left_again { ends_elsewhere = false }
  }

  if ends_elsewhere or loses_a_step(target, parent, move) { :leads_out(target.size) } else { none }
}

// Linux looks up each name in turn, so ../java/../app needs a java beside the new location too.
fn loses_a_step(target: [u8], parent: [u8], move: Move) -> Bool {
  if target.starts_with("/") { return false }

  var before = resolve(move.home, parent, ""), after = resolve(move.new, parent, "")
  for name in target.split('/') {
    step(edit before, name)
    step(edit after, name)
    is_same = if below(move.home.bytes, before) is some(rest) {
      below(move.new.bytes, after) == rest
    } else {
      after == before
    }

    is_above_new = below(after, move.new.bytes) is not none
    if not (is_same or is_above_new) { return true }
  }

  false
}

// Returns the rest of the path, or none if it's neither `top` nor inside it.
fn below(top: [u8], path: [u8]) -> [u8]? {
  rest = try path.strip_prefix(top)
  if rest.is_empty() or rest[0] == '/' { rest } else { none }
}

// Returns where a target leads if the surveyed folder is at `top`. It follows no other links.
fn resolve(top: Location, parent: [u8], target: [u8]) -> List<u8> {
  whole = if target.starts_with("/") {
    copy target
  } else {
    concat([top.bytes, "/", parent, "/", target])
  }

  flatten(whole)
}
