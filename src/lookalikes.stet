// A lookalike is a real neighbor that the bytes can't tell from the folder, as "/opt/app old" may
// be /opt/app and then a word. So the search for matches has to be told of it.
//
// A stray name adds only punctuation, like an "app\r" that a broken script left. It mustn't hide
// the real findings, so it's no lookalike. The exception is one with an @, which mostly goes on
// with a name. That one only settles a doubt, so a real "/opt/app@" doesn't hide s@/opt/app@/x@.
import ./boundary { Certainty }
import ./location { Location }
import ./neighbors { Neighbor }

pub fn among(neighbors: [Neighbor]) -> List<Location> {
  neighbors.filter_map(neighbor => if is_lookalike(neighbor) { neighbor.path } else { none })
}

fn is_lookalike(neighbor: Neighbor) -> Bool {
  ending = neighbor.path.bytes[neighbor.beside.bytes.size..]

  // Each lookalike slows the search, and app-2 isn't blamed anyway.
  if boundary.judge_end(ending, none) is :other_path { return false }
  ending.starts_with("@") or not is_stray(neighbor.path, neighbor.beside)
}

// Whether a lookalike that's written over a location's match keeps that from being a finding.
pub fn hides(lookalike: Location, known: Location, certainty: Certainty) -> Bool {
  certainty.is_doubtful or not is_stray(lookalike, known)
}

fn is_stray(neighbor: Location, known: Location) -> Bool {
  ending = neighbor.bytes.strip_prefix(known.bytes) else return false
  ending.all(byte => byte < 0x80 and not byte.is_letter() and not byte.is_digit())
}
