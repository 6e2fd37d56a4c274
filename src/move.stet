// The move that's being considered.
import ./harmless { Harmless }
import ./location { Location }
import ./matching { Targets }
import ./neighbors { Neighbors }

pub data Move {
  home: Location,  // where the folder really is now
  new: Location,
  targets: Targets,
  neighbors: Neighbors = Neighbors([]),  // all of them, and not just those that could be blamed
  harmless: Harmless = Harmless {},
}
