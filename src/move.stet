// The move that's being considered.
import ./location { Location }
import ./matching { Targets }

pub data Move {
  home: Location,  // where the folder really is now
  new: Location,
  targets: Targets,
}
