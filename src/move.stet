// The move that's being considered.
import ./harmless { Harmless }
import ./location { Location }
import ./matching { Targets }
import ./neighbors { Neighbors }

// Where the folder would be, as a flat path, and the old locations that would then need a change.
pub data Destination { path: List<u8>, old_locations: List<Location> }

// What already names the destination needs no change. So `known` has to be every known location,
// and not another destination's old ones: /srv/big/app is old for the /mnt/app that it leads to.
pub fn Destination.new(take path: List<u8>, known: [Location]) -> Destination {
  Destination { old_locations: known.filter(location => location.bytes != path), path }
}

pub data Move {
  home: Location,                 // where the folder really is now
  new: Location,                  // as it was given
  real_new: Destination? = none,  // if a link on the way to it leads somewhere else
  targets: Targets,
  neighbors: Neighbors = Neighbors([]),  // which keep a place from being unclear
  harmless: Harmless = Harmless {},
}
